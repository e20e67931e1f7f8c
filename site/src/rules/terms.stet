// The numbers that set the game's pace. A handful buys about as much accuracy as it costs, so it
// pays when the balls are unclear and is wasted when they aren't.

pub const free_balls = 10
pub const handful = 5
pub const most_balls = 40

pub const starting_points = 30
pub const ball_price = 1
pub const handful_price = handful * ball_price
pub const prize = 100

// What it costs to see this many of an urn's balls.
pub fn price_of(ball_count: Int) -> Int { (ball_count - free_balls) * ball_price }
