// What the mirror says that the player expects of chance.
pub type Lean = too_few_streaks | about_right | too_many_streaks | unclear
