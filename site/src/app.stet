import ./session
import ./views/play { Play }
import ./views/rack { BallPaints }

view Page() {
  <div class="page dark">
    <BallPaints/>
    <header>
      <h1>"Is This Urn Streaky?"</h1>
      <p class="purse"><strong>{session.current.points.with_commas()}</strong>" points"</p>
    </header>
    <main><Play game={session.current}/></main>
  </div>
}
