import ./session
import ./views/rack { BallPaints }
import ./views/stage { Stage }

view Page() {
  <div class="page dark">
    <BallPaints/>
    <header>
      <h1>"Is This Urn Streaky?"</h1>
      <p class="purse"><strong>{session.current.points.with_commas()}</strong>" points"</p>
    </header>
    <main><Stage game={session.current}/></main>
  </div>
}
