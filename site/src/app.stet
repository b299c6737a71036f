import ./state/gestures
import ./views/hint { Hint }
import ./views/stage { Stage }

view Page() {
  <div class="app light" on.keydown.escape={gestures.cancel()}>
    <header><h1>"Put It on Stilts"</h1></header>
    <main><Hint/><Stage/></main>
  </div>
}
