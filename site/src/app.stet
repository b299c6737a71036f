import ./state/gestures
import ./views/hint { Hint }
import ./views/stage { Stage }
import ./views/toolbars { ToolBar, TopBar }

view Page() {
  <div class="app light" on.keydown.escape={gestures.cancel()}>
    <TopBar/>
    <main><Hint/><Stage/></main>
    <ToolBar/>
  </div>
}
