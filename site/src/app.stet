import widgets/shortcuts
import widgets/tooltips
import ./state/commands
import ./state/controls
import ./state/gestures
import ./views/help { Help }
import ./views/hint { Hint }
import ./views/stage { Stage }
import ./views/toolbars { LevelButton, PickBar, ToolBar, TopBar }
import ./views/xray { Legend }

var listener = shortcuts.Listener()

fn press_key(event: KeyEvent) {
  if event.key == "Escape" { gestures.cancel() }
  if @listener.press(event, commands.active_keys) is some(action) { commands.run(action) }
}

view Page() {
  <div class="app light" on.keydown={press_key(event)}>
    <TopBar/>
    <main>
      <Hint/>
      <Stage/>
      if controls.tool == :move { <PickBar/> }
      if controls.tool == :pull { <LevelButton/> }
      if commands.shows_xray { <Legend/> }
    </main>
    <ToolBar/>
    <tooltips.Tooltips/>
    if commands.shows_help { <Help/> }
  </div>
}
