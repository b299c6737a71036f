// What the buttons do.
import ../rules/example { example_scene }
import ../rules/scene { Scene }
import ../rules/stroke { Ink }
import ./controls { Tool }
import ./gestures
import ./sketchbook

pub type Action = tool(Tool) | crayon(Ink) | new_figure | pick_for_link(Int) | blank_page | example

// A second finger can press a button in the middle of a gesture, so that's called off first.
pub fn run(action: Action) {
  gestures.cancel()
  match action {
    :tool(tool) => controls.choose_tool(tool)
    :crayon(ink) => controls.choose_ink(ink)
    :new_figure => controls.toggle_new_figure()
    :pick_for_link(id) => controls.pick_for_link(id)
    :blank_page => start_over(Scene(), :draw)
    :example => start_over(example_scene(), :pull)
  }
}

fn start_over(fresh: Scene, tool: Tool) {
  sketchbook.draft(scene => scene = fresh)
  sketchbook.keep_draft()
  controls.choose_figure(none)
  controls.choose_tool(tool)
}
