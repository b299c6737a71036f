// What the buttons and the keys do.
import browser
import widgets/shortcuts { Command }
import ../rules/example { example_scene }
import ../rules/geometry { Point }
import ../rules/picking { Pick }
import ../rules/picture { picture }
import ../rules/scene { Scene }
import ../rules/stroke { Ink }
import ./controls { Tool }
import ./gestures
import ./sketchbook
import ./viewport

pub type Action =
  | tool(Tool)
  | crayon(Ink)
  | new_figure
  | tap_for_link(Int)
  | pick_figure(Int)
  | nudge(Point)
  | duplicate
  | regroup
  | remove
  | level
  | blank_page
  | example
  | last_drawing
  | undo
  | redo
  | xray
  | parade
  | save_picture
  | help
  | reopen

pub const keys: List<Command<Action>> = [
  Command { id: :tool(:draw), label: "Draw", keys: "d" },
  Command { id: :tool(:erase), label: "Erase", keys: "e" },
  Command { id: :tool(:move), label: "Move", keys: "v" },
  Command { id: :tool(:pull), label: "Pull", keys: "p" },
  Command { id: :level, label: "Same height", keys: "h" },
  Command { id: :tool(:link), label: "Link", keys: "l" },
  Command { id: :new_figure, label: "New figure", keys: "n" },
  Command { id: :xray, label: "X-ray", keys: "x" },
  Command { id: :parade, label: "Parade", keys: "m" },
  Command { id: :undo, label: "Undo", keys: "mod+z" },
  Command { id: :redo, label: "Redo", keys: "mod+shift+z" },
  Command { id: :help, label: "Help", keys: "?" },
]

// An arrow key moves the pick by 10 cm.
const arrow_step = 30

// These only work with Move, since a knob has its own use for the arrows.
pub const pick_keys: List<Command<Action>> = [
  Command { id: :nudge(Point(-arrow_step, 0)), label: "Move left", keys: "left" },
  Command { id: :nudge(Point(arrow_step, 0)), label: "Move right", keys: "right" },
  Command { id: :nudge(Point(0, arrow_step)), label: "Move up", keys: "up" },
  Command { id: :nudge(Point(0, -arrow_step)), label: "Move down", keys: "down" },
  Command { id: :duplicate, label: "Copy", keys: "c" },
  Command { id: :remove, label: "Remove", keys: "delete" },
  Command { id: :remove, label: "Remove", keys: "backspace" },
]

pub live active_keys = if controls.tool == :move { keys + pick_keys } else { keys }

pub var shows_xray = false
pub var shows_help = false

pub fn close_help() { @shows_help = false }

pub fn run(action: Action) {
  // With nothing to level, H does nothing at all, and so doesn't call off a gesture.
  if action == :level and not controls.can_level_scene { return }

  // A second finger can press a button in the middle of a gesture, so that's called off first.
  gestures.cancel()

  // A figure that came back during a parade would be out of step with its troupe, and a pick could
  // come to mean other strokes.
  if action is :undo | :redo | :reopen {
    controls.stop_parade()
    controls.set_pick(Pick {})
  }

  match action {
    :tool(tool) => controls.choose_tool(tool)
    :crayon(ink) => controls.choose_ink(ink)
    :new_figure => controls.toggle_new_figure()
    :tap_for_link(id) => controls.tap_for_link(id)
    :pick_figure(id) => controls.set_pick(Pick.whole(sketchbook.scene, id))
    :nudge(step) => controls.nudge_pick(step)
    :duplicate => controls.copy_pick()
    :regroup => controls.regroup_pick()
    :remove => controls.remove_pick()
    // The gesture that was just called off may have been all that left someone shorter.
    :level => if controls.can_level_scene { controls.level_scene() }
    :blank_page => change_drawing(:draw, () => sketchbook.start_over(Scene()))
    :example => change_drawing(:pull, () => sketchbook.start_over(example_scene()))
    :last_drawing => change_drawing(:pull, () => sketchbook.bring_back())
    :undo => travel(() => sketchbook.step_back())
    :redo => travel(() => sketchbook.step_forward())
    :reopen => follow_other_tab()
    :xray => @shows_xray = not @shows_xray
    :parade => controls.toggle_parade()
    :save_picture =>
      Files.download(File([picture(sketchbook.scene)], "stilt-parade.svg", type: "image/svg+xml"))
    :help => @shows_help = true
  }
}

fn change_drawing(tool: Tool, change: fn()) {
  change()
  controls.forget_figures()
  controls.choose_tool(tool)
}

fn follow_other_tab() {
  sketchbook.reopen()
  controls.forget_figures()
  viewport.reframe()
}

// A pull can't be seen while everyone is off their stilts, so undoing one puts them back on.
fn travel(step: fn()) {
  before = sketchbook.scene
  step()
  was_pull = sketchbook.scene != before and sketchbook.scene.lowered(0) == before.lowered(0)
  if was_pull and controls.tool.changes_strokes { controls.choose_tool(:pull) }
  controls.set_link_start(none)
  viewport.reframe()
}
