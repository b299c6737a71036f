import ../rules/caption { describe_troupe }
import ../rules/copying { most_figures, most_strokes }
import ../state/controls
import ../state/gestures
import ../state/sketchbook

// A screen reader is left in peace until a pull is over.
pub view Hint() {
  <p id="hint" role="status" aria-busy={gestures.is_pulling}>{hint()}</p>
}

fn hint() -> Text {
  if sketchbook.scene.figures.is_empty() { return empty_hint() }
  match controls.tool {
    :draw if controls.is_starting_figure => "Your next line starts a figure of its own."
    :draw => "Add three or more stripes or buttons, then choose Pull."
    :erase => "Rub over a line to take it away."
    :move => move_hint()
    :pull => pull_hint()
    :link if sketchbook.scene.figures.size == 1 =>
      "Draw a second figure, and you can tie them together."
    :link if controls.link_start is none =>
      "Tap two figures to tie them together, or to untie them."
    :link => "Now tap the other one."
  }
}

fn empty_hint() -> Text {
  if controls.tool == :draw {
    "Draw someone with long legs. Or a ladder, or a giraffe!"
  } else {
    "There's nobody here yet. Pick a crayon and draw."
  }
}

fn move_hint() -> Text {
  if controls.pick.is_empty() {
    return "Drag a figure to move it, or draw a loop round some lines."
  }

  match controls.copy_obstacle {
    none if controls.can_regroup_pick => "Drag these lines, copy them, or make them one figure."
    none => "Drag this figure or use the arrow keys. You can copy or remove it too."
    some(:too_many_figures) => "No room to copy that: there would be over {most_figures} figures."
    some(:too_many_strokes) => "No room to copy that: there would be over {most_strokes} lines."
    some(:off_the_paper) => "No room to copy that: it would go off the edge of the paper."
  }
}

fn pull_hint() -> Text {
  id = controls.last_pulled else return "Drag anyone upward to put them on stilts."
  describe_troupe(sketchbook.scene, id)
}
