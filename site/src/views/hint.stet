import ../rules/caption { describe_troupe }
import ../state/controls
import ../state/gestures
import ../state/sketchbook

// A screen reader is left in peace until a pull is over.
pub view Hint() {
  <p id="hint" role="status" aria-busy={gestures.is_pulling}>{hint()}</p>
}

fn hint() -> Text {
  id = controls.current else return "Drag anyone upward to put them on stilts."
  describe_troupe(sketchbook.scene, id)
}
