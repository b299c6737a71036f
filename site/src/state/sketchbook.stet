// The scene that's being worked on.
import ../rules/example { example_scene }
import ../rules/scene { Scene }

// While a gesture is under way, `scene` is a draft, and `kept` is how things were before it.
pub var scene = example_scene()
var kept = @scene

pub fn draft(make_change: fn(edit Scene)) {
  var changed = @scene
  make_change(edit changed)
  @scene = changed
}

pub fn keep_draft() { @kept = @scene }

pub fn drop_draft() { @scene = @kept }
