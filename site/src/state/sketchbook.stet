// The scene that's being worked on, and its earlier versions.
import extra/undo
import ../rules/example { example_scene }
import ../rules/scene { Scene }

// While a gesture is under way, `scene` is a draft, and `kept` is how things were before it.
pub var scene = example_scene()
var kept = @scene
pub var history = undo.History<Scene>.new(max_steps: 200)

pub fn draft(make_change: fn(edit Scene)) {
  var changed = @scene
  make_change(edit changed)
  @scene = changed
}

pub fn keep_draft() {
  if @scene == @kept { return }
  @history.record(@kept)
  @kept = @scene
}

pub fn drop_draft() { @scene = @kept }

pub fn step_back() {
  if @history.undo(edit @scene) { @kept = @scene }
}

pub fn step_forward() {
  if @history.redo(edit @scene) { @kept = @scene }
}
