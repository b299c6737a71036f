// The scene that's being worked on, its earlier versions, and its copy in the browser's storage.
import storage
import extra/undo
import ../rules/example { example_scene }
import ../rules/saving { SavedScene, save }
import ../rules/scene { Scene }
import ./commands

live saved = storage.slot("parade", SavedScene {}, on.outside_change: commands.run(:reopen))

// While a gesture is under way, `scene` is a draft, and `kept` is how things were before it.
pub var scene = stored_scene()
var kept = @scene
pub var history = undo.History<Scene>.new(max_steps: 200)

fn stored_scene() -> Scene { @saved.found?.open() else example_scene() }

// The history is forgotten, or Undo would erase another tab's work.
pub fn reopen() {
  @scene = stored_scene()
  @kept = @scene
  @history.clear()
}

pub fn draft(make_change: fn(edit Scene)) {
  var changed = @scene
  make_change(edit changed)
  @scene = changed
}

pub fn keep_draft() {
  if @scene == @kept { return }
  @history.record(@kept)
  keep()
}

pub fn drop_draft() { @scene = @kept }

pub fn step_back() {
  if @history.undo(edit @scene) { keep() }
}

pub fn step_forward() {
  if @history.redo(edit @scene) { keep() }
}

fn keep() {
  @kept = @scene
  @saved.set(save(@scene))
}
