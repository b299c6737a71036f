// The scene that's being worked on, the drawing that's put away, their earlier versions, and their
// copy in the browser's storage.
import storage
import extra/undo
import ../rules/easel { Easel, SavedEasel }
import ../rules/example { example_scene }
import ../rules/scene { Scene }
import ./commands

live saved = storage.slot("parade", SavedEasel {}, on.outside_change: commands.run(:reopen))

// While a gesture is under way, `scene` is a draft, and `easel` is how things were before it.
var easel = stored_easel()
pub var scene = @easel.scene
pub var history = undo.History<Easel>.new(max_steps: 200)

pub live has_last_drawing = @easel.put_away is not none

fn stored_easel() -> Easel { @saved.found?.open() else Easel { scene: example_scene() } }

// The history is forgotten, or Undo would erase another tab's work.
pub fn reopen() {
  @easel = stored_easel()
  @scene = @easel.scene
  @history.clear()
}

pub fn draft(make_change: fn(edit Scene)) {
  var changed = @scene
  make_change(edit changed)
  @scene = changed
}

pub fn keep_draft() { take_step(Easel { ..@easel, scene: @scene }) }

pub fn drop_draft() { @scene = @easel.scene }

pub fn start_over(fresh: Scene) {
  var changed = @easel
  changed.start_over(fresh, example_scene())
  take_step(changed)
}

pub fn bring_back() {
  var changed = @easel
  changed.bring_back(example_scene())
  take_step(changed)
}

pub fn step_back() {
  if @history.undo(edit @easel) { show_and_save() }
}

pub fn step_forward() {
  if @history.redo(edit @easel) { show_and_save() }
}

fn take_step(take changed: Easel) {
  if changed == @easel { return }
  @history.record(@easel)
  @easel = changed
  show_and_save()
}

fn show_and_save() {
  @scene = @easel.scene
  @saved.set(@easel.save())
}
