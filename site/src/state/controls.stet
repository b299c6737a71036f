// The changes that are made in one step, and the figure that they were last made to.
import ../rules/growth { max_pull }
import ./sketchbook
import ./viewport

var chosen: Int? = none

// The figure that was last worked on, if it's still there.
pub live current: Int? = if @chosen is some(id) and sketchbook.scene.figures.has(id) {
  id
} else {
  none
}

pub fn choose_figure(id: Int?) { @chosen = id }

pub fn reframe() { viewport.frame(sketchbook.scene.bounds()) }

pub fn draft_pull(id: Int, pull: Int) {
  @chosen = id
  sketchbook.draft(scene => scene.set_pull(id, pull.clamp(0, max_pull)))
  viewport.make_room_for(sketchbook.scene.bounds())
}
