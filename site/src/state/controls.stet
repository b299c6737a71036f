// The tool and the crayon that are in hand, and what using them does to the scene.
import ../rules/copying { Obstacle, copy_picked, find_obstacle }
import ../rules/geometry { Point }
import ../rules/growth { max_pull }
import ../rules/leveling { can_level, level }
import ../rules/moving { move_picked }
import ../rules/picking { Pick }
import ../rules/regrouping { can_regroup, regroup, remove_picked }
import ../rules/scene { Scene }
import ../rules/sketching
import ../rules/stroke { Ink, Stroke }
import ./sketchbook
import ./viewport

// Everyone steps off their stilts for a tool that `changes_strokes`. That way a stroke is always
// kept just as it was drawn.
pub table Tool | label: Str | changes_strokes: Bool {
  draw         | "Draw"     | true
  erase        | "Erase"    | true
  move         | "Move"     | true
  pull         | "Pull"     | false
  link         | "Link"     | false
}

pub var tool = Tool.pull
pub var ink = Ink.black
pub var is_starting_figure = false
pub var is_parading = false

// The strokes that Move works on.
pub var pick = Pick {}

// The figures that Draw, Pull and Link each remember. Undo may take one away, and Redo bring it
// back.
var drawn_on_id: Int? = none
var pulled_id: Int? = none
var link_start_id: Int? = none

pub live last_drawn_on = if_on_stage(@drawn_on_id)
pub live last_pulled = if_on_stage(@pulled_id)
pub live link_start = if_on_stage(@link_start_id)

pub live whole_figures = @pick.whole_figures(sketchbook.scene)
pub live copy_obstacle: Obstacle? = find_obstacle(sketchbook.scene, @pick)
pub live can_regroup_pick = can_regroup(sketchbook.scene, @pick)
pub live can_level_scene = can_level(sketchbook.scene)

fn if_on_stage(figure: Int?) -> Int? {
  id = try figure
  if sketchbook.scene.figures.has(id) { id } else { none }
}

pub fn forget_figures() {
  @drawn_on_id = none
  @pulled_id = none
  @link_start_id = none
}

pub fn set_pick(take picked: Pick) { @pick = picked }
pub fn set_last_pulled(id: Int) { @pulled_id = id }
pub fn set_link_start(id: Int?) { @link_start_id = id }

pub fn choose_tool(wanted: Tool) {
  if not (wanted.changes_strokes and @tool.changes_strokes) { forget_figures() }
  if wanted != :move { @pick = Pick {} }
  @tool = wanted
  @is_starting_figure = false
  @is_parading = false
  viewport.stand(not wanted.changes_strokes)
  viewport.reframe()
}

pub fn choose_ink(wanted: Ink) {
  @ink = wanted
  if @tool != :draw { choose_tool(:draw) }
}

pub fn toggle_new_figure() {
  if @tool != :draw { choose_tool(:draw) }
  @is_starting_figure = not @is_starting_figure
}

pub fn toggle_parade() {
  if @tool != :pull { choose_tool(:pull) }
  @is_parading = not @is_parading
}

pub fn stop_parade() { @is_parading = false }

pub fn draft_pull(id: Int, pull: Int) {
  @pulled_id = id
  sketchbook.draft(scene => scene.set_pull(id, pull.clamp(0, max_pull)))
  viewport.make_room_for(sketchbook.scene.bounds())
}

pub fn level_scene() {
  sketchbook.draft(scene => level(edit scene))
  sketchbook.keep_draft()

  // Choosing Pull afresh would stop a parade.
  if @tool != :pull { choose_tool(:pull) }
}

pub fn draft_stroke(stroke: Stroke) {
  var id = @last_drawn_on
  is_apart = @is_starting_figure
  sketchbook.draft(scene => {
    id = if is_apart {
      scene.add([stroke], is_apart: true)
    } else {
      sketching.draw(edit scene, stroke, id)
    }
  })

  @drawn_on_id = id
  @is_starting_figure = false
}

// A drag is measured from where it began, so each draft replaces the last.
pub fn draft_move(step: Point) {
  sketchbook.drop_draft()
  sketchbook.draft(scene => move_picked(edit scene, @pick, step))
}

pub fn nudge_pick(step: Point) {
  change_picked((scene, picked) => {
    move_picked(edit scene, picked, step)
    picked
  })
}

pub fn copy_pick() {
  change_picked((scene, picked) => copy_picked(edit scene, picked))
  viewport.center()
}

pub fn regroup_pick() {
  if not @can_regroup_pick { return }
  change_picked((scene, picked) => {
    made = regroup(edit scene, picked)
    Pick.whole(scene, made)
  })
}

pub fn remove_pick() {
  change_picked((scene, picked) => {
    remove_picked(edit scene, picked)
    Pick {}
  })
}

// Makes a change as one step. It returns what's picked afterward.
fn change_picked(change: fn(edit Scene, Pick) -> Pick) {
  var picked = @pick
  sketchbook.draft(scene => { picked = change(edit scene, picked) })
  @pick = picked
  sketchbook.keep_draft()
  viewport.reframe()
}

// The first figure that's tapped waits for a second. Those two are then tied together, or untied.
pub fn tap_for_link(id: Int) {
  first = @link_start else return set_link_start(id)
  @link_start_id = none
  if first == id { return }
  sketchbook.draft(scene => {
    if scene.are_linked(first, id) { scene.unlink(first, id) } else { scene.link(first, id) }
  })

  sketchbook.keep_draft()
  viewport.reframe()
}
