// Turns presses and drags on the stage into changes. One pointer has the stage at a time.
import ../rules/geometry { Point }
import ../rules/knobs { Knob, figure_knobs, troupe_knobs }
import ../rules/picking { Pick }
import ../rules/pressing { figure_at, figure_with_line_near }
import ../rules/sketching { erase }
import ../rules/stroke { Stroke, extend_line, follow_pointer, ink_reach }
import ./controls
import ./sketchbook
import ./viewport

// These five are in pixels.
pub const knob_height = 42.0
pub const knob_radius = 20.0
const knob_reach = 28.0
const line_reach = 12.0
const snap_distance = 6.0

// In a pull, the figure's pull is the pointer's height plus `offset`. A pick is only held
// until the pointer has gone too far for a tap.
type Gesture =
  | idle
  | pulling(figure: Int, offset: Int)
  | drawing
  | erasing(last: Point)
  | looping
  | holding(from: Point, start: Pointer)
  | moving(from: Point)
  | linking(from: Int, start: Pointer)

// x and y are in pixels, since the world may move under a pointer that's held still.
type Pointer { id: Int, x: F64, y: F64 }

var gesture = Gesture.idle
var pointer = Pointer { id: 0, x: 0.0, y: 0.0 }

// The points of the stroke or the loop that's being drawn.
pub var trail = List<Point>()

pub live knobs = if controls.tool is :link | :move {
  figure_knobs(viewport.shown)
} else {
  troupe_knobs(viewport.shown)
}

pub live is_pulling = @gesture is :pulling(_, _)

pub fn press(event: PointerEvent) {
  if event.button != 0 or @gesture != :idle { return }
  @pointer = Pointer { id: event.id, x: event.x, y: event.y }
  match controls.tool {
    :draw | :erase => start_marking()
    :move => start_move()
    :pull => start_pull()
    :link => start_link()
  }
}

// The paper has to be still before it's marked.
fn start_marking() {
  viewport.settle()
  @gesture = if controls.tool == :draw { :drawing } else { :erasing(pointed_at()) }
  advance()
}

// A press picks what's shown under it, and only then is the paper brought to rest.
fn start_move() {
  reach = (line_reach * viewport.camera.scale).to_int_clamped()
  pressed = controls.pick.after_press(viewport.shown, pointed_at(), reach)
  viewport.settle()
  if pressed is some(pick) { controls.set_pick(pick) }
  @gesture = if pressed is none { :looping } else { :holding(pointed_at(), @pointer) }
  advance()
}

// The camera is brought to rest, or its gliding would count as a pull.
fn start_pull() {
  id = pressed_figure(pointed_at()) else return
  viewport.settle()
  controls.set_last_pulled(id)
  @gesture = :pulling(id, sketchbook.scene.figures[id].pull - pointed_at().y)
}

fn start_link() {
  id = pressed_figure(pointed_at()) else return controls.set_link_start(none)
  @gesture = :linking(id, @pointer)
}

// A tap gives one end of a link, and a drag from one figure to another gives both. A figure may
// glide away from under a tap, so that's told by the pointer alone.
fn end_link(from: Int, start: Pointer) {
  if is_tap(start) { return controls.tap_for_link(from) }
  to = pressed_figure(pointed_at()) else return
  if to != from { controls.set_link_start(from) }
  controls.tap_for_link(to)
}

fn is_tap(start: Pointer) -> Bool {
  (@pointer.x - start.x).hypot(@pointer.y - start.y) < snap_distance
}

pub fn move(event: PointerEvent) {
  if event.id != @pointer.id or @gesture == :idle { return }
  @pointer = Pointer { id: event.id, x: event.x, y: event.y }
  advance()
}

pub fn release(event: PointerEvent) {
  if event.id != @pointer.id or @gesture == :idle { return }
  if @gesture == :drawing { controls.draft_stroke(Stroke(controls.ink, @trail)) }
  if @gesture == :looping { controls.set_pick(Pick.looped(sketchbook.scene, @trail)) }

  if @gesture is :linking(from, start) { end_link(from, start) }
  sketchbook.keep_draft()
  finish()
}

pub fn lose_pointer(event: PointerEvent) {
  if event.id == @pointer.id { cancel() }
}

pub fn cancel() {
  if @gesture == :idle { return }
  sketchbook.drop_draft()
  finish()
}

fn finish() {
  if @gesture is :pulling(_, _) | :moving(_) { viewport.reframe() }
  @gesture = :idle
  @trail = []
}

// A whole pull in one step, for the keyboard.
pub fn pull_by(id: Int, step: Int) {
  if @gesture != :idle { return }
  controls.draft_pull(id, sketchbook.scene.figures[id].pull + step)
  sketchbook.keep_draft()
  viewport.reframe()
}

// A figure that's held at the top of the stage goes on growing as the camera backs away.
task pull_while_held {
  run while @is_pulling and viewport.is_moving

  loop {
    _ = await Window.next_frame()
    advance()
  }
}

fn advance() {
  match @gesture {
    :idle | :linking(_, _) => {}
    :pulling(id, offset) => controls.draft_pull(id, snapped(pointed_at().y + offset))
    :drawing => follow_pointer(edit @trail, pointed_at().on_paper())
    :erasing(last) => rub_from(last)
    :looping => follow_pointer(edit @trail, pointed_at())
    :holding(from, start) => if not is_tap(start) { drag_from(from) }
    :moving(from) => drag_from(from)
  }
}

// Nobody can find the first height to the pixel, so a figure that's close to it drops into place.
fn snapped(pull: Int) -> Int {
  if F64(pull) < snap_distance * viewport.camera.scale { 0 } else { pull }
}

fn rub_from(last: Point) {
  var path: List<Point> = [last]
  extend_line(edit path, pointed_at())
  sketchbook.draft(scene => erase(edit scene, path))
  @gesture = :erasing(pointed_at())
}

fn drag_from(from: Point) {
  to = pointed_at()
  controls.draft_move(Point(to.x - from.x, to.y - from.y))
  @gesture = :moving(from)
}

fn pointed_at() -> Point { viewport.camera.point_at(@pointer.x, @pointer.y) }

// A knob hides the lines behind it. A press may just miss it too, unless that lands on a line.
fn pressed_figure(point: Point) -> Int? {
  nearest = try @knobs.min_by(knob => pixels_to_knob(knob, point).to_int_clamped())
  pixels = pixels_to_knob(nearest, point)
  if pixels <= knob_radius { return nearest.figure }
  if pixels > knob_reach { return figure_at(viewport.shown, point) }
  figure_with_line_near(viewport.shown, point, ink_reach) else nearest.figure
}

fn pixels_to_knob(knob: Knob, point: Point) -> F64 {
  scale = viewport.camera.scale
  (F64(point.x - knob.at.x) / scale).hypot(F64(point.y - knob.at.y) / scale - knob_height)
}
