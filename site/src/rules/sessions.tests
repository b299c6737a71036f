// Whole sessions of drawing, erasing, linking, pulling and reloading, against a plain list of the
// strokes. The proofs take these one at a time, and don't show that none of them panics.
import json
import random { Rng }
import ./drawings { Pen, by_hand }
import ./geometry { Point }
import ./growth { max_pull }
import ./ribbons { ribbon }
import ./saving { SavedScene, save }
import ./scene { Scene }
import ./sketching { draw, erase }
import ./stroke { Ink, Stroke }

type Session { scene: Scene = Scene(), strokes: List<Stroke> = [], current: Int? = none }

test "a session keeps every stroke, and linked figures keep hold" (seed: u32) {
  set_time_limit(120s)
  var session = Session {}, rng = random.new(seed)
  for _ in 0..3 { session.draw_something(edit rng) }
  for _ in 0..12 {
    session.take_a_step(edit rng)
    expect_just_these_strokes(session.scene.lowered(0), session.strokes)
    expect_ribbons_on_ink(session.scene.lowered(rng.between(1, 100)))
  }
}

fn Session.take_a_step(edit self, edit rng: Rng) {
  ids = @scene.figures.keys()
  if ids.is_empty() { return @draw_something(edit rng) }
  (one, other) = (ids[rng.below(ids.size)], ids[rng.below(ids.size)])
  match rng.below(9) {
    0 => @draw_something(edit rng)
    1 => @rub(@strokes[rng.below(@strokes.size)].bounds().center())
    2 => @reload()
    3 => if one != other { @scene.unlink(one, other) }
    4 | 5 => @scene.set_pull(one, rng.between(0, max_pull))
    else => @scene.link(one, other)
  }
}

fn Session.draw_something(edit self, edit rng: Rng) {
  (dx, dy) = (rng.between(-400, 400), rng.below(100))
  for meant in some_drawing(edit rng) {
    ink = Ink.all[rng.below(Ink.all.size)]
    stroke = by_hand(Stroke { ..meant.moved(dx, dy), ink }, 2, edit rng)
    @current = draw(edit @scene, stroke, @current)
    @strokes.push(stroke)
  }
}

// A person, a ladder, a post with crosses on it, or a lone ring.
pub fn some_drawing(edit rng: Rng) -> List<Stroke> {
  pen = Pen { percent: rng.between(70, 130) }
  match rng.below(4) {
    0 => pen.person()
    1 => [40, 80, 120].map(y => pen.line([(-30, y), (30, y)])) + [pen.box(30, 0, 160)]
    2 => [pen.line([(0, 0), (0, 240)])].list()
      + [60, 120, 180].flat_map(y => { [-15, 15].map(x => pen.line([(x, y - 15), (-x, y + 15)])) })
    else => [pen.ring(0, 40, 20)]
  }
}

fn Session.rub(edit self, at: Point) {
  erase(edit @scene, [at])
  @strokes.retain(stroke => {
    stroke.points.all(point => F64(point.x - at.x).hypot(F64(point.y - at.y)) > 22.0)
  })
}

fn Session.reload(edit self) {
  @scene = reloaded(@scene)
  @current = none
}

// Grips aren't saved, so this also checks that they're found again in the same places.
fn reloaded(scene: Scene) -> Scene {
  saved = json.try_decode<SavedScene>(json.encode(save(scene))) else panic("it can't be read")
  reopened = saved.open()
  expect all_that_shows(reopened) == all_that_shows(scene)
  reopened
}

pub fn expect_to_reload(scene: Scene) {
  reopened = reloaded(scene)
  expect save(reopened) == save(scene)
  expect all_that_shows(reopened.lowered(0)) == all_that_shows(scene.lowered(0))
}

fn all_that_shows(scene: Scene) -> List<Stroke> {
  posed_strokes(scene) + scene.links.flat_map(link => ribbon(scene, link))
}

fn posed_strokes(scene: Scene) -> List<Stroke> {
  scene.figures.keys().flat_map(id => scene.pose(id).all_strokes())
}

fn expect_just_these_strokes(scene: Scene, drawn: [Stroke]) {
  shown = posed_strokes(scene)
  expect shown.size == drawn.size
  for stroke in drawn {
    expect shown.count(it => it == stroke) == drawn.count(it => it == stroke)
  }
}

pub fn expect_ribbons_on_ink(scene: Scene) {
  for link in scene.links {
    cord = ribbon(scene, link)[0].points
    (from, to) = (cord[0], cord[cord.size - 1])
    expect scene.pose(link.first.figure).strokes.any(stroke => stroke.points.has(from))
    expect scene.pose(link.second.figure).strokes.any(stroke => stroke.points.has(to))
  }
}
