// Whole sessions of moving, copying, regrouping and removing, against a plain model that's written
// from the rules' words. The model marks each stroke as picked or not, and knows nothing of ids.
import random { Rng }
import ./copying { copy_picked }
import ./drawings { Pen, by_hand, linked_pairs }
import ./geometry { Point }
import ./moving { move_picked }
import ./picking { Pick }
import ./regrouping { can_regroup, regroup, remove_picked }
import ./scene { Scene }
import ./sessions { expect_ribbons_on_ink, expect_to_reload, some_drawing }
import ./stroke { Ink, Stroke }

data Line { stroke: Stroke, is_picked: Bool }
data Body { lines: List<Line>, pull: Int, is_apart: Bool }

// Links are between positions among the bodies. A body that has gone stays, with no lines.
data Model { bodies: List<Body>, links: List<(Int, Int)> }

fn Body.is_whole(self) -> Bool { @lines.all(line => line.is_picked) }
fn Model.picked(self) -> List<Line> { @bodies.flat_map(it => it.lines).filter(it => it.is_picked) }
fn Model.points(self) -> List<Point> { @picked().flat_map(line => line.stroke.points) }

fn model_of(scene: Scene, pick: Pick) -> Model {
  ids = scene.figures.keys()
  bodies = scene.figures.map((id, figure) => {
    strokes = figure.doodle.strokes
    lines =
      List.filled_by(strokes.size, i => Line { stroke: strokes[i], is_picked: pick.has(id, i) })
    Body { lines, pull: figure.pull, is_apart: figure.is_apart }
  })

  places = Map.of(List.filled_by(ids.size, i => i), i => (ids[i], i))
  Model { bodies, links: linked_pairs(scene).map(((a, b)) => (places[a], places[b])) }
}

// Leaves out the bodies that have gone, and any link that's doubled or has lost an end.
fn Model.tidied(self) -> Model {
  kept = List.filled_by(@bodies.size, i => i).filter(i => not @bodies[i].lines.is_empty())
  links = @links.filter_map(((a, b)) => (try kept.find(min(a, b)), try kept.find(max(a, b))))
  Model {
    bodies: kept.map(i => @bodies[i]),
    links: Set.of(links.filter(((a, b)) => a != b)).keys().sorted(),
  }
}

fn Model.move(edit self, dx: Int, wanted_dy: Int) {
  var dy = wanted_dy
  points = @points()
  while dy < 0 and points.any(point => point.y + dy < 0) { dy += 1 }
  for edit body in @bodies {
    for edit line in body.lines {
      if line.is_picked { line.stroke = line.stroke.moved(dx, dy) }
    }
  }
}

fn Model.duplicate(edit self) {
  xs = @points().map(point => point.x).sorted()
  dx = (xs.last() else return) + 30 - xs[0]
  before = self
  var after = self, twins = Map<Int, Int>()
  for i, body in before.bodies {
    copies =
      body.lines.filter(it => it.is_picked).map(it => Line { ..it, stroke: it.stroke.moved(dx, 0) })
    after.bodies[i].lines = body.lines.map(line => Line { ..line, is_picked: false })
    if body.is_whole() {
      twins[i] = after.bodies.size
      after.bodies.push(Body { lines: copies, pull: body.pull, is_apart: true })
    } else {
      after.bodies[i].lines.append(copies)
    }
  }

  after.links.append(before.links.filter_map(((a, b)) => (try twins.get(a), try twins.get(b))))
  lines = after.bodies.flat_map(body => body.lines)
  is_on_paper = lines.all(line => line.stroke.points.all(point => point.x <= 20_000))
  if after.bodies.size <= 30 and lines.size <= 600 and is_on_paper { self = after }
}

fn Model.remove(edit self) {
  for edit body in @bodies { body.lines.retain(line => not line.is_picked) }
}

fn Model.can_regroup(self) -> Bool {
  lines = @picked()
  not lines.is_empty()
    and not @bodies.any(body => body.is_whole() and body.lines.size == lines.size)
}

fn Model.regroup(edit self) {
  (lines, made) = (@picked(), @bodies.size)
  heirs = List.filled_by(made, i => if @bodies[i].is_whole() { made } else { i })
  pull = @bodies.filter(body => body.is_whole()).map(body => body.pull).max() else 0
  @links = @links.map(((a, b)) => (heirs[a], heirs[b]))
  @remove()
  @bodies.push(Body { lines, pull, is_apart: true })
  var reached = Set.of([made])
  for _ in 0..made {
    for (a, b) in @links {
      if reached.has(a) or reached.has(b) { reached.extend([a, b]) }
    }
  }

  for i in reached { @bodies[i].pull = pull }
}

// Some figures are picked whole, some in part, and some not at all.
fn random_pick(scene: Scene, edit rng: Rng) -> Pick {
  var pick = Pick {}
  for id, figure in scene.figures {
    share = [0.0, 0.0, 0.4, 1.0][rng.below(4)]
    for i in 0..figure.doodle.strokes.size {
      if rng.chance(share) { pick.add(id, i, 1) }
    }
  }

  pick
}

// Tops the scene up to five figures, some of them below ground, and links and pulls a few.
fn stir(edit scene: Scene, edit rng: Rng) {
  while scene.figures.size < 5 {
    (dx, dy, ink) = (rng.between(-600, 600), rng.between(-30, 90), Ink.all[rng.below(Ink.all.size)])
    scene.add(
      some_drawing(edit rng).map(it => by_hand(Stroke { ..it.moved(dx, dy), ink }, 2, edit rng))
    )
  }

  var ids = scene.figures.keys()
  rng.shuffle(edit ids)
  scene.link(ids[0], ids[1])
  for id in ids[1..4] { scene.set_pull(id, rng.below(4) * 200) }
}

test "a session of Move does just what the model does, and linked figures keep hold" (seed: u32) {
  set_time_limit(5m)
  var rng = random.new(seed), scene = Scene()
  for _ in 0..8 {
    stir(edit scene, edit rng)
    var pick = random_pick(scene, edit rng), model = model_of(scene, pick)
    expect can_regroup(scene, pick) == model.can_regroup()
    match rng.below(6) {
      0 | 1 => {
        step = Point(rng.between(-300, 300), rng.between(-150, 150))
        move_picked(edit scene, pick, step)
        model.move(step.x, step.y)
      }
      2 => {
        pick = copy_picked(edit scene, pick)
        model.duplicate()
      }
      3 => {
        remove_picked(edit scene, pick)
        pick = Pick {}
        model.remove()
      }
      else => if model.can_regroup() {
        made = regroup(edit scene, pick)
        pick = Pick.whole(scene, made)
        model.regroup()
      }
    }

    expect model_of(scene, pick) == model.tidied()
    expect_ribbons_on_ink(scene)
  }

  expect_to_reload(scene)
}
