// A face keeps its shape, however its outline was drawn.
import random
import ./drawings { Pen, by_hand, in_pieces, moved, posed }
import ./growth { Pull }
import ./scene { Scene }
import ./shapes { arc }
import ./slices { Kind }

// Two eyes and a smile, for a head of this radius whose chin is at height 400.
fn features(radius: Int) -> List<Stroke> {
  y = 400 + radius
  [-radius / 3, radius / 3].map(x => Pen {}.ring(x, y + radius / 4, 4)).list()
    + [arc(:red, (0, y - radius / 3), (radius / 3, radius / 5), 0.5, 1.0)]
}

fn body() -> List<Stroke> {
  pen = Pen {}
  [
    pen.line([(0, 400), (0, 160)]),
    pen.line([(-50, 0), (0, 160), (50, 0)]),
    pen.line([(-90, 300), (90, 300)]),
  ]
}

test "a face that's drawn as a top half and a bottom half stays round" {
  face = features(130) + [0.0, 0.5].map(from => arc(:black, (0, 530), (130, 130), from, from + 0.5))
  expect posed(face + body(), 1200).strokes[..5].map(it => it.bounds())
    == moved(face, 0, 1200).map(it => it.bounds())
}

test "a small face stays round when a piece of its chin is in step with its mouth and an eye" {
  pen = Pen {}
  face: List<Stroke> = [
    pen.line([(-30, 418), (-36, 447), (-33, 466), (-26, 483)]),
    pen.line([(23, 411), (34, 445), (28, 472)]),
    pen.line([(22, 481), (12, 491), (-1, 495), (-13, 490), (-24, 480)]),
    pen.line([(-23, 417), (-13, 406), (-1, 401), (11, 404), (23, 414), (28, 421)]),
    pen.line([(-15, 467), (-18, 459)]),
    pen.line([(13, 463), (17, 455), (22, 462)]),
    pen.line([(-16, 430), (-8, 425), (2, 425), (11, 428), (15, 435)]),
  ]
  pose = posed(face + body(), 1200)
  expect pose.strokes[..7] == moved(face, 0, 1200) and pose.copies.is_empty()
}

type Radius = Int where 40 <= it <= 180
type Pieces = Int where 1 <= it <= 4
type Shake = Int where 0 <= it <= 3

test "a round, oval or square face rises whole, in however many strokes it's drawn" (
  radius: Radius,
  pieces: Pieces,
  shake: Shake,
  pull: Pull,
  seed: u32,
) {
  var rng = random.new(seed)
  start = F64(rng.below(8)) / 8.0
  outline = match rng.below(3) {
    0 => arc(:black, (0, 400 + radius), (radius, radius), start, start + 1.0)
    1 => arc(:black, (0, 400 + radius), (radius * 3 / 4, radius), start, start + 1.0)
    else => Pen {}.box(radius, 400, 400 + radius * 2)
  }

  face = (in_pieces(outline, pieces, edit rng) + features(radius)).map(
    stroke => by_hand(stroke, shake, edit rng)
  )
  pulled = posed(face + body(), pull).strokes
  for i, stroke in face { expect pulled[i] == stroke.moved(0, pull) }
}

test "a face that's only a chin under a wide hat stays round" {
  chin = arc(:black, (0, 530), (130, 130), 0.5, 1.0)
  brim = Pen {}.line([(-190, 530), (190, 530)])
  expect posed([chin, brim].list() + body(), 1200).strokes[0].bounds().height() == 130
}

test "half of a circle or an oval keeps its shape, either way up" (
  radius: Radius,
  shake: Shake,
  pull: Pull,
  seed: u32,
) {
  var rng = random.new(seed)
  (from, y) = if rng.chance(0.5) { (0.5, 400 + radius) } else { (0.0, 400) }
  (early, late) = (F64(rng.between(-4, 4)) / 100.0, F64(rng.between(-4, 4)) / 100.0)
  radii = (radius * rng.between(75, 125) / 100, radius)
  half = by_hand(arc(:black, (0, y), radii, from - early, from + 0.5 + late), shake, edit rng)
  expect posed([half].list() + body(), pull).strokes[0] == half.moved(0, pull)
}

test "a face on the ground stays round when it's linked to someone with legs" {
  face = moved(Pen { percent: 200 }.face(), 220, -380)
  var scene = Scene()
  ids = [scene.add(Pen { percent: 200 }.person()), scene.add(face)]
  scene.link(ids[0], ids[1])
  scene.set_pull(ids[0], 600)
  expect scene.pose(ids[1]).strokes[0].bounds().height() == 120
}

fn stretches(scene: Scene, id: Int, kind: Kind) -> Bool {
  (kinds, gives) = (scene.figures[id].doodle.slices.kinds, scene.pose(id).growth.gives)
  List.filled_by(kinds.size, i => gives[i] and kinds[i] == kind).has(true)
}

test "detail stretches nowhere in a troupe while a plain slice stretches anywhere in it" (
  seed: u32,
) {
  var rng = random.new(seed), scene = Scene()
  ids = List.filled_by(rng.between(2, 4), i => {
    pen = Pen { percent: rng.between(80, 200) }
    strokes: List<Stroke> = match rng.below(4) {
      0 => pen.person()
      1 => moved(pen.face(), 0, pen.scaled(-190))
      2 => [pen.ring(0, 70, 70), pen.ring(0, 180, 40)]
      else => [pen.line([(0, 0), (0, 200)])]
    }

    dy = if rng.chance(0.3) { rng.below(300) } else { 0 }
    scene.add(moved(strokes, i * 300, dy))
  })

  for i in 1..ids.size { scene.link(ids[i], ids[rng.below(i)]) }
  scene.set_pull(ids[0], 600)
  if ids.any(id => stretches(scene, id, :plain)) {
    expect ids.filter(id => stretches(scene, id, :detail)) == []
  }
}
