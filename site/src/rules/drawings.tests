// Drawings that several tests share, and ways to vary them.
import random { Rng }
import ./doodle { Doodle, Pose }
import ./geometry { Point }
import ./growth { Pull }
import ./scene { Scene }
import ./shapes { arc, circle, line }
import ./stroke { Stroke, follow_pointer }

pub fn posed(strokes: [Stroke], pull: Pull) -> Pose {
  doodle = Doodle(strokes)
  doodle.pose(doodle.bounds.top, pull)
}

// Draws in black, with every measure scaled to `percent`.
pub data Pen { percent: Int = 100 }

pub fn Pen.scaled(self, measure: Int) -> Int { measure * @percent / 100 }

pub fn Pen.line(self, corners: [(Int, Int)]) -> Stroke {
  line(:black, corners.map(((x, y)) => (@scaled(x), @scaled(y))))
}

pub fn Pen.ring(self, x: Int, y: Int, radius: Int) -> Stroke {
  circle(:black, (@scaled(x), @scaled(y)), @scaled(radius))
}

pub fn Pen.box(self, reach: Int, bottom: Int, top: Int) -> Stroke {
  @line([(-reach, top), (reach, top), (reach, bottom), (-reach, bottom), (-reach, top)])
}

pub fn Pen.face(self) -> List<Stroke> {
  [
    @ring(0, 220, 30),
    @line([(-10, 228)]),
    @line([(10, 228)]),
    @line([(-14, 212), (0, 204), (14, 212)]),
  ]
}

// A face, a body, two legs and two arms.
pub fn Pen.person(self) -> List<Stroke> {
  @face() + [
    @line([(0, 190), (0, 90)]),
    @line([(0, 90), (-50, 0)]),
    @line([(0, 90), (50, 0)]),
    @line([(0, 170), (-60, 120)]),
    @line([(0, 170), (60, 120)]),
  ]
}

// Where the legs are among the strokes of a person, a wide person or a striped person.
pub const both_legs = [5, 6]

// The heights at which those legs end.
pub fn feet_of(person: [Stroke]) -> List<Int> { both_legs.map(leg => person[leg].bounds().bottom) }

// Its legs are too slanted to be plain, and its hands hang almost to its hips.
pub fn Pen.wide_person(self) -> List<Stroke> {
  @face() + [
    @line([(0, 190), (0, 90)]),
    @line([(0, 90), (-85, 0)]),
    @line([(0, 90), (85, 0)]),
    @line([(0, 175), (-60, 100)]),
    @line([(0, 175), (60, 100)]),
  ]
}

// A face, a shirt, two legs, and stripes at heights 100, 130 and 160.
pub fn Pen.striped_person(self) -> List<Stroke> {
  legs = [-20, 20].map(x => @line([(x, 70), (x, 0)]))
  stripes = [100, 130, 160].map(y => @line([(-50, y), (50, y)]))
  @face() + [@box(50, 70, 190)] + legs + stripes
}

// Two rails, and rungs at heights 40, 80 and 120.
pub fn Pen.ladder(self) -> List<Stroke> {
  rails = [-30, 30].map(x => @line([(x, 0), (x, 160)]))
  rails + [40, 80, 120].map(y => @line([(-30, y), (30, y)]))
}

// A closed half oval, with its rim at 330 and its top at 410.
pub fn Pen.dome(self) -> Stroke {
  top = arc(:black, (0, @scaled(330)), (@scaled(180), @scaled(80)), 0.0, 0.5).points
  Stroke.through(:black, top + [top[0]])
}

pub fn Pen.pole(self, bottom: Int = 110) -> Stroke { @line([(0, 330), (0, bottom)]) }

// A dome and then its pole, which ends off the ground.
pub fn Pen.umbrella(self, bottom: Int = 110) -> List<Stroke> { [@dome(), @pole(bottom: bottom)] }

// Walls with room for a person, a door and a roof.
pub fn Pen.house(self) -> List<Stroke> {
  roof = @line([(-220, 330), (0, 480), (220, 330), (-220, 330)])
  [@box(200, 0, 330), @box(35, 0, 150).moved(@scaled(135), 0), roof]
}

// Two rails, and three faces of this width, each an oval with two eyes and a smile.
pub fn Pen.totem_pole(self, width: Int) -> List<Stroke> {
  face = [
    arc(:black, (0, 0), (@scaled(width / 2), @scaled(55)), 0.0, 1.0),
    @line([(-20, 15)]),
    @line([(20, 15)]),
    @line([(-25, -15), (0, -30), (25, -15)]),
  ]
  [-85, 85].map(x => @line([(x, 0), (x, 460)]))
    + [100, 230, 360].flat_map(y => moved(face, 0, @scaled(y)))
}

// A box, and three drawers that each have a knob.
pub fn Pen.chest(self) -> List<Stroke> {
  [@box(95, 0, 260)].list()
    + [50, 130, 210].flat_map(y => [@box(75, y - 32, y + 32), @ring(0, y, 8)])
}

// A big face and a coat on legs. Its buttons are at these heights, x to the left and the right.
pub fn coat(x: Int, left: [Int], right: [Int]) -> List<Stroke> {
  pen = Pen {}
  legs = [-25, 25].map(at => pen.line([(at, 100), (at, 0)]))
  buttons = left.map(y => pen.ring(-x, y, 10)) + right.map(y => pen.ring(x, y, 10))
  Pen { percent: 200 }.face() + [pen.box(80, 100, 380)] + legs + buttons
}

pub fn post(x: Int, bottom: Int, top: Int) -> Stroke { line(:black, [(x, bottom), (x, top)]) }

pub fn moved(strokes: [Stroke], dx: Int, dy: Int) -> List<Stroke> {
  strokes.map(stroke => stroke.moved(dx, dy))
}

// The figures' ids count up from 1.
pub fn scene_of(figures: [List<Stroke>]) -> Scene {
  var scene = Scene()
  for strokes in figures { scene.add(strokes) }
  scene
}

// The people 1 and 2 hold the umbrella 3, and all are pulled by 600.
pub fn under_umbrella() -> Scene {
  var scene = Scene()
  people = [-60, 60].map(x => scene.add(moved(Pen {}.person(), x, 0)))
  umbrella = scene.add(Pen {}.umbrella())
  for person in people { scene.link(person, umbrella) }
  scene.set_pull(umbrella, 600)
  scene
}

pub fn stroke_counts(scene: Scene) -> List<Int> {
  scene.figures.values().map(figure => Int(figure.doodle.strokes.size))
}

// The ids at the ends of each link, with the smaller first.
pub fn linked_pairs(scene: Scene) -> List<(Int, Int)> {
  ends = scene.links.map(link => (link.first.figure, link.second.figure))
  ends.map(((one, other)) => (min(one, other), max(one, other))).sorted()
}

pub fn pulls(scene: Scene) -> List<Int> { scene.figures.values().map(figure => Int(figure.pull)) }

// What the page would get from a hand that strays from the stroke by up to `shake` each way.
pub fn by_hand(stroke: Stroke, shake: Int, edit rng: Rng) -> Stroke {
  steady_for = 6
  strays = List.filled_by(stroke.points.size / steady_for + 2, _ => {
    Point(rng.between(-shake, shake), rng.between(-shake, shake))
  })

  var trail = List<Point>()
  for i, point in stroke.points {
    stray = strays[i / steady_for].toward(strays[i / steady_for + 1], i % steady_for, steady_for)
    follow_pointer(edit trail, Point(point.x + stray.x, point.y + stray.y))
  }

  Stroke(stroke.ink, trail)
}

// The same line as several strokes, in any order and either way round. Each may stop a little short
// of the next, or run over it.
pub fn in_pieces(stroke: Stroke, count: Int, edit rng: Rng) -> List<Stroke> {
  size = stroke.points.size
  var pieces = List.filled_by(count, i => {
    end = min(size, (i + 1) * size / count + rng.between(0, 2))
    points = stroke.points[i * size / count..end]
    Stroke(stroke.ink, if rng.chance(0.5) { points.reversed() } else { points.list() })
  })

  rng.shuffle(edit pieces)
  pieces
}

// A few figures that may overlap, each with one colored-in shape.
pub fn balloons(seed: Int) -> Scene {
  var rng = random.new(seed), scene = Scene()
  for _ in 0..rng.between(2, 4) {
    (x, y) = (rng.between(-200, 200), rng.between(150, 400))
    scene.add([line(:black, [(x, 0), (x, y)]), circle(:red, (x, y), rng.between(20, 150))])
  }

  scene
}
