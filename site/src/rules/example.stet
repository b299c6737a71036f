// The parade that the page opens with. It's made of ordinary strokes, with no hints about which are
// faces or stripes, so it's examined just as a child's drawing is.
import ./geometry { Point }
import ./scene { Scene }
import ./shapes { arc, circle, line }
import ./stroke { Ink, Stroke }

pub fn example_scene() -> Scene {
  var scene = Scene()
  people = [
    scene.add(placed(child(), -860)),
    scene.add(placed(girl(), -580)),
    scene.add(placed(ringmaster(), -290)),
  ]
  shared = scene.add(placed(umbrella(), -435))
  for person in people { scene.link(person, shared) }
  scene.set_pull(shared, 260)
  scene.add(placed(giraffe(), 190))
  scene.add(placed(cat_on_a_ladder(), 760))
  scene
}

// Moves strokes to their place on the stage, with a slight waver so that they look drawn by hand.
fn placed(strokes: [Stroke], x: Int) -> List<Stroke> {
  strokes.map(
    stroke => Stroke(stroke.ink, stroke.points.map(point => wavered(point.x + x, point.y)))
  )
}

fn wavered(x: Int, y: Int) -> Point {
  (across, up) = (F64(x), F64(y))
  Point.nearest(across + 2.0 * (up / 31.0 + across / 57.0).sin(), up + 2.0 * (across / 27.0).sin())
}

fn face(y: Int, radius: Int, ink: Ink) -> List<Stroke> {
  [
    circle(ink, (0, y), radius),
    circle(:black, (-radius / 3, y + radius / 6), 3),
    circle(:black, (radius / 3, y + radius / 6), 3),
    arc(:red, (0, y - radius / 6), (radius * 2 / 5, radius / 3), 0.55, 0.95),
  ]
}

fn child() -> List<Stroke> {
  face(290, 48, :orange) + [
    line(:purple, [(-34, 328), (0, 410), (34, 328), (-34, 328)]),
    circle(:yellow, (0, 420), 10),
    line(:green, [(-30, 242), (30, 242), (42, 140), (-42, 140), (-30, 242)]),
    line(:black, [(-20, 140), (-22, 6), (-52, 4)]),
    line(:black, [(20, 140), (22, 6), (52, 4)]),
    line(:black, [(-32, 224), (-78, 230), (-98, 276)]),
    line(:black, [(32, 224), (80, 214), (122, 250)]),
  ]
}

fn girl() -> List<Stroke> {
  face(440, 58, :brown) + stocking(-30) + stocking(30) + [
    circle(:brown, (-60, 488), 18),
    circle(:brown, (60, 488), 18),
    line(:pink, [(-24, 382), (24, 382), (92, 210), (-92, 210), (-24, 382)]),
    line(:brown, [(-36, 350), (-92, 322), (-66, 284)]),
    line(:brown, [(36, 350), (96, 280), (144, 226)]),
  ]
}

fn stocking(x: Int) -> List<Stroke> {
  stripes = [72, 116, 160].map(y => line(:red, [(x - 17, y), (x + 17, y + 4)]))
  stripes + [
    line(:black, [(x - 18, 208), (x - 18, 28), (x + 18, 28), (x + 18, 208), (x - 18, 208)]),
    arc(:red, (x * 4 / 3, 15), (32, 13), 0.0, 1.0),
  ]
}

fn ringmaster() -> List<Stroke> {
  buttons = [160, 215, 270].map(y => circle(:orange, (0, y), 11))
  face(430, 56, :orange) + buttons + [
    line(:purple, [(-36, 480), (-40, 550), (40, 550), (36, 480), (-36, 480)]),
    line(:purple, [(-68, 478), (68, 478)]),
    line(:blue, [(-42, 372), (42, 372), (60, 110), (-60, 110), (-42, 372)]),
    line(:black, [(-24, 110), (-26, 6), (-60, 4)]),
    line(:black, [(24, 110), (26, 6), (60, 4)]),
    line(:blue, [(-44, 350), (-96, 322), (-144, 332)]),
    line(:blue, [(44, 350), (102, 352), (130, 416)]),
  ]
}

fn umbrella() -> List<Stroke> {
  var canopy = copy arc(:red, (0, 610), (310, 170), 0.0, 0.5).points
  for i in 0..5 {
    canopy.extend(arc(:red, (i * 124 - 248, 610), (62, 26), 0.5, 0.0).points)
  }

  [
    line(:black, [(0, 636), (0, 200)]),
    arc(:black, (20, 200), (20, 24), 0.5, 1.0),
    line(:yellow, [(-310, 610), (-300, 500), (-310, 380), (-302, 250)]),
    Stroke(:red, canopy),
    arc(:red, (0, 612), (186, 168), 0.0, 0.5),
    arc(:red, (0, 612), (62, 168), 0.0, 0.5),
    line(:black, [(0, 782), (0, 812)]),
  ]
}

fn giraffe() -> List<Stroke> {
  legs = [-130, -90, 50, 90].map(x => line(:brown, [(x, 170), (x, 6), (x + 18, 4)]))
  spots = [340, 400, 460].map(y => arc(:brown, (76, y), (15, 12), 0.0, 1.0))
  mane = [330, 365, 400, 435, 470].map(y => line(:orange, [(36, y), (12, y + 10)]))
  back: List<(Int, Int)> = [(42, 518), (36, 300), (0, 280), (-130, 274), (-156, 240)]
  front: List<(Int, Int)> = [(-146, 170), (104, 170), (118, 230), (110, 504)]
  rest: List<Stroke> = [
    line(:yellow, back + front),
    arc(:yellow, (108, 550), (84, 46), 0.0, 1.0),
    circle(:black, (100, 564), 3),
    arc(:red, (148, 542), (22, 14), 0.55, 0.9),
    line(:brown, [(66, 592), (58, 628)]),
    line(:brown, [(102, 598), (104, 634)]),
    circle(:brown, (56, 636), 8),
    circle(:brown, (104, 642), 8),
    line(:brown, [(-152, 250), (-190, 230), (-200, 186)]),
    circle(:brown, (-96, 228), 18),
    circle(:brown, (-26, 214), 14),
    circle(:brown, (46, 234), 19),
  ]
  legs + mane + rest + spots
}

fn cat_on_a_ladder() -> List<Stroke> {
  rungs = List.filled_by(4, i => {
    line(if i % 2 == 0 { :green } else { :blue }, [(-66, 60 + i * 58), (66, 62 + i * 58)])
  })

  rest: List<Stroke> = [
    line(:brown, [(-70, 4), (-66, 300)]),
    line(:brown, [(70, 4), (66, 300)]),
    line(:brown, [(-96, 300), (96, 300)]),
    arc(:purple, (0, 352), (56, 48), 0.0, 1.0),
    arc(:purple, (56, 376), (56, 46), 0.75, 1.12),
    line(:purple, [(-46, 466), (-48, 520), (-12, 494)]),
    line(:purple, [(46, 466), (48, 520), (12, 494)]),
    line(:black, [(-82, 448), (-40, 438), (-80, 422)]),
    line(:black, [(82, 448), (40, 438), (80, 422)]),
  ]
  rungs + rest + face(446, 48, :purple)
}
