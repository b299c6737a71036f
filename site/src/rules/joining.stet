// A child just draws, so this guesses which figure each stroke belongs to.
import ./geometry { Bounds }
import ./scene { Figure, Scene }
import ./stroke { Stroke }
import ./surroundings { Surroundings, comes_within, lies_within, look_around }

const touching_reach = 20

// A new stroke joins its `host`, or starts a figure if it has none, and the figures that it has
// `taken_in` go with it. It `is_shelter` if it's over several others, as an umbrella is.
pub data Joining { host: Int?, taken_in: List<Int>, is_shelter: Bool }

pub fn guess_joining(scene: Scene, stroke: Stroke, last_drawn_on: Int?) -> Joining {
  claim if result.host is some(id) { scene.figures.has(id) and not result.taken_in.has(id) }
  claim every id in result.taken_in {
    scene.figures.get(id) is some(figure)
      and not figure.is_apart
      and figure.pull == 0
      and not scene.links.any(link => link.holds(id))
      and (not figure.doodle.slices.kinds.has(:plain)
        or (figure.doodle.strokes.size == 1 and not figure.is_shelter))
  }

  around = look_around(scene, stroke)
  taken_in = find_taken_in(scene, around)
  area = stroke.bounds()
  is_shelter = shelters_several(scene, area, taken_in)

  // Those that are right under it come first. With none of those, a shelter can only join another.
  candidates = find_candidates(scene, around, taken_in)
  under = figures_under(scene, stroke, candidates, last_drawn_on)
  likeliest = if not under.is_empty() {
    under
  } else if is_shelter {
    candidates.filter(id => shelters_several(scene, scene.figures[id].doodle.bounds, taken_in))
  } else {
    candidates
  }

  host = likeliest.min_by(id => {
    (id != last_drawn_on, scene.figures[id].doodle.bounds.center().distance(area.center()))
  })

  Joining { host, taken_in, is_shelter }
}

// A stroke takes in the scraps that it's near, and the scraps and features that it closes in. No
// other figures ever merge.
fn find_taken_in(scene: Scene, around: Surroundings) -> List<Int> {
  scene.figures.keys().filter(id => {
    if around.closed_in.has(id) {
      is_scrap(scene, id) or is_feature(scene, id)
    } else {
      around.near.has(id) and is_scrap(scene, id)
    }
  })
}

// It may join a figure that it's near, or a small one that it closes in. But a head that takes in
// one eye mustn't merge it with another that's meant to stay out.
fn find_candidates(scene: Scene, around: Surroundings, taken_in: [Int]) -> List<Int> {
  has_taken_a_feature = taken_in.any(id => not is_scrap(scene, id))
  scene.figures.keys().filter(id => {
    if taken_in.has(id) { return false }
    if not around.closed_in.has(id) { return around.near.has(id) }
    figure = scene.figures[id]
    not has_taken_a_feature
      and (around.near.has(id) or is_one_stroke(figure) or has_nothing_plain(figure))
  })
}

// The candidates that a stroke touches. If there are any, the figure that was drawn on last may
// count too, without being touched.
fn figures_under(
  scene: Scene,
  stroke: Stroke,
  candidates: [Int],
  last_drawn_on: Int?,
) -> List<Int> {
  touched = candidates.filter(id => comes_within(touching_reach, scene.figures[id], stroke))
  if touched.is_empty() { return [] }
  candidates.filter(id => {
    touched.has(id) or (id == last_drawn_on and is_drawn_in(scene, id, stroke, touched))
  })
}

// An eye is drawn in its face, though it touches a pole that runs behind. But a hat that touches
// someone in a house is theirs.
fn is_drawn_in(scene: Scene, id: Int, stroke: Stroke, touched: [Int]) -> Bool {
  figure = scene.figures[id]
  room = figure.doodle.bounds.padded(touching_reach)
  lies_within(stroke.bounds(), figure)
    and not touched.any(other => room.encloses(scene.figures[other].doodle.bounds))
}

fn shelters_several(scene: Scene, roof: Bounds, taken_in: [Int]) -> Bool {
  sheltered = scene.figures.count((id, figure) => {
    center = figure.doodle.bounds.center()
    not is_scrap(scene, id)
      and not taken_in.has(id)
      and roof.left < center.x < roof.right
      and center.y < roof.center().y
  })

  sheltered >= 2
}

// A lone stroke, such as a foot that was drawn before its leg, is waiting to be joined to
// something.
fn is_scrap(scene: Scene, id: Int) -> Bool {
  figure = scene.figures[id]
  is_one_stroke(figure) and not figure.is_shelter and is_loose(scene, id)
}

// A figure such as an eye with its pupil may be part of a face.
fn is_feature(scene: Scene, id: Int) -> Bool {
  has_nothing_plain(scene.figures[id]) and is_loose(scene, id)
}

// Whether the child has done nothing to show that it's a figure of its own.
fn is_loose(scene: Scene, id: Int) -> Bool {
  figure = scene.figures[id]
  not figure.is_apart and figure.pull == 0 and not scene.links.any(link => link.holds(id))
}

fn is_one_stroke(figure: Figure) -> Bool { figure.doodle.strokes.size == 1 }
fn has_nothing_plain(figure: Figure) -> Bool { not figure.doodle.slices.kinds.has(:plain) }
