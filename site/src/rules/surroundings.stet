// How a new stroke lies among the figures: which of them it's near, and which it closes in.
import ./geometry { Bounds, paper_edge }
import ./scene { Figure, Scene }
import ./stroke { Stroke, point_spacing }

const near_reach = 50

// A stroke is `near` a figure if it almost touches it, or lies within it. It has `closed_in` one
// whose outline it finishes, alone or with the figures near it, as a head does its eyes.
pub data Surroundings { near: List<Int>, closed_in: List<Int> }

pub fn look_around(scene: Scene, stroke: Stroke) -> Surroundings {
  ids = scene.figures.keys()
  near = ids.filter(id => is_near(scene.figures[id], stroke))
  outlined = ids.filter(id => is_outlined(scene, id, stroke, near))

  // This stroke has to cover a side that the rest of the outline left open.
  rest_of_outline = near.filter(id => not outlined.has(id))
  closed_in = outlined.filter(id => {
    area = scene.figures[id].doodle.bounds
    (wide_sides(area) + narrow_sides(area)).any(side => {
      crosses(stroke, side) and not rest_of_outline.any(other => has_ink_in(scene, other, side))
    })
  })

  Surroundings { near, closed_in }
}

fn is_near(figure: Figure, stroke: Stroke) -> Bool {
  area = stroke.bounds()
  figure.doodle.strokes.any(own => own.is_filled and own.bounds().encloses(area))
    or lies_within(area, figure)
    or comes_within(near_reach, figure, stroke)
}

// Whether the figure has ink to the left of an area, to its right, below it and above it.
pub fn lies_within(area: Bounds, figure: Figure) -> Bool {
  wide_sides(area).all(side => figure.doodle.strokes.any(own => crosses(own, side)))
}

pub fn comes_within(reach: Int, figure: Figure, stroke: Stroke) -> Bool {
  figure.doodle.strokes.any(own => {
    area = own.bounds().padded(reach)
    stroke.points.any(point => area.has(point) and own.passes_near(point, reach))
  })
}

// Whether there's ink on each side of a figure, from a stroke and the figures that are `near` that.
fn is_outlined(scene: Scene, id: Int, stroke: Stroke, near: [Int]) -> Bool {
  area = scene.figures[id].doodle.bounds
  if not near.has(id) {
    return wide_sides(area).all(side => {
      crosses(stroke, side) or near.any(other => has_ink_in(scene, other, side))
    })
  }

  // The stroke may only be adding to this figure, in a crowd. So one other has to do all the rest.
  open = narrow_sides(area).filter(side => not crosses(stroke, side))
  open.is_empty()
    or near.any(other => other != id and open.all(side => has_ink_in(scene, other, side)))
}

// These allow for gaps in an outline.
fn wide_sides(area: Bounds) -> List<Bounds> { strips_from(area, area.padded(near_reach)) }

// These are for ink that's close. They leave out the corners, or a slanted line would cross all
// four.
fn narrow_sides(area: Bounds) -> List<Bounds> {
  middle = Bounds.around([area.center()]).padded(point_spacing)
  strips_from(area, area.padded(-1).joined(middle))
}

// The four strips of paper that lead away from an area, each as broad as `breadth` is.
fn strips_from(area: Bounds, breadth: Bounds) -> List<Bounds> {
  [
    Bounds { ..breadth, left: -paper_edge, right: area.left },
    Bounds { ..breadth, left: area.right, right: paper_edge },
    Bounds { ..breadth, bottom: -paper_edge, top: area.bottom },
    Bounds { ..breadth, bottom: area.top, top: paper_edge },
  ]
}

fn has_ink_in(scene: Scene, id: Int, area: Bounds) -> Bool {
  scene.figures[id].doodle.strokes.any(stroke => crosses(stroke, area))
}

fn crosses(stroke: Stroke, area: Bounds) -> Bool { stroke.points.any(point => area.has(point)) }
