// What the page has found in a figure, as boxes to draw behind it.
import ./doodle { Doodle, Pose }
import ./geometry { Bounds }
import ./stroke { Stroke }

pub table Finding | label: Str {
  stretches       | "Stretches"
  firm            | "Keeps its shape"
  repeats         | "Repeats"
  added           | "Added"
}

pub data Highlight { finding: Finding, area: Bounds }

pub fn highlights(doodle: Doodle, pose: Pose) -> List<Highlight> {
  marks = doodle.patterns.flat_map(pattern => pattern.marks)
  repeated = marks.map(mark => around(:repeats, mark.strokes.map(i => pose.strokes[i])))
  bands(doodle, pose) + repeated + pose.copies.map(added => around(:added, added.strokes))
}

// A band is only as wide as its ink, so that an umbrella's pole doesn't color the people under it.
fn bands(doodle: Doodle, pose: Pose) -> List<Highlight> {
  points = pose.all_strokes().flat_map(stroke => stroke.respaced().points)
  var found = List<Highlight>(), y = doodle.bounds.bottom
  for alike in pose.growth.gives.chunks_by(gives => gives) {
    bottom = y + pose.growth.lift(y)
    y += alike.size
    top = y + pose.growth.lift(y)
    ink = points.filter(point => bottom <= point.y <= top)
    if ink.is_empty() { continue }
    area = Bounds { ..Bounds.around(ink).padded(24), bottom, top }
    found.push(Highlight { finding: if alike[0] { :stretches } else { :firm }, area })
  }

  found
}

fn around(finding: Finding, strokes: [Stroke]) -> Highlight {
  Highlight { finding, area: Bounds.around(strokes.flat_map(stroke => stroke.points)).padded(11) }
}
