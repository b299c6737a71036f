// What the page has found in a figure, as boxes to draw behind it.
import ./doodle { Doodle, Pose }
import ./geometry { Bounds }
import ./stroke { Stroke }

pub table Finding | label: Str {
  stretches       | "Stretches"
  firm            | "Keeps its shape"
  repeats         | "Repeats"
  added           | "Added"
}

pub data Highlight { finding: Finding, area: Bounds }

pub fn highlights(doodle: Doodle, pose: Pose) -> List<Highlight> {
  marks = doodle.patterns.flat_map(pattern => pattern.marks)
  repeated = marks.map(mark => around(:repeats, mark.strokes.map(i => pose.strokes[i])))
  bands(doodle, pose) + repeated + pose.copies.map(added => around(:added, added.strokes))
}

fn bands(doodle: Doodle, pose: Pose) -> List<Highlight> {
  var found = List<Highlight>(), y = doodle.bounds.bottom
  for alike in pose.growth.gives.chunks_by(gives => gives) {
    bottom = y + pose.growth.lift(y)
    y += alike.size
    area = Bounds { ..doodle.bounds.padded(12), bottom, top: y + pose.growth.lift(y) }
    found.push(Highlight { finding: if alike[0] { :stretches } else { :firm }, area })
  }

  found
}

fn around(finding: Finding, strokes: [Stroke]) -> Highlight {
  Highlight { finding, area: Bounds.around(strokes.flat_map(stroke => stroke.points)).padded(11) }
}
