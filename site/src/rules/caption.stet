// Puts a troupe's height into words.
import ./scene { Scene }

const units_per_meter = 300

pub fn meters(height: Int) -> Text { "{(F64(height) / F64(units_per_meter)).to_fixed(1)} m" }

table comparison(whole_meters: Int) -> Str {
  2 or 3 => ", taller than a door"
  4 or 5 => ", taller than an elephant"
  6..=8  => ", taller than a giraffe"
  9..    => ", taller than a house"
  else   => ""
}

pub fn describe_troupe(scene: Scene, id: Int) -> Text {
  troupe = scene.troupe(id)
  height = troupe.map(member => scene.figures[member].bounds().top).max() else 0
  if scene.figures[id].pull == 0 { return "{meters(height)}, just as it was drawn." }

  copies = troupe.sum(member => Int(scene.pose(member).copies.size))
  added = if copies == 0 { "" } else { ", with {copies.with_noun("new mark")}" }
  "{meters(height)}{comparison(height / units_per_meter)}{added}!"
}
