// Stick people of many builds, none of which has stripes or buttons. Before the pen scales it, each
// is about 250 tall.
import random { Rng }
import ./drawings { Pen }
import ./stroke { Stroke }

pub data Person { face: List<Stroke>, legs: List<Stroke>, rest: List<Stroke> }

pub fn Person.strokes(self) -> List<Stroke> { @face + @legs + @rest }

pub fn random_person(pen: Pen, edit rng: Rng) -> Person {
  hip = rng.between(70, 110)
  chin = hip + rng.between(70, 110)
  radius = rng.between(24, 44)
  var rest = arms(pen, chin - rng.between(15, 35), edit rng)
  rest += hat_or_hair(pen, chin + radius * 2, edit rng)
  rest.push(pen.line([(0, chin), (0, hip)]))

  // A staff runs past the legs, the arms and the head, as a coat does past its buttons.
  if rng.chance(0.2) { rest.push(pen.line([(64, 0), (64, chin + 70)])) }
  Person { face: face(pen, chin, radius, edit rng), legs: legs(pen, hip, edit rng), rest }
}

fn pair(pen: Pen, corners: [(Int, Int)]) -> List<Stroke> {
  [pen.line(corners.map(((x, y)) => (-x, y))), pen.line(corners)]
}

fn rings(pen: Pen, x: Int, y: Int, radius: Int) -> List<Stroke> {
  [pen.ring(-x, y, radius), pen.ring(x, y, radius)]
}

fn face(pen: Pen, chin: Int, radius: Int, edit rng: Rng) -> List<Stroke> {
  (y, step) = (chin + radius, radius * 2 / 5)
  var strokes: List<Stroke> = [pen.ring(0, y, radius)]
  if rng.chance(0.8) {
    strokes += if rng.chance(0.5) {
      pair(pen, [(step, y + step)])
    } else {
      rings(pen, step, y + step, 4)
    }

    mouth = rng.between(5, 14)
    strokes.push(pen.line([(-mouth, y - step), (0, y - step - rng.below(8)), (mouth, y - step)]))
    if rng.chance(0.5) { strokes.push(pen.ring(0, y, rng.below(5))) }
  }

  strokes
}

fn hat_or_hair(pen: Pen, top: Int, edit rng: Rng) -> List<Stroke> {
  match rng.below(6) {
    0 => [pen.line([(-45, top), (45, top)])]
    1 => [pen.line([(-30, top - 5), (0, top + 50), (30, top - 5)])]
    2 => pair(pen, [(5, top), (20, top + 25)])
    else => []
  }
}

fn arms(pen: Pen, shoulder: Int, edit rng: Rng) -> List<Stroke> {
  x = rng.between(35, 64)
  y = if rng.chance(0.3) { shoulder } else { shoulder + rng.between(-55, 35) }
  elbow = (x * 3 / 5, (shoulder + y) / 2)
  var strokes: List<Stroke> = match rng.below(3) {
    0 => pair(pen, [(0, shoulder), (x, y)])
    1 => [pen.line([(-x, y), (0, shoulder), (x, y)])]
    else => pair(pen, [(0, shoulder), elbow]) + pair(pen, [elbow, (x, y)])
  }

  match rng.below(4) {
    0 => strokes += rings(pen, x + 7, y, 7)
    1 => strokes += [-14, 0, 14].flat_map(spread => pair(pen, [(x, y), (x + 14, y + spread)]))
    else => {}
  }

  strokes
}

fn legs(pen: Pen, hip: Int, edit rng: Rng) -> List<Stroke> {
  x = rng.between(hip / 5, hip * 3 / 5)
  knee = (x / 2, hip / 2)
  var strokes: List<Stroke> = match rng.below(3) {
    0 => pair(pen, [(0, hip), (x, 0)])
    1 => [pen.line([(-x, 0), (0, hip), (x, 0)])]
    else => pair(pen, [(0, hip), knee]) + pair(pen, [knee, (x, 0)])
  }

  match rng.below(4) {
    0 => strokes += rings(pen, x + 7, 0, 7)
    1 => strokes += pair(pen, [(x, 0), (x + 25, 0)])
    else => {}
  }

  strokes
}
