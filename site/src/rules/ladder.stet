// The claims about marks would all hold if no pattern were ever found. So this follows one ladder
// from its strokes to its pose, at every pull.
import ./geometry { Point }
import ./growth { Pull, max_pull }
import ./scene { Scene }
import ./stroke { Stroke }

// The compiler works these out. The page doesn't use them.
const added_rungs: List<Int> = count_added_rungs()

// Its rungs are 40 apart, so it gains one for each 40 that it's pulled, to the nearest.
pub proof fn a_ladder_gains_rungs(pull: Pull) { claim added_rungs.get(pull) == (pull + 20) / 40 }

fn count_added_rungs() -> List<Int> {
  rails = [-30, 30].map(x => Stroke.through(:brown, [Point(x, 0), Point(x, 160)]))
  rungs = [40, 80, 120].map(y => Stroke.through(:red, [Point(-30, y), Point(30, y)]))
  var scene = Scene()
  ladder = scene.add(rails + rungs)
  List.filled_by(max_pull + 1, pull => {
    scene.set_pull(ladder, pull)
    scene.pose(ladder).copies.size
  })
}
