// Marks repeat whole and in their own places, read back from the page.
import test_tabs
import ./helpers { expect_to_reload_and_go_home, hint, lines_of, open_scene, pull_up, shifted }
import ./rules/drawings { Pen, coat, scene_of }
import ./rules/geometry { Bounds }
import ./rules/stroke { Stroke }

with test_tabs

const pen = Pen {}

test "a totem pole shows eight whole faces, and a chest eleven drawers with their knobs" {
  set_time_limit(120s)
  (drawn, frame, size, count): (List<Stroke>, Int, Int, Int) =
    each((pen.totem_pole(140), 2, 4, 8), (pen.chest(), 1, 2, 11))
  tab = open_scene(scene_of([drawn]))
  first = lines_of(tab, 1)[frame..frame + size].list()
  pull_up(tab, "Pull figure 1", 600)
  marks = lines_of(tab, 1)[frame..].list()
  expect marks.size == count * size
  for mark in marks.chunks(size) {
    expect mark == shifted(first, 0, mark[0][0].y - first[0][0].y)
  }

  expect_to_reload_and_go_home(tab, [drawn])
}

test "a coat shows two columns of buttons, and none between them" {
  set_time_limit(120s)
  drawn = coat(20, [150, 220, 290], [154, 216, 286])
  tab = open_scene(scene_of([drawn]))
  pull_up(tab, "Pull figure 1", 600)
  across = lines_of(tab, 1)[7..].map(button => Bounds.around(button).center().x)
  expect across.all(x => x.abs() == 20) and [-20, 20].all(x => across.count(it => it == x) >= 7)
  expect_to_reload_and_go_home(tab, [drawn])
}

test "a dresser shows eleven drawers on each side, each with one knob at its center" {
  set_time_limit(120s)
  drawers = [-80, 80].flat_map(x => [50, 130, 210].flat_map(y => {
    [pen.box(65, y - 30, y + 30).moved(x, 0), pen.ring(x, y, 8)]
  }))

  tab = open_scene(scene_of([[pen.box(170, 0, 260)].list() + drawers]))
  pull_up(tab, "Pull figure 1", 600)
  boxes = lines_of(tab, 1).map(line => Bounds.around(line))
  expect boxes.size == 45 and hint(tab) == "2.9 m, taller than a door, with 16 new marks!"
  for drawer in boxes[1..].chunks(2) {
    expect drawer.map(box => box.width()) == [130, 16] and drawer[0].center() == drawer[1].center()
  }

  for x in [-80, 80] {
    expect Set.of(boxes.map(box => box.center()).filter(center => center.x == x)).size == 11
  }
}
