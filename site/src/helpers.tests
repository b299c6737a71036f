// Steps and questions for the page tests. They take the world's coordinates, where y runs up.
import json
import test_tabs { BrowserTab, css, open_blank_tab, wait }
import ./rules/geometry { Bounds, Point, sample }
import ./rules/saving { save }
import ./rules/scene { Scene }
import ./rules/stroke { Stroke }

// The ids of the example's figures.
pub const child = 1
pub const girl = 2
pub const ringmaster = 3
pub const umbrella = 4
pub const giraffe = 5
pub const cat = 6

// Opens the page with a scene in its save. The figures' ids count up from 1.
pub fn open_scene(scene: Scene) -> BrowserTab {
  tab = open_blank_tab()
  tab.store(:local, "parade", json.encode(save(scene)))
  tab.visit("/")
  tab
}

pub fn point_at(tab: BrowserTab, x: Int, y: Int) { tab.point_at(css("#stage"), F64(x), F64(-y)) }

pub fn start_drag(tab: BrowserTab, path: [(Int, Int)]) {
  for i, (x, y) in path {
    point_at(tab, x, y)
    if i == 0 { tab.pointer_down() }
  }
}

pub fn drag(tab: BrowserTab, path: [(Int, Int)]) {
  start_drag(tab, path)
  tab.pointer_up()
}

pub fn draw_figure(tab: BrowserTab, strokes: [Stroke], x: Int) {
  tab.click("New figure")
  draw_strokes(tab, strokes, x)
}

// The pointer skips most of a long stroke's points, since each move takes a while.
pub fn draw_strokes(tab: BrowserTab, strokes: [Stroke], x: Int) {
  for stroke in strokes {
    path = sample(stroke.points, 12) + stroke.points.last_items(1)
    drag(tab, path.map(point => (point.x + x, point.y)))
  }
}

// Presses a button, and waits for the camera to come to rest.
pub fn choose(tab: BrowserTab, button: Str) {
  tab.click(button)
  wait(1s)
}

pub fn hint(tab: BrowserTab) -> Text { tab.texts(css("#hint")).join("") }

pub fn pull_of(tab: BrowserTab, knob: Str) -> Int {
  tab.attribute(knob, "aria-valuenow")?.to_int() else panic("{knob} has no value")
}

// The knobs' names, from the left. Linked figures share one knob.
fn knobs(tab: BrowserTab) -> List<Text> {
  List.filled_by(tab.count(css(".knob")), i => tab.name_of(css(":nth-child({i + 1} of .knob)")))
}

pub fn pulls(tab: BrowserTab) -> List<Int> { knobs(tab).map(knob => pull_of(tab, knob)) }

// Each Page Up pulls by 300.
pub fn pull_up(tab: BrowserTab, knob: Str, pull: Int) {
  require pull % 300 == 0

  for _ in 0..pull / 300 { tab.press_in(knob, "pageup") }
}

// The points of one of a figure's lines, read back from the SVG.
pub fn line_of(tab: BrowserTab, figure: Int, line: Int) -> List<Point> {
  target = css("[data-figure='{figure}'] > polyline:nth-of-type({line + 1})")
  read_points(tab.attribute(target, "points") else "")
}

pub fn read_points(written: Str) -> List<Point> {
  written.split(' ').list().filter_map(pair => {
    (x, y) = pair.cut(',')
    Point(try x.to_int(), -(try y?.to_int()))
  })
}

pub fn lines_of(tab: BrowserTab, figure: Int) -> List<List<Point>> {
  List.filled_by(
    tab.count(css("[data-figure='{figure}'] > polyline")),
    i => line_of(tab, figure, i),
  )
}

// The lines that these strokes should read back as. A dot is written twice.
pub fn as_written(strokes: [Stroke]) -> List<List<Point>> {
  strokes.map(stroke => stroke.points.repeat(if stroke.points.size == 1 { 2 } else { 1 }))
}

// How many strokes are shown as picked.
pub fn glowing(tab: BrowserTab) -> Int { tab.count(css(".glow > polyline")) }

pub fn bounds_of(tab: BrowserTab, figure: Int, line: Int) -> Bounds {
  Bounds.around(line_of(tab, figure, line))
}

pub fn shifted(lines: [List<Point>], dx: Int, dy: Int) -> List<List<Point>> {
  lines.map(points => points.map(it => Point(it.x + dx, it.y + dy)))
}

// The robot's id on a blank page. Its first stroke was figure 1, until the second took that in.
pub const robot = 2

// Draws a square head on a ladder of a body, whose three rungs are 80 apart.
pub fn draw_robot(tab: BrowserTab, x: Int) {
  drag(tab, [(x - 60, 0), (x - 60, 320), (x + 60, 320), (x + 60, 0)])
  drag(tab, [(x, 320), (x - 50, 330), (x - 50, 360), (x + 50, 360), (x + 50, 330), (x, 320)])
  for y in [80, 160, 240] { drag(tab, [(x - 60, y), (x + 60, y)]) }
}

// The lowest and highest ink of a figure, as it's shown.
pub fn span_of(tab: BrowserTab, figure: Int) -> (Int, Int) {
  bounds = Bounds.around(lines_of(tab, figure).flatten())
  (bounds.bottom, bounds.top)
}

// A reload shows the same knobs and figures. Home on a knob then brings back what was `drawn` for
// its own figure, and in the end for all.
pub fn expect_to_reload_and_go_home(tab: BrowserTab, drawn: [List<Stroke>]) {
  ids = List.filled_by(drawn.size, i => i + 1)
  before = (knobs(tab), pulls(tab), ids.map(id => lines_of(tab, id)))
  tab.reload()
  expect (knobs(tab), pulls(tab), ids.map(id => lines_of(tab, id))) == before

  from_left = ids.sorted_by(id => Bounds.around(as_written(drawn[id - 1]).flatten()).center().x)
  for knob in knobs(tab) {
    tab.press_in(knob, "home")
    number = knob.words().list()[2].to_int() else panic("{knob} has no number")
    id = from_left[number - 1]
    expect lines_of(tab, id) == as_written(drawn[id - 1])
  }

  for id in ids { expect lines_of(tab, id) == as_written(drawn[id - 1]) }
}
