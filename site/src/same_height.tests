// The Same height button, and its key.
import test_tabs { BrowserTab, css, open_blank_tab, open_tab, wait }
import ./helpers {
  as_written, choose, draw_figure, expect_to_reload_and_go_home, lines_of, open_scene, pull_up,
  pulls, span_of, start_drag,
}
import ./rules/drawings { Pen, moved, scene_of }
import ./rules/stroke { Stroke }

with test_tabs

const pen = Pen {}
const person = moved(pen.person(), -300, 0)
const big = moved(Pen { percent: 200 }.person(), 200, 0)
const trio: List<List<Stroke>> = [person, pen.striped_person(), moved(pen.ladder(), 300, 0)]

// Each figure is to the right of the last, so that its id is its knob's number.
fn open_figures(figures: [List<Stroke>]) -> BrowserTab { open_scene(scene_of(figures)) }

test "a shirt and a ladder come up to a pulled person, in one step" {
  set_time_limit(120s)
  tab = open_figures(trio)
  pull_up(tab, "Pull figure 1", 600)
  tab.click("Same height")
  expect pulls(tab) == [600, 600, 690] and tab.is_disabled("Same height")
  for id in 1..=3 { expect span_of(tab, id) == (0, 850) }
  for id in 1..=2 {
    expect lines_of(tab, id)[..4] == as_written(moved(trio[id - 1][..4], 0, 600))
  }

  expect [1, 2, 3].map(id => lines_of(tab, id).size - trio[id - 1].size) == [0, 10, 17]
  tab.press("h")
  tab.click("Undo")
  expect pulls(tab) == [600, 0, 0] and not tab.is_disabled("Same height")
  tab.click("Redo")
  expect pulls(tab) == [600, 600, 690]
  expect_to_reload_and_go_home(tab, trio)
}

test "H brings up whoever is shorter, and each can be pulled alone afterward" {
  set_time_limit(120s)
  tab = open_figures([person, big])
  tab.press("h")
  expect pulls(tab) == [250, 0] and lines_of(tab, 2) == as_written(big)
  pull_up(tab, "Pull figure 1", 300)
  expect pulls(tab) == [550, 0]
  tab.press("h")
  expect pulls(tab) == [550, 300]
  expect_to_reload_and_go_home(tab, [person, big])
}

test "a figure that can't get there stops at 8 m" {
  set_time_limit(120s)
  tab = open_figures([person, big])
  tab.press_in("Pull figure 2", "end")
  tab.click("Same height")
  expect [1, 2].map(id => span_of(tab, id)) == [(0, 2650), (0, 2900)]
  expect pulls(tab) == [2400, 2400] and tab.is_disabled("Same height")
  expect_to_reload_and_go_home(tab, [person, big])
}

test "someone who's drawn in the air keeps their feet there" {
  set_time_limit(120s)
  figures: List<List<Stroke>> = [moved(person, 0, 100), pen.striped_person()]
  tab = open_figures(figures)
  pull_up(tab, "Pull figure 2", 600)
  tab.click("Same height")
  expect pulls(tab) == [500, 600] and span_of(tab, 1) == (100, 850)
  expect_to_reload_and_go_home(tab, figures)
}

test "a person comes up to the sun, and the sun and a ball are left as they were drawn" {
  set_time_limit(120s)
  figures: List<List<Stroke>> = [person, [pen.ring(0, 40, 40)], [pen.ring(300, 700, 60)]]
  tab = open_figures(figures)
  tab.click("Same height")
  expect pulls(tab) == [510, 0, 0]
  for id in 2..=3 { expect lines_of(tab, id) == as_written(figures[id - 1]) }
  expect_to_reload_and_go_home(tab, figures)
}

test "with only a ball and a sun, one person or nobody, there's nothing to press" {
  circles: List<List<Stroke>> = [[pen.ring(0, 40, 40)], [pen.ring(300, 700, 60)]]
  tab = open_figures(each(circles, [person], []))
  expect tab.is_disabled("Same height")
  tab.press("h")
  expect tab.is_disabled("Undo")
}

test "the button only shows with Pull, and H chooses Pull if there's anything to do" {
  set_time_limit(5m)
  tab = open_tab("/")
  expect tab.is_visible("Same height")
  choose(tab, "Blank page")
  draw_figure(tab, person, 0)
  tab.press("h")
  expect not tab.is_visible("Same height")
  draw_figure(tab, big, 0)
  tab.press("h")
  wait(1s)
  expect tab.texts(css("footer [aria-pressed=true]")) == ["Pull"]

  // The pointer only finds a point to within a unit or two.
  tops = [1, 2].map(id => span_of(tab, id).1)
  expect tops[0] == tops[1] and 246 <= pulls(tab)[0] <= 254 and pulls(tab)[1] == 0
}

test "H calls off a pull, but with nothing to do it leaves a stroke alone" {
  set_time_limit(120s)
  tab = open_figures([person, big])
  start_drag(tab, [(200, 440), (200, 700)])
  tab.press("h")
  tab.pointer_up()
  expect pulls(tab) == [250, 0]
  choose(tab, "Draw")
  start_drag(tab, [(600, 100), (600, 300)])
  tab.press("h")
  tab.pointer_up()
  expect tab.count(css(".figure")) == 3
}

test "H calls off a move that left someone shorter, and then has no need of Pull" {
  set_time_limit(120s)
  tab = open_figures([person, pen.person()])
  choose(tab, "Move")
  start_drag(tab, [(0, 240), (0, 400)])
  tab.press("h")
  tab.pointer_up()
  expect span_of(tab, 2) == (0, 250) and tab.texts(css("footer [aria-pressed=true]")) == ["Move"]
}

test "the keys still work once the pressed button is disabled, and another tab follows" {
  set_time_limit(120s)
  tab = open_figures([person, big])
  other = open_tab("/")
  tab.press_in("Same height", "enter")

  // Asking for a box moves the test to Chromium, where a disabled button loses the focus.
  expect tab.bounding_box("Same height").width > 0.0
  expect pulls(other) == [250, 0] and other.is_disabled("Same height")
  tab.press("ctrl+z")
  expect pulls(tab) == [0, 0]
}

fn expect_room_for_everything(tab: BrowserTab, width: Int, height: Int) {
  boxes = tab.bounding_boxes(css("button, .knob, #hint"))
  expect boxes.size == 25 + 3 + 1
  for i, box in boxes {
    expect box.x >= 0.0 and box.x + box.width <= F64(width)
    expect box.y >= 0.0 and box.y + box.height <= F64(height)
    expect not boxes[..i].any(other => other.overlaps(box))
  }

  expect not tab.overflows_horizontally(css("html, #level"))
}

test "a parade goes on through it, and on a phone no tool, button or knob covers another" {
  set_time_limit(5m)
  open_figures(trio).press_in("Pull figure 1", "pageup")
  tab = open_blank_tab()
  if each(false, true) { tab.add_touch_screen() }
  (width, height) = each((360, 640), (800, 390))
  tab.visit("/")
  tab.resize(width, height)
  pull_up(tab, "Pull figure 1", 300)
  choose(tab, "Parade!")
  expect_room_for_everything(tab, width, height)
  choose(tab, "Same height")
  expect pulls(tab) == [600, 600, 690] and tab.count(css(".figure.marching")) == 3
  expect_room_for_everything(tab, width, height)
  expect_to_reload_and_go_home(tab, trio)
}
