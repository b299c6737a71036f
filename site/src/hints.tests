// What the hint says, as the keys are pressed.
import test_tabs { css, role }
import ./helpers { hint, open_scene }
import ./rules/drawings { Pen, scene_of }

with test_tabs

const pen = Pen {}

test "the hint follows a person's height as the keys pull it" {
  tab = open_scene(scene_of([pen.person()]))
  for key in ["pageup", "pageup", "pageup", "right"] { tab.press_in("Pull figure 1", key) }
  expect hint(tab) == "4.0 m, taller than an elephant!"
  for key in ["pageup", "pageup"] { tab.press(key) }
  expect hint(tab) == "6.0 m, taller than a giraffe!"
  for key in ["pagedown", "left"] { tab.press(key) }
  expect hint(tab) == "4.8 m, taller than an elephant!"
}

test "the hint counts a ladder's one new rung" {
  rails = [-30, 30].map(x => pen.line([(x, 0), (x, 240)]))
  tab = open_scene(scene_of([rails + [60, 120, 180].map(y => pen.line([(-30, y), (30, y)]))]))
  tab.press_in("Pull figure 1", "up")
  expect hint(tab) == "1.0 m, with 1 new mark!"
}

test "the keys choose Erase, Link and New figure, each with its hint, and then a parade and Help" {
  tab = open_scene(scene_of([pen.person()]))
  tab.press("e")
  expect hint(tab) == "Rub over a line to take it away."
  tab.press("l")
  expect hint(tab) == "Draw a second figure, and you can tie them together."
  tab.press("n")
  expect hint(tab) == "Your next line starts a figure of its own."
  for marchers in [1, 0] {
    tab.press("m")
    expect tab.count(css(".figure.marching")) == marchers
  }

  tab.press("?")
  expect tab.is_visible(role(:dialog))
}
