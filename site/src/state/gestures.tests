import test_tabs { css, open_tab, wait }
import ../helpers {
  bounds_of, cat, child, drag, girl, hint, line_of, lines_of, pull_of, pull_up, ringmaster, shifted,
  start_drag, umbrella,
}

with test_tabs

test "pulling the cat adds rungs, and pushing it back restores every stroke" {
  tab = open_tab("/")
  drawn = lines_of(tab, cat)
  drag(tab, [(760, 440), (760, 600), (760, 790)])
  pull = pull_of(tab, "Pull figure 6")
  expect 346 <= pull <= 354

  // The rungs are 58 apart, so there's room for six more. The cat's head is its line 13.
  expect lines_of(tab, cat).size == drawn.size + 6
  expect line_of(tab, cat, 13) == shifted(drawn, 0, pull)[13]
  expect hint(tab) == "2.9 m, taller than a door, with 6 new marks!"

  drag(tab, [(760, 790), (760, 200)])
  expect lines_of(tab, cat) == drawn
  expect hint(tab) == "1.7 m, just as it was drawn."
}

test "when the umbrella is pulled by its knob, every hand goes up with it" {
  tab = open_tab("/")
  holding = [(umbrella, 0), (child, 10), (girl, 18), (ringmaster, 12)]
  before = holding.map(((figure, line)) => line_of(tab, figure, line))
  knob = tab.bounding_box(css("[aria-label='Pull figure 3 and its friends'] circle"))
  tab.point_at(css(".app"), knob.x + 20.0, knob.y + 20.0)
  tab.pointer_down()
  tab.point_at(css(".app"), knob.x + 20.0, knob.y)
  tab.pointer_up()

  rise = pull_of(tab, "Pull figure 3 and its friends") - 260
  expect rise > 30
  expect holding.map(((figure, line)) => line_of(tab, figure, line)) == shifted(before, 0, rise)
  expect bounds_of(tab, child, 7).bottom < 8
  expect pull_of(tab, "Pull figure 5") == 0
}

test "a figure that's held at the top grows to the limit, and stays in view" {
  set_time_limit(120s)
  tab = open_tab("/")
  start_drag(tab, [(760, 500), (760, 1200)])
  wait(4s)
  tab.pointer_up()
  expect pull_of(tab, "Pull figure 6") == 2400
  expect tab.bounding_box("Pull figure 6").y > tab.bounding_box(css("#stage")).y
}

test "a figure that's let go a hair above its first height drops into place" {
  tab = open_tab("/")
  drag(tab, [(760, 440), (760, 700), (760, 446)])
  expect pull_of(tab, "Pull figure 6") == 0
}

test "tapping the smallest of a troupe tells of the whole troupe" {
  tab = open_tab("/")
  drag(tab, [(-860, 550)])

  // The girl was drawn with 19 strokes, and the ringmaster with 14.
  added = lines_of(tab, girl).size + lines_of(tab, ringmaster).size - 19 - 14
  expect hint(tab) == "3.6 m, taller than a door, with {added} new marks!"
}

test "the keys pull too" {
  tab = open_tab("/")
  for key in ["pageup", "up", "up", "down"] { tab.press_in("Pull figure 5", key) }
  expect pull_of(tab, "Pull figure 5") == 360
  tab.press("end")
  expect hint(tab).starts_with("10.2 m, taller than a house")
  tab.press("home")
  expect pull_of(tab, "Pull figure 5") == 0
}

test "Escape takes back a pull" {
  tab = open_tab("/")
  start_drag(tab, [(760, 440), (760, 700)])
  expect pull_of(tab, "Pull figure 6") > 0
  tab.press("escape")
  helpers.point_at(tab, 760, 800)
  tab.pointer_up()
  expect pull_of(tab, "Pull figure 6") == 0
}

test "a second finger is ignored, and an interrupted touch changes nothing" {
  tab = open_tab("/")
  stage = css("#stage")
  tab.finger_down(stage, 760.0, -440.0)
  tab.finger_down(stage, 290.0, -550.0, finger: 2)
  tab.finger_move(stage, 290.0, -900.0, finger: 2)
  tab.finger_up(finger: 2)
  tab.finger_move(stage, 760.0, -540.0)
  expect pull_of(tab, "Pull figure 5") == 0 and 96 <= pull_of(tab, "Pull figure 6") <= 104
  tab.cancel_touch()
  expect pull_of(tab, "Pull figure 6") == 0
}

test "the up arrow makes a figure taller while it's getting back on its stilts" {
  tab = open_tab("/")
  pull_up(tab, "Pull figure 6", 1200)
  helpers.choose(tab, "Draw")
  tab.press("p")
  wait(150ms)
  tab.press_in("Pull figure 6", "up")
  wait(1s)
  expect pull_of(tab, "Pull figure 6") == 1260
}

type Touch = up | down | tap_to_pull | tap_to_link

test "a key or a tap does the same while the stage is moving as when it's still" {
  set_time_limit(5m)
  (touch, delay) = (each(Touch.all), each(50ms, 200ms))
  tab = open_tab("/")
  pull_up(tab, "Pull figure 6", 1200)
  helpers.choose(tab, "Draw")
  tab.press(if touch == :tap_to_link { "l" } else { "p" })
  wait(delay)
  match touch {
    :up | :down => tab.press_in("Pull figure 6", touch.name)
    :tap_to_pull | :tap_to_link => {
      tab.hover(css("[aria-label$='figure 6']"))
      tab.pointer_down()
      wait(150ms)
      tab.pointer_up()
    }
  }

  if touch == :tap_to_link {
    expect hint(tab) == "Now tap the other one."
    tab.press("p")
  }

  wait(1s)
  step = match touch {
    :up => 60
    :down => -60
    else => 0
  }

  expect pull_of(tab, "Pull figure 6") == 1200 + step
}
