import test_tabs { css, open_blank_tab, open_tab }
import ./helpers { choose, drag, glowing, hint, lines_of }

with test_tabs

test "the page opens on the example parade" {
  tab = open_tab("/")
  expect tab.count(css(".figure")) == 6
}

test "the README's ladder gains rungs, and goes back to the five lines that were drawn" {
  set_time_limit(120s)
  tab = open_tab("/")
  choose(tab, "Blank page")
  for x in [-60, 60] { drag(tab, [(x, 0), (x, 320)]) }
  for y in [80, 160, 240] { drag(tab, [(-60, y), (60, y)]) }
  choose(tab, "Pull")

  // Each rail was a figure, until the first rung took both in. The knob is 70 above the top.
  ladder = 3
  drawn = lines_of(tab, ladder)
  drag(tab, [(0, 390), (0, 680)])
  expect hint(tab) == "2.0 m, taller than a door, with 4 new marks!"
  expect drawn.size == 5 and lines_of(tab, ladder).size == 9
  drag(tab, [(0, 680), (0, 390)])
  expect lines_of(tab, ladder) == drawn
}

test "the page fits a phone, either way up" {
  tab = open_tab("/")
  (width, height) = each((360, 640), (844, 390))
  tab.resize(width, height)
  expect not tab.overflows_horizontally(css("html, header, footer"))
  button = tab.bounding_box("Parade!")
  expect button.y + button.height <= F64(height)
  expect tab.bounding_box(css("#stage")).height > F64(height) / 2.0
}

test "every button at the top is wholly in view, and none covers another" {
  set_time_limit(120s)
  tab = open_blank_tab()
  if each(false, true) { tab.add_touch_screen() }
  tab.visit("/")
  buttons = ["Undo", "Redo", "Save picture", "Help", "Last drawing", "Example", "Blank page"]
  expect tab.count(css("header button")) == buttons.size
  for width in [320, 360, 448, 704, 832] {
    tab.resize(width, 640)
    title = tab.bounding_box(css("h1"))
    var edge = title.x + title.width
    for button in buttons {
      box = tab.bounding_box(button)
      expect box.x >= edge and box.y >= 0.0 and box.width >= 28.0
      edge = box.x + box.width
    }

    expect edge <= F64(width)
  }
}

test "with something picked, every tool and button is wholly in view, and none covers another" {
  set_time_limit(120s)
  tab = open_blank_tab()
  if each(false, true) { tab.add_touch_screen() }
  tab.visit("/")
  choose(tab, "Move")
  drag(tab, [(290, 550)])
  for (width, height) in [(360, 640), (320, 568), (800, 390), (1280, 800)] {
    tab.resize(width, height)
    boxes = tab.bounding_boxes(css("button"))
    expect boxes.size == 27 and glowing(tab) > 0
    for i, box in boxes {
      expect box.x >= 0.0 and box.x + box.width <= F64(width) and box.width >= 28.0
      expect box.y >= 0.0 and box.y + box.height <= F64(height)
      expect not boxes[..i].any(other => other.overlaps(box))
    }

    expect not tab.overflows_horizontally(css("html, .tools button, .pick-bar button"))
  }
}

test "a child who presses everything breaks nothing" {
  set_time_limit(120s)
  open_tab("/").run_random_steps(40)
}
