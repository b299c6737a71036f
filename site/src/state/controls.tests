import test_tabs { css, open_tab }
import ../helpers {
  bounds_of, cat, choose, drag, draw_robot, hint, lines_of, pull_of, ringmaster, robot, start_drag,
  umbrella,
}

with test_tabs

test "a figure that's drawn by hand gains rungs, and goes back to what was drawn" {
  tab = open_tab("/")
  choose(tab, "Blank page")
  tab.click("Green crayon")
  draw_robot(tab, 0)
  drawn = lines_of(tab, robot)
  expect drawn.size == 5 and tab.count(css(".figure [stroke='#2f9e5b']")) == 5
  expect (drawn[2][0].x + 60).abs() <= 2 and (drawn[2][0].y - 80).abs() <= 2

  choose(tab, "Pull")
  for _ in 0..4 { tab.press_in("Pull figure 1", "up") }
  rungs = lines_of(tab, robot)[2..].map(rung => (rung[0].y + 5) / 10 * 10)
  expect rungs.sorted() == [80, 160, 240, 320, 400, 480]
  tab.press("home")
  expect lines_of(tab, robot) == drawn
}

test "everyone steps down to be drawn on, and gets back up afterward" {
  tab = open_tab("/")
  tall = bounds_of(tab, umbrella, 0).top
  choose(tab, "Red crayon")
  expect bounds_of(tab, umbrella, 0).top == tall - 260
  drag(tab, [(-435, 812), (-380, 812)])
  flag = bounds_of(tab, umbrella, 7).top
  choose(tab, "Pull")
  expect bounds_of(tab, umbrella, 0).top == tall and bounds_of(tab, umbrella, 7).top == flag + 260
}

test "the paper holds still for a stroke that's begun while everyone is stepping down" {
  tab = open_tab("/")
  tall = bounds_of(tab, umbrella, 0).top
  tab.click("Draw")
  start_drag(tab, [(500, 700)])
  expect bounds_of(tab, umbrella, 0).top == tall - 260
}

test "New figure keeps a stroke apart from the one that it touches" {
  tab = open_tab("/")
  choose(tab, "Blank page")
  draw_robot(tab, 0)
  tab.click("New figure")
  drag(tab, [(60, 300), (200, 500)])
  drag(tab, [(60, 300), (260, 460)])
  expect tab.count(css(".outline")) == 2 and lines_of(tab, robot + 1).size == 2
}

test "a quick rub erases all that it crosses" {
  tab = open_tab("/")
  choose(tab, "Erase")
  before = lines_of(tab, cat)
  drag(tab, [(760, 30), (760, 145)])
  expect lines_of(tab, cat) == before[2..]
}

test "a stroke that's called off leaves nothing, and an empty page says what to do" {
  tab = open_tab("/")
  choose(tab, "Blank page")
  start_drag(tab, [(0, 0), (0, 200)])
  expect tab.attribute(css("#trail"), "points") != ""
  tab.press("escape")
  tab.pointer_up()
  expect tab.attribute(css("#trail"), "points") == "" and tab.count(css(".figure")) == 0
  choose(tab, "Pull")
  drag(tab, [(0, 0), (0, 200)])
  expect hint(tab) == "There's nobody here yet. Pick a crayon and draw."
}

test "two taps tie figures together, and two more untie them" {
  tab = open_tab("/")
  choose(tab, "Link")
  tab.click("Link figure 5")
  expect hint(tab) == "Now tap the other one."
  tab.click("Link figure 6")
  expect tab.count(css(".ribbon")) == 4
  choose(tab, "Pull")
  tab.press_in("Pull figure 5 and its friends", "pageup")
  expect tab.count(css(".knob")) == 2

  choose(tab, "Link")
  tab.press_in("Link figure 6", "enter")
  tab.press_in("Link figure 5", "space")
  choose(tab, "Pull")
  tab.press_in("Pull figure 5", "home")
  expect tab.count(css(".ribbon")) == 3 and pull_of(tab, "Pull figure 6") == 300
}

test "a drag ties figures too, and the ribbon's ends are on their ink" {
  tab = open_tab("/")
  choose(tab, "Link")
  drag(tab, [(-290, 690), (760, 440)])
  written = tab.attribute(css(":nth-child(4 of .ribbon) > polyline:first-of-type"), "points")
  [from, .., to] = helpers.read_points(written else "") else panic("there's no ribbon")
  expect lines_of(tab, ringmaster).flatten().has(from) and lines_of(tab, cat).flatten().has(to)
}

test "a half-made link is dropped by a second tap, the sky or another tool" {
  tab = open_tab("/")
  choose(tab, "Link")
  for way in 0..3 {
    tab.click("Link figure 5")
    match way {
      0 => tab.click("Link figure 5")
      1 => drag(tab, [(500, 1000)])
      else => for tool in ["Pull", "Link"] { choose(tab, tool) }
    }

    expect tab.count(css(".knob[aria-pressed=true]")) == 0 and tab.count(css(".ribbon")) == 3
  }
}
