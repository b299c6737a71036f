import test_tabs { css, open_blank_tab, open_tab }
import ../helpers { cat, choose, drag, girl, lines_of, open_scene, pull_of, span_of, start_drag }
import ../rules/drawings { Pen, scene_of }

with test_tabs

test "strokes, pulls and links are still there after a reload" {
  tab = open_tab("/")
  choose(tab, "Pink crayon")
  drag(tab, [(760, 500), (760, 600)])
  choose(tab, "Pull")
  tab.press_in("Pull figure 6", "pageup")
  before = [girl, cat].map(id => lines_of(tab, id))
  tab.reload()
  expect [girl, cat].map(id => lines_of(tab, id)) == before
  expect tab.count(css(".ribbon")) == 3
  expect tab.count(css("[data-figure='{cat}'] [stroke='#ec5f9f']")) == 1
}

test "what was undone stays undone after a reload" {
  tab = open_tab("/")
  for key in ["up", "pageup", "ctrl+z"] { tab.press_in("Pull figure 6", key) }
  tab.reload()
  expect pull_of(tab, "Pull figure 6") == 60
}

test "another tab's change calls off a pull in this one, and can't be undone from here" {
  tab = open_tab("/")
  other = open_tab("/")
  tab.press_in("Pull figure 6", "up")
  start_drag(tab, [(760, 500), (760, 700)])
  other.press_in("Pull figure 5", "pageup")
  tab.pointer_up()
  for either in [tab, other] {
    expect pull_of(either, "Pull figure 5") == 300 and pull_of(either, "Pull figure 6") == 60
  }

  expect tab.is_disabled("Undo")
}

test "a damaged save opens as the example" {
  tab = open_blank_tab()
  stroke = `{"ink":"red","points":[[0,0],[0,9000000000]]}`
  too_tall = `{"figures":[{"pull":0,"is_apart":false,"strokes":[` + stroke + "]}]}"
  tab.store(:local, "parade", each("not JSON", too_tall))
  tab.visit("/")
  expect tab.count(css(".figure")) == 6
}

test "Undo reaches back 200 steps, and no farther" {
  set_time_limit(5m)
  tab = open_scene(scene_of([Pen {}.person()]))
  choose(tab, "Move")
  tab.press_in("Pick figure 1", "enter")
  tab.press("up")
  for i in 0..200 {
    tab.press(if i % 2 == 0 { "right" } else { "left" })
  }

  for _ in 0..199 { tab.press("ctrl+z") }
  expect not tab.is_disabled("Undo")
  tab.press("ctrl+z")
  expect tab.is_disabled("Undo") and span_of(tab, 1) == (30, 280)
}
