import test_tabs { BrowserTab, css, open_tab, wait }
import ../helpers { bounds_of, choose, drag }

with test_tabs

fn visible(tab: BrowserTab) -> Bounds {
  view_box = tab.attribute(css("#stage"), "viewBox") else ""
  [left, top, width, height] =
    view_box.split(' ').list().filter_map(it => it.to_int()) else panic("the stage has a view box")
  Bounds { left, right: left + width, bottom: -top - height, top: -top }
}

fn is_on_stage(tab: BrowserTab, figure: Int) -> Bool {
  visible(tab).encloses(bounds_of(tab, figure, 0))
}

test "what's drawn at the edge of the stage is still there when the phone is turned" {
  set_time_limit(120s)
  upright = (390, 800)
  sideways = (800, 390)
  (before, after, x, y) = each((upright, sideways, 400, -220), (sideways, upright, 1800, 300))
  tab = open_tab("/")
  tab.resize(before.0, before.1)
  choose(tab, "Draw")
  drag(tab, [(x, y), (x + 100, y)])
  expect tab.count(css(".figure")) == 7 and is_on_stage(tab, 7)
  tab.resize(after.0, after.1)
  wait(1s)
  expect is_on_stage(tab, 7)
}

test "a line from corner to corner of the stage is all shown in a window of another shape" {
  set_time_limit(120s)
  windows = [(390, 800), (800, 390), (1280, 800)]
  first = each(0..3)
  tab = open_tab("/")
  tab.resize(windows[first].0, windows[first].1)
  choose(tab, "Blank page")
  edges = visible(tab).padded(-10)
  drag(tab, [(edges.left, edges.bottom), (edges.right, edges.top)])
  for (width, height) in windows {
    tab.resize(width, height)
    wait(1s)
    expect is_on_stage(tab, 1)
  }
}
