import test_tabs { css, open_tab, role }
import ../helpers { cat, choose, drag, lines_of, pull_of, start_drag }

with test_tabs

test "a whole drag is one step to undo, and a mere tap is none" {
  tab = open_tab("/")
  drag(tab, [(760, 440)])
  expect tab.is_disabled("Undo")
  drag(tab, [(760, 440), (760, 500), (760, 700)])
  pulled = pull_of(tab, "Pull figure 6")
  tab.click("Undo")
  expect pull_of(tab, "Pull figure 6") == 0 and tab.is_disabled("Undo")
  tab.press("ctrl+shift+z")
  expect pull_of(tab, "Pull figure 6") == pulled and tab.is_disabled("Redo")
}

test "Blank page can be undone, even if it's pressed twice" {
  tab = open_tab("/")
  drawn = lines_of(tab, cat)
  for button in ["Blank page", "Blank page", "Undo"] { choose(tab, button) }
  expect lines_of(tab, cat) == drawn
}

test "a key in the middle of a pull calls the pull off" {
  tab = open_tab("/")
  start_drag(tab, [(760, 440), (760, 700)])
  tab.press(each("d", "ctrl+z"))
  tab.pointer_up()
  tab.press("p")
  expect pull_of(tab, "Pull figure 6") == 0 and tab.is_disabled("Undo")
}

test "undoing a pull while drawing shows what was undone" {
  tab = open_tab("/")
  tab.press_in("Pull figure 6", "up")
  for button in ["Draw", "Undo"] { choose(tab, button) }
  expect tab.texts(css("footer [aria-pressed=true]")) == ["Pull"]
}

test "the help opens and closes" {
  tab = open_tab("/")
  tab.click("Help")
  expect tab.is_visible(role(:dialog)) and tab.has_text(role(:dialog), "Last drawing")
  expect tab.has_text(role(:dialog), "Make one figure")
  expect tab.has_text(role(:dialog), "pulls everyone up to the highest top")
  expect tab.has_text(role(:dialog), "It can stretch a sun that has rays.")
  tab.click("Got it")
  expect not tab.is_visible(role(:dialog))
}

test "the saved picture has the lines that are on the stage" {
  tab = open_tab("/")
  tab.press_in("Pull figure 6", "pageup")
  tab.click("Save picture")
  file = tab.downloads()[0].text()
  expect file.split_text("<polyline").list().size - 1 == tab.count(css("#stage polyline"))
  last_rung = tab.attribute(css("[data-figure='{cat}'] > polyline:last-of-type"), "points")
  expect last_rung is some(points) and file.contains(points)
}
