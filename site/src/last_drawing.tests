// Example and Blank page put a drawing away, and Last drawing brings it back.
import random
import test_tabs { BrowserTab, css, open_blank_tab, open_tab, wait }
import ./helpers { choose, draw_figure, lines_of, pull_of, pull_up }
import ./rules/drawings { Pen }
import ./rules/geometry { Point }
import ./rules/stroke { Ink }

with test_tabs

test "a drawing that's put away outlasts Example, Blank page and reloads" {
  set_time_limit(120s)
  tab = open_tab("/")
  choose(tab, "Blank page")
  draw_figure(tab, Pen {}.person(), 0)
  drawn = lines_of(tab, 1)
  choose(tab, "Pull")
  pull_up(tab, "Pull figure 1", 600)
  pulled = lines_of(tab, 1)
  choose(tab, "Example")
  tab.reload()
  for button in ["Blank page", "Example"] { choose(tab, button) }
  tab.reload()

  choose(tab, "Last drawing")
  expect tab.count(css(".figure")) == 1 and pull_of(tab, "Pull figure 1") == 600
  expect lines_of(tab, 1) == pulled and tab.is_disabled("Last drawing")
  tab.press_in("Pull figure 1", "home")
  expect lines_of(tab, 1) == drawn and drawn.size == 9
}

// Enough of the stage to tell one drawing from another, and one pull from another.
data Look { figures: Int = 0, ribbons: Int = 0, newest_ink: Text? = none, last_pull: Text? = none }

const last_knob = ".knob:last-of-type"

fn look_at(tab: BrowserTab) -> Look {
  tab.press("p")
  wait(2s)
  figures = tab.count(css(".figure"))
  if figures == 0 { return Look {} }
  Look {
    figures,
    ribbons: tab.count(css(".ribbon")),
    newest_ink: tab.attribute(css(".figure:not(:has(~ .figure)) > :first-child"), "stroke"),
    last_pull: tab.attribute(css(last_knob), "aria-valuenow"),
  }
}

// What the page should hold. The stage `is_own` if the child has drawn on it.
data Model { stage: Look, is_own: Bool = false, kept: Look? = none }

fn Model.showing(self, stage: Look, is_own: Bool, otherwise_kept: Look?) -> Model {
  Model { stage, is_own, kept: if @is_own { @stage } else { otherwise_kept } }
}

type Step = draw | pull | example | blank_page | last_drawing | undo | redo | reload | other_tab

// Each session takes about 20 s in Chromium, so there are only a few.
test "in a random session, the drawing that was last put away is the one that comes back" {
  set_time_limit(10m)
  var rng = random.new(each(0..5)), tabs = [open_tab("/"), open_tab("/")]
  for tab in tabs { tab.set_frame_rate(4) }
  example = look_at(tabs[0])
  blank = Look {}
  var model = Model { stage: example }, past = List<Model>(), future = List<Model>()
  for turn in 0..16 {
    step = if turn % 4 == 0 { Step.draw } else { Step.all[rng.below(Step.all.size)] }
    (tab, before) = (tabs[0], model)
    match step {
      :draw => {
        tab.click("{Ink.all[turn / 4].label} crayon")
        tab.click("New figure")
        tab.click(css("#stage"))
        model = Model { ..model, stage: look_at(tab), is_own: true }
      }
      :pull => if model.stage != blank {
        tab.press_in(css(last_knob), "up")
        model.stage = look_at(tab)
      }
      :example => {
        tab.click("Example")
        model = model.showing(example, false, model.kept)
      }
      :blank_page => {
        tab.click("Blank page")
        model = model.showing(blank, false, model.kept)
      }
      :last_drawing => if model.kept is some(kept) {
        tab.click("Last drawing")
        model = model.showing(kept, true, none)
      }
      :undo => if past.pop() is some(earlier) {
        tab.press("ctrl+z")
        future.push(replace(edit model, earlier))
      }
      :redo => if future.pop() is some(later) {
        tab.press("ctrl+shift+z")
        past.push(replace(edit model, later))
      }
      :reload => tab.reload()
      :other_tab => tabs.swap(0, 1)
    }

    if step is :reload | :other_tab {
      (past, future) = ([], [])
    } else if step is not :undo | :redo and model != before {
      past.push(before)
      future.clear()
    }

    expect look_at(tabs[0]) == model.stage
    expect tabs[0].is_disabled("Last drawing") == (model.kept is none)
  }

  if model.kept is some(kept) {
    tabs[0].reload()
    tabs[0].click("Last drawing")
    expect look_at(tabs[0]) == kept
  }
}

// Draws one person, and then another on a blank page.
fn draw_two(tab: BrowserTab) -> (List<List<Point>>, List<List<Point>>) {
  drawn = [Pen {}.person(), Pen {}.wide_person()].map(person => {
    choose(tab, "Blank page")
    draw_figure(tab, person, 0)
    lines_of(tab, 1)
  })

  (drawn[0], drawn[1])
}

fn shown_by(tab: BrowserTab, button: Str) -> List<List<Point>> {
  choose(tab, button)
  expect tab.count(css(".figure")) == 1
  lines_of(tab, 1)
}

test "Last drawing swaps two drawings, and Undo swaps them back" {
  set_time_limit(120s)
  tab = open_tab("/")
  (first, wide) = draw_two(tab)
  expect shown_by(tab, "Last drawing") == first and first != wide
  expect tab.texts(css("footer [aria-pressed=true]")) == ["Pull"]
  tab.reload()
  expect shown_by(tab, "Last drawing") == wide
  expect shown_by(tab, "Last drawing") == first
  expect shown_by(tab, "Undo") == wide
  tab.reload()
  expect shown_by(tab, "Last drawing") == first
}

test "Example replaces the drawing that was kept, unless it's undone" {
  set_time_limit(120s)
  tab = open_tab("/")
  (first, wide) = draw_two(tab)
  choose(tab, "Example")
  expect shown_by(tab, "Undo") == wide
  expect shown_by(tab, "Last drawing") == first
  for button in ["Undo", "Example"] { choose(tab, button) }
  expect shown_by(tab, "Last drawing") == wide and tab.is_disabled("Last drawing")
}

test "the example isn't put away, however it's pulled" {
  tab = open_tab("/")
  expect tab.is_disabled("Last drawing")
  tab.press_in("Pull figure 5", "pageup")
  choose(tab, "Blank page")
  expect tab.is_disabled("Last drawing")
}

test "a save from before there was a last drawing opens, and is put away for every tab" {
  tab = open_blank_tab()
  post = `{"pull":70,"is_apart":true,"strokes":[{"ink":"red","points":[[0,0],[0,100]]}]}`
  tab.store(:local, "parade", `{"links":[],"figures":[` + post + "]}")
  tab.visit("/")
  other = open_tab("/")
  expect other.is_disabled("Last drawing")
  choose(tab, "Example")
  choose(other, "Last drawing")
  expect lines_of(tab, 1) == [[Point(0, 0), Point(0, 170)]] and tab.is_disabled("Last drawing")

  // The button that had the focus is disabled now.
  other.press("ctrl+z")
  expect tab.count(css(".figure")) == 6 and not tab.is_disabled("Last drawing")
}
