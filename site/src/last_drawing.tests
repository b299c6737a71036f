// Example and Blank page put a drawing away, and Last drawing brings it back.
import random
import test_tabs { BrowserTab, css, open_tab, wait }
import ./helpers { choose, drag, draw_figure, lines_of, pull_of }
import ./rules/drawings { Pen }

with test_tabs

test "a drawing that's put away outlasts Example, Blank page and reloads" {
  set_time_limit(120s)
  tab = open_tab("/")
  choose(tab, "Blank page")
  draw_figure(tab, Pen {}.person(), 0)
  drawn = lines_of(tab, 1)
  choose(tab, "Pull")
  for _ in 0..2 { tab.press_in("Pull figure 1", "pageup") }
  pulled = lines_of(tab, 1)
  choose(tab, "Example")
  tab.reload()
  for button in ["Blank page", "Example"] { choose(tab, button) }
  tab.reload()

  choose(tab, "Last drawing")
  expect tab.count(css(".figure")) == 1 and pull_of(tab, "Pull figure 1") == 600
  expect lines_of(tab, 1) == pulled and tab.is_disabled("Last drawing")
  tab.press_in("Pull figure 1", "home")
  expect lines_of(tab, 1) == drawn and drawn.size == 9
}

// Enough of the stage to tell one drawing from another, and one pull from another.
data Look { figures: Int = 0, ribbons: Int = 0, newest_line: Text? = none, last_pull: Text? = none }

const last_knob = ".knob:last-of-type"

fn look_at(tab: BrowserTab) -> Look {
  tab.press("p")
  wait(2s)
  figures = tab.count(css(".figure"))
  if figures == 0 { return Look {} }
  Look {
    figures,
    ribbons: tab.count(css(".ribbon")),
    newest_line: tab.attribute(css(".figure:not(:has(~ .figure)) > :first-child"), "points"),
    last_pull: tab.attribute(css(last_knob), "aria-valuenow"),
  }
}

// What the page should hold. The stage `is_own` if the child has drawn on it.
data Model { stage: Look, is_own: Bool = false, kept: Look? = none }

fn Model.showing(self, stage: Look, is_own: Bool, otherwise_kept: Look?) -> Model {
  Model { stage, is_own, kept: if @is_own { @stage } else { otherwise_kept } }
}

type Step = draw | pull | example | blank_page | last_drawing | undo | redo | reload | other_tab

test "in any session, the drawing that was last put away is the one that comes back" (seed: u32) {
  set_time_limit(5m)
  var rng = random.new(seed), tabs = [open_tab("/"), open_tab("/")]
  for tab in tabs { tab.set_frame_rate(4) }
  example = look_at(tabs[0])
  blank = Look {}
  var model = Model { stage: example }, past = List<Model>(), future = List<Model>()
  for turn in 0..16 {
    step = if turn % 4 == 0 { Step.draw } else { Step.all[rng.below(Step.all.size)] }
    (tab, before) = (tabs[0], model)
    match step {
      :draw => {
        tab.click("New figure")
        drag(tab, [(turn * 20, 100)])
        model = Model { ..model, stage: look_at(tab), is_own: true }
      }
      :pull => if model.stage != blank {
        tab.press_in(css(last_knob), "up")
        model.stage = look_at(tab)
      }
      :example => {
        tab.click("Example")
        model = model.showing(example, false, model.kept)
      }
      :blank_page => {
        tab.click("Blank page")
        model = model.showing(blank, false, model.kept)
      }
      :last_drawing => if model.kept is some(kept) {
        tab.click("Last drawing")
        model = model.showing(kept, true, none)
      }
      :undo => if past.pop() is some(earlier) {
        tab.click("Undo")
        future.push(replace(edit model, earlier))
      }
      :redo => if future.pop() is some(later) {
        tab.click("Redo")
        past.push(replace(edit model, later))
      }
      :reload => tab.reload()
      :other_tab => tabs.swap(0, 1)
    }

    if step is :reload | :other_tab {
      (past, future) = ([], [])
    } else if step is not :undo | :redo and model != before {
      past.push(before)
      future.clear()
    }

    expect look_at(tabs[0]) == model.stage
    expect tabs[0].is_disabled("Last drawing") == (model.kept is none)
  }

  if model.kept is some(kept) {
    tabs[0].reload()
    tabs[0].click("Last drawing")
    expect look_at(tabs[0]) == kept
  }
}
