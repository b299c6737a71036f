// The buttons that act on what's picked.
import test_tabs { BrowserTab, css }
import ./helpers { choose, drag, glowing, lines_of, open_scene, pull_of }
import ./rules/drawings { under_umbrella }

with test_tabs

fn figures_and_links(tab: BrowserTab) -> (Int, Int) {
  (tab.count(css(".figure")), tab.count(css(".ribbon")))
}

test "Remove takes the umbrella away, and one Undo brings it back with both links" {
  set_time_limit(120s)
  tab = open_scene(under_umbrella())
  pulled = [1, 2, 3].map(id => lines_of(tab, id))
  choose(tab, "Move")
  expect tab.is_disabled("Remove")
  drag(tab, [(0, 380)])
  choose(tab, "Remove")
  expect figures_and_links(tab) == (2, 0) and glowing(tab) == 0 and tab.is_disabled("Remove")
  choose(tab, "Pull")
  expect [1, 2].map(n => pull_of(tab, "Pull figure {n}")) == [600, 600]
  choose(tab, "Undo")
  expect figures_and_links(tab) == (3, 2) and [1, 2, 3].map(id => lines_of(tab, id)) == pulled
  choose(tab, "Redo")
  tab.reload()
  expect figures_and_links(tab) == (2, 0)
}
