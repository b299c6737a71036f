import test_tabs { css, open_tab, wait }
import ../helpers { cat, child, girl, ringmaster, umbrella }

with test_tabs

test "a troupe marches as one, and picking up a crayon stops the parade" {
  tab = open_tab("/")
  tab.click("Parade!")
  wait(1s)
  expect tab.count(css(".figure.marching")) == 6 and tab.count(css(".confetti")) > 0
  steps = [umbrella, child, girl, ringmaster, cat].map(id => {
    ["style", "class"].map(name => tab.attribute(css("[data-figure='{id}']"), name))
  })

  expect steps.map(step => step == steps[0]) == [true, true, true, true, false]
  for id in [umbrella, cat] {
    expect tab.attribute(css(".marching[data-tints='{id}']"), "style")
      == tab.attribute(css("[data-figure='{id}']"), "style")
  }

  tab.click("Blue crayon")
  expect tab.count(css(".marching, .confetti")) == 0
}
