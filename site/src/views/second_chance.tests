import test_tabs { css, open_tab }
import ../steps { example_order, go_to, order }

with test_tabs

test "once all is read, a rerun loads the doubtful samples that still have a portion" {
  tab = open_tab("/")
  go_to(tab, "Results")
  tab.click("Failed at 17")
  expect not tab.is_visible("Plan the rerun")
  tab.click("Mark the rest as passed")
  expect tab.texts(css(".second-chance p")) == [
    "Can be measured again: S4 Indigo, gown; S6 Weld, foliage.",
    "No portion is left of: S2 Cochineal, lips; S5 Woad, sky; S7 Buckthorn, ribbon.",
  ]
  tab.click("Plan the rerun")
  tab.click("Cancel")
  tab.click("Plan the rerun")
  tab.click("Start")
  expect order(tab) == "B S4 B C S6 C" and tab.count(css(".locked")) == 0
  expect tab.is_disabled("Load S2 Cochineal, lips")
  tab.click("Undo")
  expect order(tab) == example_order and tab.count(css(".locked")) == 1
}
