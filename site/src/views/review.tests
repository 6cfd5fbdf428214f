import test_tabs { css, open_tab }
import ../steps { click_each, go_to, marks, one_tray, open_with, order, specks, verdicts }

with test_tabs

test "a dirty blank is named, and a second press takes the reading back" {
  tab = open_tab("/")
  tab.click("Put a blank in 4")
  go_to(tab, "Results")
  tab.click("Residue at 4")
  expect tab.texts(css(".reasons"))[0] == "The blank at 4 showed residue."
  tab.click("Residue at 4")
  expect verdicts(tab)[1] == "Waiting" and tab.is_disabled("Clear the readings")
}

test "a lost mark locks the tray, isn't passed with the rest, and goes if the tray wasn't run" {
  tab = open_with(one_tray(specks([1, 1]), "A S1 A S2 A"))
  click_each(tab, "Results", ["Lost at 3"])
  click_each(tab, "Tray", ["Load Blank"])
  expect tab.count(css(".locked")) == 1 and order(tab) == "A S1 A S2 A"
  click_each(tab, "Results", ["Mark the rest as passed"])
  expect marks(tab) == ["Passed", "Lost", "Passed"] and verdicts(tab) == ["Trusted", "Trusted"]
  click_each(tab, "Results", ["It wasn't run", "Unlock"])
  expect marks(tab) == [] and tab.is_visible("This tray has been run")
}

test "a lost mark replaces another, and is undone, cleared and reloaded as they are" {
  tab = open_with(one_tray(specks([1]), "A S1 A A"))
  click_each(tab, "Results", ["Failed at 3", "Lost at 3"])
  expect marks(tab) == ["Lost"]
  tab.click("Undo")
  expect marks(tab) == ["Failed"]
  tab.click("Redo")
  tab.reload()
  go_to(tab, "Results")
  expect marks(tab) == ["Lost"]
  tab.click("Clear the readings")
  expect marks(tab) == [] and tab.is_visible("It wasn't run")
}

test "the picture of the tray shows a lost vial as neither passed nor failed" {
  tab = open_with(one_tray([], "A o A o A"))
  click_each(tab, "Results", ["Passed at 1", "Lost at 2", "Lost at 3", "Residue at 4"])
  expect tab.texts(css(".marked.lost")) == ["", "A"]
  expect tab.texts(css(".marked.good")) == ["A"] and tab.texts(css(".marked.failed")) == [""]
}

test "the three marks fit a phone, and the narrowest column beside the tray" {
  tab = open_tab("/")
  go_to(tab, "Results")
  tab.resize(each(375, 960), 800)
  expect not tab.overflows_horizontally(css(".lines"))
}
