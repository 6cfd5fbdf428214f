import test_tabs { BrowserTab, css, open_tab }
import ../rules/vials { Minutes, Sample }
import ../steps {
  cells, click_each, example_order, flag_titles, go_to, one_tray, open_with, order, review_tray,
  specks, verdicts,
}

with test_tabs

test "once all is read, a rerun loads the doubtful samples that still have a portion" {
  tab = open_tab("/")
  go_to(tab, "Results")
  tab.click("Failed at 17")
  expect not tab.is_visible("Plan the rerun")
  tab.click("Mark the rest as passed")
  expect tab.texts(css(".second-chance p")) == [
    "Can be measured again: S4 Indigo, gown; S6 Weld, foliage.",
    "No portion is left of: S2 Cochineal, lips; S5 Woad, sky; S7 Buckthorn, ribbon.",
  ]
  tab.click("Plan the rerun")
  expect tab.has_text(css("dialog"), "prepare fresh vials, and don't reuse the old ones.")
  tab.click("Cancel")
  tab.click("Plan the rerun")
  tab.click("Start")
  expect order(tab) == "B S4 B C S6 C" and tab.count(css(".locked")) == 0
  expect tab.is_disabled("Load S2 Cochineal, lips")
  tab.click("Undo")
  expect order(tab) == example_order and tab.count(css(".locked")) == 1
}

fn ask_for_rerun(tab: BrowserTab, failures: [Int]) {
  go_to(tab, "Results")
  for number in failures { tab.click("Failed at {number}") }
  tab.click("Mark the rest as passed")
  tab.click("Plan the rerun")
}

test "a rerun's shelf has only the portions that are left, and so has a second rerun's" {
  tab = open_tab("/")
  ask_for_rerun(tab, [2])
  tab.click("Start")
  expect order(tab) == "A S3 S1 A B S4 B"
  go_to(tab, "Samples")
  expect cells(tab, 4)
    == ["1 of 2", "0 of 0", "1 of 1", "1 of 1", "0 of 0", "0 of 1", "0 of 0", "0 of 1"]
  ask_for_rerun(tab, [1, 5])
  tab.click("Start")
  expect order(tab) == "A S1 A"
  go_to(tab, "Samples")
  expect cells(tab, 4)
    == ["1 of 1", "0 of 0", "0 of 0", "0 of 0", "0 of 0", "0 of 1", "0 of 0", "0 of 1"]
}

test "a tray with no blank or standard has a rerun, once she says that it has been run" {
  tab = open_with(one_tray([Sample { name: "Lake", portions: 2 }], "S1"))
  go_to(tab, "Results")
  expect not tab.is_visible("Plan the rerun")
  tab.click("This tray has been run")
  tab.click("Plan the rerun")
  tab.click("Start")
  expect order(tab) == "A S1 A" and tab.count(css(".locked")) == 0
  go_to(tab, "Samples")
  expect cells(tab, 4) == ["1 of 1"]
}

test "a tray that has been run has no rerun while a blank or a standard is unread" {
  tab = open_tab("/")
  go_to(tab, "Results")
  tab.click("This tray has been run")
  expect not tab.is_visible("Plan the rerun")
  tab.click("Mark the rest as passed")
  expect tab.is_visible("Plan the rerun")
  tab.click("Clear the readings")
  expect not tab.is_visible("Plan the rerun")
}

test "a faint sample that's rerun for residue isn't trusted until a blank has been read as clean" {
  glaze = Sample { name: "Glaze", signal: :faint, portions: 2 }
  tab = open_with(one_tray([glaze], "o A S1 A"))
  go_to(tab, "Results")
  tab.click("Residue at 1")
  ask_for_rerun(tab, [])
  tab.click("Start")
  expect order(tab) == "o A S1 A" and flag_titles(tab) == []
  go_to(tab, "Results")
  tab.click("Passed at 2")
  tab.click("Passed at 4")
  expect verdicts(tab) == ["Waiting"]
  tab.click("Clean at 1")
  expect verdicts(tab) == ["Trusted"]
  tab.click("Residue at 1")
  expect verdicts(tab) == ["In doubt"]
}

test "a rerun that won't fit points to filling the next tray" {
  tab = open_with(one_tray(specks(List.filled(6, 2)), "S1 S2 S3 S4 S5 S6", size: 8))
  go_to(tab, "Results")
  tab.click("This tray has been run")
  tab.click("Plan the rerun")
  expect tab.has_text(css(".toast"), "Start the next tray, and choose “Fill the tray”")
}

// S1 keeps for this long, and S2 is stable. Each has two portions.
fn open_with_a_perishable(keeps_for: Minutes, line: Str) -> BrowserTab {
  open_with(one_tray([Sample { name: "Lake", portions: 2, keeps_for }] + specks([2]), line))
}

test "a rerun leaves out a sample that's late even alone, which keeps its portion and stays Due" {
  tab = open_with_a_perishable(10, "A S1 S2 A")
  click_each(tab, "Results", ["Passed at 1", "Failed at 4"])
  expect tab.texts(css(".second-chance p"))
    == ["Can be measured again: S2 Speck.", "Late even alone on a tray: S1 Lake."]
  click_each(tab, "Results", ["Plan the rerun", "Start"])
  expect order(tab) == "A S2 A" and flag_titles(tab) == []
  go_to(tab, "Report")
  expect cells(tab, 2) == ["Due", "Loaded"] and cells(tab, 3) == ["1", "1"]
}

test "no rerun can be started if every doubtful sample is late even alone" {
  tab = open_with_a_perishable(10, each("A S1 S2 A", "A S1 A"))
  click_each(tab, "Results", ["Mark the rest as passed"])
  expect tab.texts(css(".second-chance p")) == ["Late even alone on a tray: S1 Lake."]
  expect tab.is_disabled("Plan the rerun")
}

test "a sample that's late even alone and has no portion left is named only as having none" {
  tab = open_with_a_perishable(10, "A S1 S1 A")
  click_each(tab, "Results", ["Mark the rest as passed"])
  expect tab.texts(css(".second-chance p")) == ["No portion is left of: S1 Lake."]
}

test "a sample that was late, but is in time alone, has its rerun" {
  tab = open_with_a_perishable(20, "A S2 S1 A")
  click_each(tab, "Results", ["Mark the rest as passed"])
  expect tab.texts(css(".second-chance p")) == ["Can be measured again: S1 Lake."]
  click_each(tab, "Results", ["Plan the rerun", "Start"])
  expect order(tab) == "A S1 A" and flag_titles(tab) == []
}

test "two samples that are each in time alone share a rerun, which flags the one that's late" {
  lake = Sample { name: "Lake", portions: 2, keeps_for: 20 }
  tab = open_with(one_tray([lake, lake], "A S1 S2 A"))
  click_each(tab, "Results", ["Passed at 1", "Failed at 4"])
  expect tab.texts(css(".second-chance p")) == ["Can be measured again: S1 Lake; S2 Lake."]
  click_each(tab, "Results", ["Plan the rerun", "Start"])
  expect order(tab) == "A S1 S2 A" and flag_titles(tab) == ["Reached too late at 3"]
}

test "a sample that's waiting on an earlier tray has no second chance until that result fails" {
  tab = open_with(one_tray(specks([3, 2]), "A S1 A"))
  click_each(tab, "Results", ["This tray has been run", "Start the next tray", "Start"])
  click_each(tab, "Tray", ["Load Standard A", "Load S1 Speck", "Load S2 Speck", "Load Standard A"])
  click_each(tab, "Results", ["Passed at 1", "Failed at 4"])
  expect tab.texts(css(".second-chance p")) == ["Can be measured again: S2 Speck."]
  review_tray(tab, 1)
  tab.click("Failed at 1")
  tab.type("Results of", "Tray 2 (current)")
  expect tab.texts(css(".second-chance p")) == ["Can be measured again: S1 Speck; S2 Speck."]
}
