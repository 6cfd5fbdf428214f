// A standard or a blank whose reading is lost.
import test_tabs { BrowserTab, css, open_tab }
import ./rules/vials { Sample }
import ./steps {
  cells, click_each, flag_titles, go_to, marks, one_tray, open_text, open_with, order, review_tray,
  saved_job, specks, standings, verdicts,
}

with test_tabs

fn open_with_a_faint_sample(line: Str) -> BrowserTab {
  open_with(one_tray([Sample { name: "Glaze", signal: :faint }], line))
}

test "a result turns from a lost standard to the next, until the mark is taken back" {
  tab = open_with(one_tray(specks([1]), "A S1 A A"))
  click_each(tab, "Results", ["Passed at 1", "Passed at 4"])
  expect verdicts(tab) == ["Waiting"]
  tab.click("Lost at 3")
  expect verdicts(tab) == ["Trusted"]
  click_each(tab, "Loading map", ["Download as CSV"])
  expect tab.downloads()[0].text().lines()[1..] == [
    "1,Standard A,0,,Passed,",
    "2,S1 Speck,20,,Trusted,",
    "3,Standard A,40,,Lost,",
    "4,Standard A,60,,Passed,",
  ]
  click_each(tab, "Results", ["Lost at 3"])
  expect verdicts(tab) == ["Waiting"] and marks(tab) == ["Passed", "Passed"]
}

test "it waits for that next run, whose failure is then the one reason for a rerun" {
  tab = open_with(one_tray(specks([2]), "A S1 A A"))
  click_each(tab, "Results", ["Passed at 1", "Lost at 3"])
  expect verdicts(tab) == ["Waiting"] and not tab.is_visible("Plan the rerun")
  tab.click("Failed at 4")
  expect verdicts(tab) == ["In doubt"]
  expect tab.texts(css(".reasons")) == ["Standard A failed at 4."]
  click_each(tab, "Results", ["Plan the rerun", "Start"])
  expect order(tab) == "A S1 A"
}

test "a lost mark locks the tray, isn't passed with the rest, and goes if the tray wasn't run" {
  tab = open_with(one_tray(specks([1, 1]), "A S1 A S2 A"))
  click_each(tab, "Results", ["Lost at 3"])
  click_each(tab, "Tray", ["Load Blank"])
  expect tab.count(css(".locked")) == 1 and order(tab) == "A S1 A S2 A"
  click_each(tab, "Results", ["Mark the rest as passed"])
  expect marks(tab) == ["Passed", "Lost", "Passed"] and verdicts(tab) == ["Trusted", "Trusted"]
  click_each(tab, "Results", ["It wasn't run", "Unlock"])
  expect marks(tab) == [] and tab.is_visible("This tray has been run")
}

test "a lost blank costs a faint sample nothing if a later one was clean" {
  tab = open_with_a_faint_sample("o o A S1 A")
  click_each(tab, "Results", ["Lost at 1", "Clean at 2", "Passed at 3", "Passed at 5"])
  expect verdicts(tab) == ["Trusted"] and tab.is_disabled("Mark the rest as passed")
  go_to(tab, "Tray")
  expect flag_titles(tab) == [] and tab.is_visible("Nothing is flagged")
}

test "a mark on an earlier tray reaches the report, locks nothing, and is saved with the job" {
  tab = open_with(one_tray(specks([1]), "A A S1 A"))
  click_each(tab, "Results", ["Passed at 1", "Passed at 4", "Start the next tray", "Start"])
  expect standings(tab) == "Waiting"
  review_tray(tab, 1)
  tab.click("Lost at 2")
  go_to(tab, "Report")
  expect cells(tab, 2) == ["Trusted"]
  click_each(tab, "Tray", ["Load Blank"])
  expect tab.count(css(".locked")) == 0 and order(tab) == "o"

  click_each(tab, "Tray", ["Save", "New", "An empty job", "Replace"])
  expect saved_job(tab).runs.size == 1
  open_text(tab, tab.downloads()[0].text())
  tab.click("Replace")
  review_tray(tab, 1)
  expect marks(tab) == ["Passed", "Lost", "Passed"]
}

test "a result with no other run within the count is in doubt, says why, and has a rerun" {
  tab = open_with(one_tray(specks([2]), each("A S1 A", "A S1 A o o A")))
  click_each(tab, "Results", ["Lost at 3", "Mark the rest as passed"])
  reason = "Standard A's reading at 3 was lost, and no other on that side, within the count, can take its place."
  expect verdicts(tab) == ["In doubt"] and tab.texts(css(".reasons")) == [reason]
  go_to(tab, "Report")
  expect cells(tab, 2) == ["Due"] and cells(tab, 4) == ["Tray 1, position 2: In doubt. {reason}"]
  click_each(tab, "Results", ["Plan the rerun", "Start"])
  expect order(tab) == "A S1 A"
}

test "a faint result whose nearest blank is lost is in doubt, though an earlier one was clean" {
  tab = open_with_a_faint_sample("o o A S1 A")
  click_each(tab, "Results", ["Lost at 2", "Mark the rest as passed"])
  expect marks(tab) == ["Clean", "Lost", "Passed", "Passed"] and verdicts(tab) == ["In doubt"]
  expect tab.texts(css(".reasons"))
    == ["The reading of the nearest blank before it, at 2, was lost."]
}

test "a lost mark replaces another, and is undone, cleared and reloaded as they are" {
  tab = open_with(one_tray(specks([1]), "A S1 A A"))
  click_each(tab, "Results", ["Failed at 3", "Lost at 3"])
  expect marks(tab) == ["Lost"]
  tab.click("Undo")
  expect marks(tab) == ["Failed"]
  tab.click("Redo")
  tab.reload()
  go_to(tab, "Results")
  expect marks(tab) == ["Lost"]
  tab.click("Clear the readings")
  expect marks(tab) == [] and tab.is_visible("It wasn't run")
}

test "the picture of the tray shows a lost vial as neither passed nor failed" {
  tab = open_with(one_tray([], "A o A o A"))
  click_each(tab, "Results", ["Passed at 1", "Lost at 2", "Lost at 3", "Residue at 4"])
  expect tab.texts(css(".marked.lost")) == ["", "A"]
  expect tab.texts(css(".marked.good")) == ["A"] and tab.texts(css(".marked.failed")) == [""]
}

test "the three marks fit a phone, and the narrowest column beside the tray" {
  tab = open_tab("/")
  go_to(tab, "Results")
  tab.resize(each(375, 960), 800)
  expect not tab.overflows_horizontally(css(".lines"))
}
