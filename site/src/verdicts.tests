// The verdict that each result is given, as Results, the map and the report show it.
import test_tabs { BrowserTab, css, open_tab }
import ./rules/vials { Sample }
import ./steps {
  cells, click_each, flag_titles, go_to, marks, one_tray, open_with, order, review_tray, specks,
  standings, verdicts,
}

with test_tabs

fn rows_of_the_map(tab: BrowserTab) -> List<Text> {
  click_each(tab, "Loading map", ["Download as CSV"])
  files = tab.downloads()
  files[files.size - 1].text().lines()[1..].map(row => "{row}")
}

fn expect_no_verdict(tab: BrowserTab) {
  go_to(tab, "Results")
  expect verdicts(tab) == ["Not run yet", "Not run yet"]
  expect tab.texts(css(".hub > *")) == ["Results", "Not run yet"]
  expect tab.count(css(".reasons, .marked.doubtful")) == 0
  expect rows_of_the_map(tab) == [
    "1,Standard A,0,,,",
    "2,S1 Speck,20,,,",
    "3,Standard A,40,,,",
    "4,S2 Speck,60,Needs a standard after 4,,",
  ]
}

test "a tray has verdicts from its first reading, and none before it's run or if it wasn't" {
  tab = open_with(one_tray(specks([2, 2]), "A S1 A S2"))
  expect_no_verdict(tab)
  click_each(tab, "Results", ["Passed at 1"])
  expect verdicts(tab) == ["Waiting", "In doubt"]
  expect tab.texts(css(".hub > *")) == ["Results", "1 in doubt", "0 trusted, 1 waiting"]
  expect tab.texts(css(".marked.doubtful")) == ["S2"]
  expect rows_of_the_map(tab) == [
    "1,Standard A,0,,Passed,",
    "2,S1 Speck,20,,Waiting,",
    "3,Standard A,40,,,",
    "4,S2 Speck,60,Needs a standard after 4,In doubt,Standard A never runs after it.",
  ]
  click_each(tab, "Results", ["It wasn't run", "Unlock"])
  expect_no_verdict(tab)
}

test "the printout of a tray that hasn't been run has no verdict" {
  tab = open_tab("/")
  go_to(tab, "Results")
  tab.set_printing(true)
  expect verdicts(tab) == List.filled(8, "Not run yet")
  expect tab.texts(css(".hub > *")) == ["Results", "Not run yet"]
}

test "a failed standard puts just its own samples in doubt" {
  tab = open_tab("/")
  tab.click("Suggest a plan")
  tab.click("Use this plan: Keep my order")
  click_each(tab, "Results", ["This tray has been run"])
  expect tab.texts(css(".hub > *"))[1..] == ["1 in doubt", "0 trusted, 7 waiting"]
  tab.click("Failed at 14")
  tab.click("Mark the rest as passed")
  expect tab.texts(css(".hub > *"))[1..] == ["4 in doubt", "4 trusted, 0 waiting"]
  expect tab.texts(css(".marked.failed")) == ["B"]
  expect tab.texts(css(".marked.doubtful")) == ["S5", "S4", "S4", "S7"]
  expect tab.texts(css(".marked.good .sample")) == ["S1", "S2", "S3", "S6"]
  expect verdicts(tab).join(", ")
    == "Trusted, Trusted, Trusted, In doubt, In doubt, In doubt, Trusted, In doubt"
  expect tab.texts(css(".reasons"))[2..]
    == ["Standard B failed at 14.", "It keeps for 3 h, but is reached after 5 h 20 min."]
}

// The tray is A, S1, A, A. 1 has passed, 4 has failed and 3 is unread.
fn open_with_a_far_failure() -> BrowserTab {
  tab = open_with(one_tray(specks([2]), "A S1 A A"))
  click_each(tab, "Results", ["Passed at 1", "Failed at 4"])
  tab
}

test "a result that an unread standard could still clear waits, and its last portion is spared" {
  tab = open_with_a_far_failure()
  expect verdicts(tab) == ["Waiting"] and standings(tab) == "Waiting"
  click_each(tab, "Loading map", ["Download as CSV"])
  expect tab.downloads()[0].text().lines()[2] == "2,S1 Speck,20,,Waiting,"
  go_to(tab, "Report")
  expect cells(tab, 4) == ["Tray 1, position 2: Waiting."]
  click_each(tab, "Results", ["Start the next tray", "Start", "Suggest a plan"])
  expect tab.texts(css(".fill .no-plan")) == ["Nothing is due."]
  expect tab.count(css(".plans .sample")) == 0
}

test "a result that waits on a standard before a failure is settled by that standard's reading" {
  (mark, verdict, standing) = each(
    ("Passed at 3", "Trusted", "Trusted"),
    ("Failed at 3", "In doubt", "Due"),
    ("Lost at 3", "In doubt", "Due"),
  )

  tab = open_with_a_far_failure()
  click_each(tab, "Results", ["Start the next tray", "Start"])
  review_tray(tab, 1)
  tab.click(mark)
  expect verdicts(tab) == [verdict] and standings(tab) == standing
}

test "a faint result waits for the unread blank and standard that could still clear it" {
  samples = [Sample { name: "Glaze", signal: :faint }, Sample { name: "Lake" }]
  tab = open_with(one_tray(samples, "o o A S1 A S2 A"))
  click_each(tab, "Results", ["Residue at 1", "Passed at 3", "Failed at 7"])
  expect verdicts(tab) == ["Waiting", "In doubt"]
  tab.click("Passed at 5")
  expect verdicts(tab) == ["Waiting", "In doubt"]
  tab.click("Clean at 2")
  expect verdicts(tab) == ["Trusted", "In doubt"]
}

fn open_with_a_faint_sample(line: Str) -> BrowserTab {
  open_with(one_tray([Sample { name: "Glaze", signal: :faint }], line))
}

test "a result turns from a lost standard to the next, until the mark is taken back" {
  tab = open_with(one_tray(specks([1]), "A S1 A A"))
  click_each(tab, "Results", ["Passed at 1", "Passed at 4"])
  expect verdicts(tab) == ["Waiting"]
  tab.click("Lost at 3")
  expect verdicts(tab) == ["Trusted"]
  click_each(tab, "Loading map", ["Download as CSV"])
  expect tab.downloads()[0].text().lines()[1..] == [
    "1,Standard A,0,,Passed,",
    "2,S1 Speck,20,,Trusted,",
    "3,Standard A,40,,Lost,",
    "4,Standard A,60,,Passed,",
  ]
  click_each(tab, "Results", ["Lost at 3"])
  expect verdicts(tab) == ["Waiting"] and marks(tab) == ["Passed", "Passed"]
}

test "a result waits for the run after a lost standard, whose failure is then its one reason" {
  tab = open_with(one_tray(specks([2]), "A S1 A A"))
  click_each(tab, "Results", ["Passed at 1", "Lost at 3"])
  expect verdicts(tab) == ["Waiting"] and not tab.is_visible("Plan the rerun")
  tab.click("Failed at 4")
  expect verdicts(tab) == ["In doubt"]
  expect tab.texts(css(".reasons")) == ["Standard A failed at 4."]
  click_each(tab, "Results", ["Plan the rerun", "Start"])
  expect order(tab) == "A S1 A"
}

test "a lost blank costs a faint sample nothing if a later one was clean" {
  tab = open_with_a_faint_sample("o o A S1 A")
  click_each(tab, "Results", ["Lost at 1", "Clean at 2", "Passed at 3", "Passed at 5"])
  expect verdicts(tab) == ["Trusted"] and tab.is_disabled("Mark the rest as passed")
  go_to(tab, "Tray")
  expect flag_titles(tab) == [] and tab.is_visible("Nothing is flagged")
}

test "a result whose lost standard has no stand-in is in doubt, says why, and has a rerun" {
  tab = open_with(one_tray(specks([2]), each("A S1 A", "A S1 A o o A")))
  click_each(tab, "Results", ["Lost at 3", "Mark the rest as passed"])
  reason = "Standard A's reading at 3 was lost, and no other on that side, within the count, can take its place."
  expect verdicts(tab) == ["In doubt"] and tab.texts(css(".reasons")) == [reason]
  go_to(tab, "Report")
  expect cells(tab, 2) == ["Due"] and cells(tab, 4) == ["Tray 1, position 2: In doubt. {reason}"]
  click_each(tab, "Results", ["Plan the rerun", "Start"])
  expect order(tab) == "A S1 A"
}

test "a faint result whose nearest blank is lost is in doubt, though an earlier one was clean" {
  tab = open_with_a_faint_sample("o o A S1 A")
  click_each(tab, "Results", ["Lost at 2", "Mark the rest as passed"])
  expect marks(tab) == ["Clean", "Lost", "Passed", "Passed"] and verdicts(tab) == ["In doubt"]
  expect tab.texts(css(".reasons"))
    == ["The reading of the nearest blank before it, at 2, was lost."]
}
