// One job, across several trays.
import json
import test_tabs { BrowserTab, css, open_tab }
import ./rules/vials { Sample }
import ./steps {
  cells, click_each, enter, go_to, one_tray, open_text, open_with, open_with_an_unread_tray, order,
  pass_and_go_on, review_tray, saved_job, specks, standings, verdicts,
}

with test_tabs

test "an earlier tray stays as it ran, keeps its samples, and is saved with the job" {
  set_time_limit(120s)
  tab = open_with(one_tray(specks([1, 1, 1]), "A S1 S2 A"))
  pass_and_go_on(tab)
  first = saved_job(tab).runs[0]
  click_each(tab, "Samples", ["Edit S1"])
  tab.type("Expected signal", "Faint")
  tab.type("Matching standard", "Standard B")
  tab.click("Save sample")
  enter(tab, "A standard within this many vials", "1")
  enter(tab, "Positions in the tray", "8")
  tab.click("Remove S1")
  expect tab.is_visible(
    "That sample is on an earlier tray, so it stays in the job with its results."
  )
  click_each(tab, "Samples", ["Remove S3", "Remove"])
  expect cells(tab, 2) == ["Faint", "Ordinary"]
  job = saved_job(tab)
  expect job.earlier() == [first] and job.current().tray.slots.size == 8
  review_tray(tab, 1)
  expect tab.count(css(".seat")) == 12 and verdicts(tab) == ["Trusted", "Trusted"]

  click_each(tab, "Tray", ["Save", "New", "An empty job", "Replace"])
  expect tab.texts(css("h1")) == ["Untitled job · Tray 1"]
  open_text(tab, tab.downloads()[0].text())
  tab.click("Replace")
  expect saved_job(tab) == job and tab.texts(css("h1")) == ["Altarpiece · Tray 2"]
}

// A, S1 and A, whose last standard failed, as the page saved them before it had jobs.
const older_file = `{"title":"Altarpiece","standard_names":[],"tray":{"slots":[{"standard":"a"},{"sample":1},{"standard":"a"},"empty","empty","empty","empty","empty","empty","empty","empty","empty"],"samples":[[1,{"name":"Lake","color":"#b07a3c","signal":"ordinary","standard":"a","portions":2}]],"method":{"minutes_per_vial":20,"reach":3,"blanks_needed":1}},"readings":[[0,"passed"],[2,"failed"]],"is_marked_as_run":true}`

test "an older file or saved run is tray 1, its rerun is tray 2, and one Undo takes that back" {
  tab = open_tab("/")
  if each(true, false) { open_text(tab, older_file) } else { tab.store(:unsent, "run", older_file) }
  expect tab.texts(css("h1")) == ["Altarpiece · Tray 1"]
  expect standings(tab) == "Due"
  opened = saved_job(tab)
  click_each(tab, "Results", ["Plan the rerun"])
  expect tab.has_text(css("dialog"), "Tray 1 stays in the job")
  tab.click("Start")
  expect tab.texts(css("h1")) == ["Altarpiece · Tray 2"] and order(tab) == "A S1 A"
  click_each(tab, "Loading map", ["Download as CSV"])
  expect tab.texts(css(".hub > *"))[..2] == ["Tray 2", "Loading map"]
  expect tab.downloads()[0].name == "Altarpiece, tray 2.csv"
  tab.click("Undo")
  expect saved_job(tab) == opened and tab.texts(css("h1")) == ["Altarpiece · Tray 1"]
}

test "an earlier tray takes late readings, and offers nothing else" {
  tab = open_with_an_unread_tray()
  current = copy saved_job(tab).current()
  go_to(tab, "Results")
  expect tab.is_visible("This tray has been run")
  review_tray(tab, 1)
  expect tab.texts(css("h1")) == ["Altarpiece · Tray 1 of 2"]
  expect verdicts(tab) == ["Waiting"]
  tab.click("Failed at 3")
  tab.click("Mark the rest as passed")
  expect tab.texts(css(".reasons")) == ["Standard A failed at 3."]
  for label in [
    "This tray has been run",
    "It wasn't run",
    "Start the next tray",
    "Plan the rerun",
  ] {
    expect not tab.is_visible(label)
  }

  tab.click("Clear the readings")
  expect verdicts(tab) == ["Waiting"] and saved_job(tab).runs[0].has_been_run()
  tab.click("Undo")
  expect verdicts(tab) == ["In doubt"] and saved_job(tab).current() == current
  go_to(tab, "Tray")
  expect tab.texts(css("h1")) == ["Altarpiece · Tray 2"] and tab.count(css(".locked")) == 0
}

test "the tray that she's looking at may become the current one again, by Undo" {
  tab = open_with_an_unread_tray()
  review_tray(tab, 1)
  tab.click("Undo")
  expect tab.texts(css("h1")) == ["Altarpiece · Tray 1"] and tab.is_visible("It wasn't run")
}

// S4 is on the shelf, and the last standard has failed. Tray 2 is empty.
fn open_half_failed() -> BrowserTab {
  tab = open_with(one_tray(specks([2, 2, 1, 1]), "A S1 A S2 S3 A"))
  click_each(tab, "Results", ["Failed at 6"])
  pass_and_go_on(tab)
  tab
}

test "the next tray shows where each sample stands, and a plan takes only those that are due" {
  tab = open_half_failed()
  expect standings(tab) == "Trusted, Due, No portion left, Due"
  click_each(tab, "Tray", ["Suggest a plan", "Use this plan: Reorder"])
  expect order(tab) == "A S2 S4 A"
  expect standings(tab) == "Trusted, Loaded, No portion left, Loaded"
  click_each(tab, "Report", ["Download as CSV"])
  expect tab.texts(css(".stats dd")) == ["1", "0", "2", "0", "1"]
  expect cells(tab, 4)[1] == "Tray 1, position 4: In doubt. Standard A failed at 6."
  expect tab.downloads()[0].text().lines()[1..] == [
    "S1,Speck,Trusted,1,1,2,Trusted,",
    "S2,Speck,Loaded,1,1,4,In doubt,Standard A failed at 6.",
    "S3,Speck,No portion left,0,1,5,In doubt,Standard A failed at 6.",
    "S4,Speck,Loaded,1,,,,",
  ]
}

test "no plan loads a waiting sample, and the map names one that she loads by hand" {
  tab = open_with_an_unread_tray()
  expect standings(tab) == "Waiting"
  tab.click("Suggest a plan")
  expect tab.count(css(".plans input, .plans .sample")) == 0
  tab.click("Cancel")
  tab.click("Load S1 Speck")
  go_to(tab, "Loading map")
  expect tab.texts(css(".repeated")) == ["Still waiting for an earlier tray's readings: S1 Speck."]
}

test "a trusted sample can be run again by hand, and a failure then calls for no rerun" {
  tab = open_with(one_tray(specks([3]), "A S1 A"))
  pass_and_go_on(tab)
  first = saved_job(tab).runs[0]
  click_each(tab, "Tray", ["Load S1 Speck", "Suggest a plan", "Use this plan: Reorder"])
  expect order(tab) == "A S1 A"
  click_each(tab, "Results", ["Passed at 1", "Failed at 3"])
  expect verdicts(tab) == ["In doubt"] and tab.count(css(".second-chance")) == 0
  expect standings(tab) == "Trusted"
  go_to(tab, "Report")
  expect cells(tab, 3) == ["1"]
    and tab.texts(css(".finding"))
      == ["Tray 1, position 2: Trusted.", "Tray 2, position 2: In doubt. Standard A failed at 3."]
  click_each(tab, "Results", ["It wasn't run", "Unlock"])
  go_to(tab, "Report")
  expect cells(tab, 3) == ["2"] and tab.texts(css(".finding")) == ["Tray 1, position 2: Trusted."]
  expect standings(tab) == "Trusted" and tab.count(css(".locked")) == 0
  expect saved_job(tab).earlier() == [first]
}

test "nine samples take two trays of eight, and then nothing is due" {
  set_time_limit(120s)
  tab = open_with(one_tray(specks(List.filled(9, 2)), "", size: 8))
  tab.click("Suggest a plan")
  expect tab.texts(css(".left-out"))
    == ["Left for a later tray: S6 Speck; S7 Speck; S8 Speck; S9 Speck."]
  tab.click("Use this plan: Fill the tray")
  expect order(tab) == "A S1 S2 S3 A S4 S5 A" and tab.is_visible("Nothing is flagged")
  pass_and_go_on(tab)
  expect tab.texts(css("h1")) == ["Altarpiece · Tray 2"]
  expect standings(tab) == "{"Trusted, ".repeat(5)}Due, Due, Due, Due"
  click_each(tab, "Tray", ["Suggest a plan", "Use this plan: Fill the tray"])
  expect order(tab) == "A S6 S7 S8 A S9 A"
  click_each(tab, "Results", ["Mark the rest as passed"])
  go_to(tab, "Report")
  expect tab.texts(css(".stats dd")) == ["9", "0", "0", "0", "0"]
  expect cells(tab, 2) == List.filled(9, "Trusted") and cells(tab, 3) == List.filled(9, "1")
  places = [(1, 2), (1, 3), (1, 4), (1, 6), (1, 7), (2, 2), (2, 3), (2, 4), (2, 6)]
  expect cells(tab, 4) == places.map(((tray, at)) => "Tray {tray}, position {at}: Trusted.")
  click_each(tab, "Results", ["Start the next tray", "Start"])
  tab.click("Suggest a plan")
  expect tab.texts(css(".fill .no-plan")) == ["Nothing is due."]
  expect tab.count(css(".fill button")) == 0
}

test "a late failure makes a sample due, and correcting it leaves the sample loaded but named" {
  tab = open_with_an_unread_tray()
  review_tray(tab, 1)
  click_each(tab, "Results", ["Passed at 1", "Failed at 3"])
  expect standings(tab) == "Due"
  click_each(tab, "Tray", ["Suggest a plan", "Use this plan: Fill the tray"])
  expect order(tab) == "A S1 A"
  review_tray(tab, 1)
  tab.click("Passed at 3")
  expect standings(tab) == "Trusted" and order(tab) == "A S1 A" and tab.count(css(".locked")) == 0
  go_to(tab, "Loading map")
  expect tab.texts(css(".summary p"))[..2]
    == ["Nothing is flagged.", "Already trusted from an earlier tray: S1 Speck."]
}

test "the shelf puts the samples that she still needs first, and loading one doesn't move it" {
  tab = open_with(one_tray(specks([1, 1, 1, 1]), "A S1 A"))
  pass_and_go_on(tab)
  expect tab.texts(css(".shelf .samples .vial")) == ["S2", "S3", "S4", "S1"]
  click_each(tab, "Tray", ["Load Standard A", "Load S3 Speck", "Load Standard A"])
  expect order(tab) == "A S3 A"
  expect tab.texts(css(".shelf .samples .vial")) == ["S2", "S3", "S4", "S1"]
  expect tab.texts(css(".shelf .standing")) == ["Due", "Loaded", "Due", "Trusted"]
}

// The tray is A, S1, A, A. 1 has passed, 4 has failed and 3 is unread.
fn open_with_a_far_failure() -> BrowserTab {
  tab = open_with(one_tray(specks([2]), "A S1 A A"))
  click_each(tab, "Results", ["Passed at 1", "Failed at 4"])
  tab
}

test "a result that an unread standard could still clear waits, and its last portion is spared" {
  tab = open_with_a_far_failure()
  expect verdicts(tab) == ["Waiting"] and standings(tab) == "Waiting"
  click_each(tab, "Loading map", ["Download as CSV"])
  expect tab.downloads()[0].text().lines()[2] == "2,S1 Speck,20,,Waiting,"
  go_to(tab, "Report")
  expect cells(tab, 4) == ["Tray 1, position 2: Waiting."]
  click_each(tab, "Results", ["Start the next tray", "Start", "Suggest a plan"])
  expect tab.texts(css(".fill .no-plan")) == ["Nothing is due."]
  expect tab.count(css(".plans .sample")) == 0
}

test "that standard's reading then settles it" {
  (mark, verdict, standing) = each(
    ("Passed at 3", "Trusted", "Trusted"),
    ("Failed at 3", "In doubt", "Due"),
    ("Lost at 3", "In doubt", "Due"),
  )

  tab = open_with_a_far_failure()
  click_each(tab, "Results", ["Start the next tray", "Start"])
  review_tray(tab, 1)
  tab.click(mark)
  expect verdicts(tab) == [verdict] and standings(tab) == standing
}

test "a strong sample's residue doesn't count against a faint one on the next tray" {
  madder = Sample { name: "Madder", signal: :strong, portions: 2 }
  glaze = Sample { name: "Glaze", signal: :faint, portions: 2 }
  tab = open_with(one_tray([madder, glaze], "A S1 A"))
  go_to(tab, "Samples")
  enter(tab, "Blanks between strong and faint", "2")
  pass_and_go_on(tab)
  click_each(tab, "Tray", ["Suggest a plan", "Use this plan: Fill the tray"])
  expect order(tab) == "o A S2 A" and tab.is_visible("Nothing is flagged")
  click_each(tab, "Results", ["Mark the rest as passed"])
  expect standings(tab) == "Trusted, Trusted"
}

test "an earlier tray keeps the names that it ran with, and the report has the present ones" {
  tab = open_with(one_tray([Sample { name: "Lake", portions: 2 }], "A S1 A"))
  go_to(tab, "Samples")
  enter(tab, "Name of standard A", "Alizarin")
  pass_and_go_on(tab)
  click_each(tab, "Samples", ["Edit S1"])
  tab.type("Name", "Madder")
  tab.click("Save sample")
  enter(tab, "Name of standard A", "Purpurin")
  review_tray(tab, 1)
  expect cells(tab, 2)[0].ends_with("Standard A (Alizarin)")
  expect cells(tab, 2)[1].ends_with("S1 Lake")
  go_to(tab, "Report")
  expect cells(tab, 1)[0].ends_with("S1 Madder")
  expect cells(tab, 2) == ["Trusted"] and cells(tab, 3) == ["1"]
}
