// Where each sample stands across a job's trays, and so which ones a plan may load.
import test_tabs { BrowserTab, css }
import ./steps {
  cells, click_each, go_to, one_tray, open_with, open_with_an_unread_tray, order, pass_and_go_on,
  review_tray, saved_job, specks, standings, verdicts,
}

with test_tabs

// S4 is on the shelf, and the last standard has failed. Tray 2 is empty.
fn open_half_failed() -> BrowserTab {
  tab = open_with(one_tray(specks([2, 2, 1, 1]), "A S1 A S2 S3 A"))
  click_each(tab, "Results", ["Failed at 6"])
  pass_and_go_on(tab)
  tab
}

test "the next tray shows where each sample stands, and a plan takes only those that are due" {
  tab = open_half_failed()
  expect standings(tab) == "Trusted, Due, No portion left, Due"
  click_each(tab, "Tray", ["Suggest a plan", "Use this plan: Reorder"])
  expect order(tab) == "A S2 S4 A"
  expect standings(tab) == "Trusted, Loaded, No portion left, Loaded"
  click_each(tab, "Report", ["Download as CSV"])
  expect tab.texts(css(".stats dd")) == ["1", "0", "2", "0", "1"]
  expect cells(tab, 4)[1] == "Tray 1, position 4: In doubt. Standard A failed at 6."
  expect tab.downloads()[0].text().lines()[1..] == [
    "S1,Speck,Trusted,1,1,2,Trusted,",
    "S2,Speck,Loaded,1,1,4,In doubt,Standard A failed at 6.",
    "S3,Speck,No portion left,0,1,5,In doubt,Standard A failed at 6.",
    "S4,Speck,Loaded,1,,,,",
  ]
}

test "no plan loads a waiting sample, and the map names one that she loads by hand" {
  tab = open_with_an_unread_tray()
  expect standings(tab) == "Waiting"
  tab.click("Suggest a plan")
  expect tab.count(css(".plans input, .plans .sample")) == 0
  tab.click("Cancel")
  tab.click("Load S1 Speck")
  go_to(tab, "Loading map")
  expect tab.texts(css(".repeated")) == ["Still waiting for an earlier tray's readings: S1 Speck."]
}

test "a trusted sample can be run again by hand, and a failure then calls for no rerun" {
  tab = open_with(one_tray(specks([3]), "A S1 A"))
  pass_and_go_on(tab)
  first = saved_job(tab).runs[0]
  click_each(tab, "Tray", ["Load S1 Speck", "Suggest a plan", "Use this plan: Reorder"])
  expect order(tab) == "A S1 A"
  click_each(tab, "Results", ["Passed at 1", "Failed at 3"])
  expect verdicts(tab) == ["In doubt"] and tab.count(css(".second-chance")) == 0
  expect standings(tab) == "Trusted"
  go_to(tab, "Report")
  expect cells(tab, 3) == ["1"]
    and tab.texts(css(".finding"))
      == ["Tray 1, position 2: Trusted.", "Tray 2, position 2: In doubt. Standard A failed at 3."]
  click_each(tab, "Results", ["It wasn't run", "Unlock"])
  go_to(tab, "Report")
  expect cells(tab, 3) == ["2"] and tab.texts(css(".finding")) == ["Tray 1, position 2: Trusted."]
  expect standings(tab) == "Trusted" and tab.count(css(".locked")) == 0
  expect saved_job(tab).earlier() == [first]
}

test "nine samples take two trays of eight, and then nothing is due" {
  set_time_limit(120s)
  tab = open_with(one_tray(specks(List.filled(9, 2)), "", size: 8))
  tab.click("Suggest a plan")
  expect tab.texts(css(".left-out"))
    == ["Left for a later tray: S6 Speck; S7 Speck; S8 Speck; S9 Speck."]
  tab.click("Use this plan: Fill the tray")
  expect order(tab) == "A S1 S2 S3 A S4 S5 A" and tab.is_visible("Nothing is flagged")
  pass_and_go_on(tab)
  expect tab.texts(css("h1")) == ["Altarpiece · Tray 2"]
  expect standings(tab) == "{"Trusted, ".repeat(5)}Due, Due, Due, Due"
  click_each(tab, "Tray", ["Suggest a plan", "Use this plan: Fill the tray"])
  expect order(tab) == "A S6 S7 S8 A S9 A"
  click_each(tab, "Results", ["Mark the rest as passed"])
  go_to(tab, "Report")
  expect tab.texts(css(".stats dd")) == ["9", "0", "0", "0", "0"]
  expect cells(tab, 2) == List.filled(9, "Trusted") and cells(tab, 3) == List.filled(9, "1")
  places = [(1, 2), (1, 3), (1, 4), (1, 6), (1, 7), (2, 2), (2, 3), (2, 4), (2, 6)]
  expect cells(tab, 4) == places.map(((tray, at)) => "Tray {tray}, position {at}: Trusted.")
  click_each(tab, "Results", ["Start the next tray", "Start"])
  tab.click("Suggest a plan")
  expect tab.texts(css(".fill .no-plan")) == ["Nothing is due."]
  expect tab.count(css(".fill button")) == 0
}

test "a late failure makes a sample due, and correcting it leaves the sample loaded but named" {
  tab = open_with_an_unread_tray()
  review_tray(tab, 1)
  click_each(tab, "Results", ["Passed at 1", "Failed at 3"])
  expect standings(tab) == "Due"
  click_each(tab, "Tray", ["Suggest a plan", "Use this plan: Fill the tray"])
  expect order(tab) == "A S1 A"
  review_tray(tab, 1)
  tab.click("Passed at 3")
  expect standings(tab) == "Trusted" and order(tab) == "A S1 A" and tab.count(css(".locked")) == 0
  go_to(tab, "Loading map")
  expect tab.texts(css(".summary p"))[..2]
    == ["Nothing is flagged.", "Already trusted from an earlier tray: S1 Speck."]
}

test "the shelf puts the samples that she still needs first, and loading one doesn't move it" {
  tab = open_with(one_tray(specks([1, 1, 1, 1]), "A S1 A"))
  pass_and_go_on(tab)
  expect tab.texts(css(".shelf .samples .vial")) == ["S2", "S3", "S4", "S1"]
  click_each(tab, "Tray", ["Load Standard A", "Load S3 Speck", "Load Standard A"])
  expect order(tab) == "A S3 A"
  expect tab.texts(css(".shelf .samples .vial")) == ["S2", "S3", "S4", "S1"]
  expect tab.texts(css(".shelf .standing")) == ["Due", "Loaded", "Due", "Trusted"]
}
