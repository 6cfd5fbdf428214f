import test_tabs { BrowserTab, css, open_tab }
import ../rules/vials { Sample }
import ../steps {
  cells, click_each, enter, example_order, go_to, one_tray, open_with, order, specks, verdicts,
}

with test_tabs

test "a failed standard puts just its own samples in doubt" {
  tab = open_tab("/")
  tab.click("Suggest a plan")
  tab.click("Use this plan: Keep my order")
  click_each(tab, "Results", ["This tray has been run"])
  expect tab.texts(css(".hub > *"))[1..] == ["1 in doubt", "0 trusted, 7 waiting"]
  tab.click("Failed at 14")
  tab.click("Mark the rest as passed")
  expect tab.texts(css(".hub > *"))[1..] == ["4 in doubt", "4 trusted, 0 waiting"]
  expect tab.texts(css(".marked.failed")) == ["B"]
  expect tab.texts(css(".marked.doubtful")) == ["S5", "S4", "S4", "S7"]
  expect tab.texts(css(".marked.good .sample")) == ["S1", "S2", "S3", "S6"]
  expect verdicts(tab).join(", ")
    == "Trusted, Trusted, Trusted, In doubt, In doubt, In doubt, Trusted, In doubt"
  expect tab.texts(css(".reasons"))[2..]
    == ["Standard B failed at 14.", "It keeps for 3 h, but is reached after 5 h 20 min."]
}

test "a dirty blank is named, and a second press takes the reading back" {
  tab = open_tab("/")
  tab.click("Put a blank in 4")
  go_to(tab, "Results")
  tab.click("Residue at 4")
  expect tab.texts(css(".reasons"))[0] == "The blank at 4 showed residue."
  tab.click("Residue at 4")
  expect verdicts(tab)[1] == "Waiting" and tab.is_disabled("Clear the readings")
}

test "the tray can't be changed under its readings" {
  tab = open_tab("/")
  go_to(tab, "Results")
  tab.double_click("Passed at 2")
  go_to(tab, "Tray")
  tab.click("Load Blank")
  tab.click("Put a blank in 4")
  expect order(tab) == example_order and tab.count(css(".locked")) == 1
  go_to(tab, "Results")
  tab.click("It wasn't run")
  tab.click("Unlock")
  go_to(tab, "Tray")
  tab.click("Load Blank")
  expect order(tab) == "{example_order} o" and tab.count(css(".locked")) == 0
}

test "nor can the samples or the method, which would change the verdicts" {
  tab = open_tab("/")
  go_to(tab, "Results")
  tab.click("Mark the rest as passed")
  judged = verdicts(tab)
  go_to(tab, "Samples")
  enter(tab, "Minutes for each vial", "1")
  tab.click("Edit S2")
  tab.type("Expected signal", "Ordinary")
  tab.click("Save sample")
  tab.click("Cancel")
  tab.click("Remove S1")
  tab.click("Remove")
  expect tab.value("Minutes for each vial") == "20" and cells(tab, 2)[..2] == ["Strong", "Faint"]
  go_to(tab, "Results")
  expect verdicts(tab) == judged
}

test "a standard can still be renamed" {
  tab = open_tab("/")
  go_to(tab, "Results")
  tab.click("Failed at 2")
  go_to(tab, "Samples")
  enter(tab, "Name of standard A", "Purpurin")
  go_to(tab, "Results")
  expect cells(tab, 2)[1].ends_with("Standard A (Purpurin)")
  expect tab.attribute("Failed at 2", "aria-pressed") == "true"
}

test "a faint result waits for the unread blank and standard that could still clear it" {
  samples = [Sample { name: "Glaze", signal: :faint }, Sample { name: "Lake" }]
  tab = open_with(one_tray(samples, "o o A S1 A S2 A"))
  click_each(tab, "Results", ["Residue at 1", "Passed at 3", "Failed at 7"])
  expect verdicts(tab) == ["Waiting", "In doubt"]
  tab.click("Passed at 5")
  expect verdicts(tab) == ["Waiting", "In doubt"]
  tab.click("Clean at 2")
  expect verdicts(tab) == ["Trusted", "In doubt"]
}

fn rows_of_the_map(tab: BrowserTab) -> List<Text> {
  click_each(tab, "Loading map", ["Download as CSV"])
  files = tab.downloads()
  files[files.size - 1].text().lines()[1..].map(row => "{row}")
}

fn expect_no_verdict(tab: BrowserTab) {
  go_to(tab, "Results")
  expect verdicts(tab) == ["Not run yet", "Not run yet"]
  expect tab.texts(css(".hub > *")) == ["Results", "Not run yet"]
  expect tab.count(css(".reasons, .marked.doubtful")) == 0
  expect rows_of_the_map(tab) == [
    "1,Standard A,0,,,",
    "2,S1 Speck,20,,,",
    "3,Standard A,40,,,",
    "4,S2 Speck,60,Needs a standard after 4,,",
  ]
}

test "a tray has verdicts from its first reading, and none before it's run or if it wasn't" {
  tab = open_with(one_tray(specks([2, 2]), "A S1 A S2"))
  expect_no_verdict(tab)
  click_each(tab, "Results", ["Passed at 1"])
  expect verdicts(tab) == ["Waiting", "In doubt"]
  expect tab.texts(css(".hub > *")) == ["Results", "1 in doubt", "0 trusted, 1 waiting"]
  expect tab.texts(css(".marked.doubtful")) == ["S2"]
  expect rows_of_the_map(tab) == [
    "1,Standard A,0,,Passed,",
    "2,S1 Speck,20,,Waiting,",
    "3,Standard A,40,,,",
    "4,S2 Speck,60,Needs a standard after 4,In doubt,Standard A never runs after it.",
  ]
  click_each(tab, "Results", ["It wasn't run", "Unlock"])
  expect_no_verdict(tab)
}

test "nor does its printout have any" {
  tab = open_tab("/")
  go_to(tab, "Results")
  tab.set_printing(true)
  expect verdicts(tab) == List.filled(8, "Not run yet")
  expect tab.texts(css(".hub > *")) == ["Results", "Not run yet"]
}
