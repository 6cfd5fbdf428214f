import test_tabs { BrowserTab, css, open_tab }
import ../rules/vials { Sample }
import ../steps { cells, enter, example_order, go_to, one_tray, open_with, order, verdicts }

with test_tabs

// S1's only portion is on the tray, between two standards that have passed. S2 is on the shelf.
fn open_measured() -> BrowserTab {
  samples = [Sample { name: "Lake" }, Sample { name: "Ochre" }]
  tab = open_with(one_tray(samples, "A S1 A"))
  go_to(tab, "Results")
  tab.click("Passed at 1")
  tab.click("Passed at 3")
  tab
}

test "clearing the readings doesn't bring measured paint back" {
  tab = open_measured()
  tab.click("Clear the readings")
  tab.reload()
  tab.click("Unload all")
  expect order(tab) == "A S1 A" and tab.count(css(".locked")) == 1
}

test "the next tray has only the portions that weren't loaded, and Undo brings back the last" {
  tab = open_measured()
  tab.click("Clear the readings")
  tab.reload()
  go_to(tab, "Results")
  tab.click("Start the next tray")
  expect tab.has_text(css("dialog"), "Tray 1 stays in the job")
  tab.click("Start")
  expect order(tab) == "" and tab.count(css(".well")) == 12 and tab.count(css(".locked")) == 0
  expect tab.texts(css("h1")) == ["Altarpiece · Tray 2"]
  go_to(tab, "Samples")
  expect cells(tab, 4) == ["0 of 0", "0 of 1"]
  go_to(tab, "Tray")
  tab.click("Suggest a plan")
  tab.click("Use this plan: Reorder")
  expect order(tab) == "A S2 A"
  tab.click("Undo")
  tab.click("Undo")
  expect order(tab) == "A S1 A"
  expect tab.texts(css(".locked")) == [
    "This tray has been run, so it's locked. Under Results, choose “Start the next tray”, or “It wasn't run” if that's a mistake.",
  ]
}

test "saying that it wasn't run asks first, and then clears the readings and unlocks the tray" {
  tab = open_measured()
  measured = tab.stored(:unsent, "run")
  tab.click("It wasn't run")
  expect tab.has_text(css("dialog"), "The loaded portions will count as unmeasured.")
  tab.click("Cancel")
  expect tab.stored(:unsent, "run") == measured and verdicts(tab) == ["Trusted"]
  tab.click("It wasn't run")
  tab.click("Unlock")
  expect verdicts(tab) == ["Not run yet"] and tab.is_disabled("Clear the readings")
  expect not tab.is_visible("Start the next tray") and not tab.is_visible("It wasn't run")
  go_to(tab, "Samples")
  expect cells(tab, 4) == ["1 of 1", "0 of 1"]
  go_to(tab, "Tray")
  expect order(tab) == "A S1 A" and tab.count(css(".locked")) == 0
  tab.click("Undo")
  expect tab.stored(:unsent, "run") == measured
}

test "a tray can be marked as run only while a vial is loaded" {
  tab = open_tab("/")
  tab.click("Unload all")
  go_to(tab, "Results")
  expect tab.is_disabled("This tray has been run")
  tab.click("Undo")
  expect tab.is_enabled("This tray has been run")
}

test "the tray can't be changed under its readings" {
  tab = open_tab("/")
  go_to(tab, "Results")
  tab.double_click("Passed at 2")
  go_to(tab, "Tray")
  tab.click("Load Blank")
  tab.click("Put a blank in 4")
  expect order(tab) == example_order and tab.count(css(".locked")) == 1
  go_to(tab, "Results")
  tab.click("It wasn't run")
  tab.click("Unlock")
  go_to(tab, "Tray")
  tab.click("Load Blank")
  expect order(tab) == "{example_order} o" and tab.count(css(".locked")) == 0
}

test "a run tray's samples and method can't be changed, since that would change its verdicts" {
  tab = open_tab("/")
  go_to(tab, "Results")
  tab.click("Mark the rest as passed")
  judged = verdicts(tab)
  go_to(tab, "Samples")
  enter(tab, "Minutes for each vial", "1")
  tab.click("Edit S2")
  tab.type("Expected signal", "Ordinary")
  tab.click("Save sample")
  tab.click("Cancel")
  tab.click("Remove S1")
  tab.click("Remove")
  expect tab.value("Minutes for each vial") == "20" and cells(tab, 2)[..2] == ["Strong", "Faint"]
  go_to(tab, "Results")
  expect verdicts(tab) == judged
}

test "a standard can be renamed once its tray has been run" {
  tab = open_tab("/")
  go_to(tab, "Results")
  tab.click("Failed at 2")
  go_to(tab, "Samples")
  enter(tab, "Name of standard A", "Purpurin")
  go_to(tab, "Results")
  expect cells(tab, 2)[1].ends_with("Standard A (Purpurin)")
  expect tab.attribute("Failed at 2", "aria-pressed") == "true"
}
