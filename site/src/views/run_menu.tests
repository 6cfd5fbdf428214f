import test_tabs { css, open_tab }
import ../steps { example_order, flag_titles, go_to, open_text, order, verdicts }

with test_tabs

test "a saved file opens again, after asking about the work that it replaces" {
  tab = open_tab("/")
  tab.click("Load Blank")
  tab.click("Save")
  tab.click("Unload all")
  open_text(tab, tab.downloads()[0].text())
  tab.click("Cancel")
  expect order(tab) == ""
  open_text(tab, tab.downloads()[0].text())
  tab.click("Replace")
  expect order(tab) == "{example_order} o"
}

test "a file that loads more portions than exist is refused" {
  tab = open_tab("/")
  tab.click("Save")
  open_text(tab, tab.downloads()[0].text().replace(`"portions":3`, `"portions":1`))
  expect tab.is_visible("That file isn't a job that this page can open.")
  expect tab.is_disabled("Undo")
}

test "a file with a reading on a sample is refused, and locks nothing" {
  tab = open_tab("/")
  tab.click("Save")
  open_text(tab, tab.downloads()[0].text().replace(`"readings":[]`, `"readings":[[2,"passed"]]`))
  expect tab.is_visible("That file isn't a job that this page can open.")
  expect tab.count(css(".locked")) == 0
}

test "each stage of an empty job says what's missing" {
  tab = open_tab("/")
  tab.click("New")
  tab.click("An empty job")
  expect tab.is_visible("There are no samples yet. Add one to begin.")
  go_to(tab, "Tray")
  expect tab.is_visible("Add your paint samples under Samples, and they'll be here.")
  for stage in ["Loading map", "Results"] {
    go_to(tab, stage)
    expect tab.is_visible("Nothing is loaded yet.")
  }
}

// A, a faint S1 and A, as the page saved them before it had "This tray has been run".
fn older_file(readings: Str) -> Text {
  slots = `{"standard":"a"},{"sample":1},{"standard":"a"}` + `,"empty"`.repeat(9)
  samples = `[[1,{"name":"Glaze","color":"#b07a3c","signal":"faint","standard":"a","portions":1}]]`
  method = `{"minutes_per_vial":20,"reach":3,"blanks_needed":1}`
  tray = "\{\"slots\":[{slots}],\"samples\":{samples},\"method\":{method}}"
  "\{\"title\":\"Older\",\"standard_names\":[],\"tray\":{tray},\"readings\":{readings}}"
}

test "an older file with readings opens locked, and its faint sample with no blank is in doubt" {
  tab = open_tab("/")
  open_text(tab, older_file(`[[0,"passed"],[2,"passed"]]`))
  expect order(tab) == "A S1 A" and tab.count(css(".locked")) == 1
  go_to(tab, "Results")
  expect verdicts(tab) == ["In doubt"]
  expect tab.texts(css(".reasons"))
    == ["It's faint, and no blank runs before it to show that there's no residue."]
}

test "an older file with no readings opens unlocked, and is flagged for its missing blank" {
  tab = open_tab("/")
  open_text(tab, older_file("[]"))
  expect flag_titles(tab) == ["Needs a blank before 2"] and tab.count(css(".locked")) == 0
}

test "a job that an older page called “Untitled run” keeps that title" {
  tab = open_tab("/")
  open_text(tab, older_file("[]").replace("Older", "Untitled run"))
  expect tab.texts(css("h1")) == ["Untitled run · Tray 1"]
}
