// What the page saved before it had jobs, which still has to open.
import test_tabs { css, open_tab }
import ./steps { click_each, flag_titles, go_to, open_text, order, saved_job, standings, verdicts }

with test_tabs

const lake = `{"name":"Lake","color":"#b07a3c","signal":"ordinary","standard":"a","portions":2}`
const glaze = `{"name":"Glaze","color":"#b07a3c","signal":"faint","standard":"a","portions":1}`

// One run of A, this sample and A. The oldest files don't say whether they have been run.
fn older_file(sample: Str, readings: Str, is_marked_as_run: Bool = false) -> Text {
  slots = `{"standard":"a"},{"sample":1},{"standard":"a"}` + `,"empty"`.repeat(9)
  method = `{"minutes_per_vial":20,"reach":3,"blanks_needed":1}`
  tray = "\{\"slots\":[{slots}],\"samples\":[[1,{sample}]],\"method\":{method}}"
  mark = if is_marked_as_run { `,"is_marked_as_run":true` } else { "" }
  "\{\"title\":\"Altarpiece\",\"standard_names\":[],\"tray\":{tray},\"readings\":{readings}{mark}}"
}

test "an older file or saved run is tray 1, its rerun is tray 2, and one Undo takes that back" {
  text = older_file(lake, `[[0,"passed"],[2,"failed"]]`, is_marked_as_run: true)
  tab = open_tab("/")
  if each(true, false) { open_text(tab, text) } else { tab.store(:unsent, "run", text) }
  expect tab.texts(css("h1")) == ["Altarpiece · Tray 1"]
  expect standings(tab) == "Due"
  opened = saved_job(tab)
  click_each(tab, "Results", ["Plan the rerun"])
  expect tab.has_text(css("dialog"), "Tray 1 stays in the job")
  tab.click("Start")
  expect tab.texts(css("h1")) == ["Altarpiece · Tray 2"] and order(tab) == "A S1 A"
  click_each(tab, "Loading map", ["Download as CSV"])
  expect tab.texts(css(".hub > *"))[..2] == ["Tray 2", "Loading map"]
  expect tab.downloads()[0].name == "Altarpiece, tray 2.csv"
  tab.click("Undo")
  expect saved_job(tab) == opened and tab.texts(css("h1")) == ["Altarpiece · Tray 1"]
}

test "an older file with readings opens locked, and its faint sample with no blank is in doubt" {
  tab = open_tab("/")
  open_text(tab, older_file(glaze, `[[0,"passed"],[2,"passed"]]`))
  expect order(tab) == "A S1 A" and tab.count(css(".locked")) == 1
  go_to(tab, "Results")
  expect verdicts(tab) == ["In doubt"]
  expect tab.texts(css(".reasons"))
    == ["It's faint, and no blank runs before it to show that there's no residue."]
}

test "an older file with no readings opens unlocked, and is flagged for its missing blank" {
  tab = open_tab("/")
  open_text(tab, older_file(glaze, "[]"))
  expect flag_titles(tab) == ["Needs a blank before 2"] and tab.count(css(".locked")) == 0
}

test "a job that an older page called “Untitled run” keeps that title" {
  tab = open_tab("/")
  open_text(tab, older_file(glaze, "[]").replace("Altarpiece", "Untitled run"))
  expect tab.texts(css("h1")) == ["Untitled run · Tray 1"]
}
