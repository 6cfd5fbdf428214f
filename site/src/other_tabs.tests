// One job, open in several of the browser's tabs.
import json
import test_tabs { BrowserTab, css, open_tab, role, wait }
import ./example { example_run }
import ./rules/job { Job }
import ./rules/sketches { job_of }
import ./steps {
  cells, click_each, example_order, go_to, marks, one_tray, open_text, open_with,
  open_with_an_unread_tray, order, pass_and_go_on, review_tray, saved_job, specks, store_job,
  verdicts,
}

with test_tabs

const refusal = "Another tab has changed this job,"

// Its S1 has the same details as the S1 of "Altarpiece". It lacks a standard, so that every plan
// has something to offer.
fn other_job() -> Job {
  var job = one_tray(specks([2, 2, 2]), "A S1")
  job.set_title("Other")
  job
}

// She's told, and this job is still what's saved and what's shown.
fn expect_refused(tab: BrowserTab, job: Job) {
  expect tab.screen().contains(refusal) and tab.stored(:unsent, "run") == json.encode(job)
  expect tab.texts(css("h1")) == ["{job.current().title} · Tray {job.runs.size}"]
}

// Tabs that hear of each other's changes.

test "two tabs share the last portion, and neither can undo the other's work" {
  (first, second) = (open_tab("/"), open_tab("/"))
  first.click("Load Blank")
  second.click("Load S8 Brazilwood, cheek")
  wait(1s)
  expect order(first) == "{example_order} o S8" and order(second) == order(first)
  expect first.is_disabled("Load S8 Brazilwood, cheek") and first.is_disabled("Undo")
}

test "marking a tray as run locks it in every tab, outlasts a reload, and is one step to undo" {
  (first, second) = (open_tab("/"), open_tab("/"))
  go_to(first, "Results")
  first.click("This tray has been run")
  expect not first.is_visible("This tray has been run") and first.is_disabled("Clear the readings")
  wait(1s)
  expect second.count(css(".locked")) == 1
  second.reload()
  expect second.count(css(".locked")) == 1
  first.click("Undo")
  wait(1s)
  expect second.count(css(".locked")) == 0 and first.is_enabled("This tray has been run")
}

test "another tab that passes the rest leaves a lost mark alone" {
  (first, second) = (open_with(one_tray(specks([1]), "A S1 A A")), open_tab("/"))
  go_to(second, "Results")
  click_each(first, "Results", ["Lost at 3"])
  wait(1s)
  second.click("Mark the rest as passed")
  wait(1s)
  expect marks(first) == ["Passed", "Lost", "Passed"] and marks(second) == marks(first)
}

test "one tab can read an earlier tray while another loads the current one" {
  (first, second) = (open_with_an_unread_tray(), open_tab("/"))
  review_tray(first, 1)
  for label in ["Passed at 1", "Passed at 3"] {
    first.click(label)
    wait(1s)
    second.click("Load Blank")
    wait(1s)
  }

  expect verdicts(first) == ["Trusted"] and order(second) == "o o"
  expect saved_job(second).runs[0].unread() == [] and saved_job(first).current().tray.end() == 2
}

test "a plan that's being previewed drops a sample that another tab has just found trusted" {
  (first, second) = (open_with_an_unread_tray(), open_tab("/"))
  review_tray(first, 1)
  click_each(first, "Results", ["Passed at 1", "Failed at 3"])
  wait(1s)
  second.click("Suggest a plan")
  expect second.count(css(".plans .sample")) == 3
  first.click("Passed at 3")
  wait(1s)
  expect second.count(css(".plans .sample")) == 0 and second.is_visible("Nothing is due.")
}

// A tab that slept, and so didn't hear what another one saved.

test "a tab that slept through the readings doesn't erase them" {
  var measured = example_run()
  measured.record(1, :failed)
  tab = open_tab("/")
  tab.hide()
  store_job(tab, Job(measured), is_heard: false)
  tab.show()
  tab.click("Put a blank in 4")
  tab.reload()
  expect order(tab) == example_order
  go_to(tab, "Results")
  expect tab.attribute("Failed at 2", "aria-pressed") == "true"
}

test "a tab that slept through an earlier tray's readings doesn't load a sample that they trust" {
  tab = open_with_an_unread_tray()
  var job = saved_job(tab)
  job.record(0, 0, :passed)
  job.record(0, 2, :failed)
  store_job(tab, job)
  tab.click("Suggest a plan")
  job.record(0, 2, :passed)
  store_job(tab, job, is_heard: false)
  tab.click("Use this plan: Fill the tray")
  expect saved_job(tab) == job and tab.screen().contains(refusal)
}

test "no change that's made at a press is saved over a job that this tab hasn't shown" {
  set_time_limit(5m)
  (stage, clicks, last) = each(
    ("Tray", "Put a blank in 4", "Unload all"),
    ("Tray", "Unload all", "Undo"),
    ("Tray", "Unload all;Undo", "Redo"),
    ("Tray", "New", "An empty job"),
    ("Results", "Passed at 2", "Failed at 7"),
    ("Results", "Passed at 2", "Clear the readings"),
    ("Results", "Passed at 2;Undo", "This tray has been run"),
  )

  tab = open_tab("/")
  click_each(tab, stage, clicks.split(';').list())
  store_job(tab, other_job(), is_heard: false)
  tab.click(last)
  expect_refused(tab, other_job())
}

// A dialog that's open while another tab changes the job.

// What another tab does. Only opening another job touches anything that a dialog shows.
type Interference =
  | opens_another_job
  | opens_another_job_unheard
  | renames_the_job
  | renames_the_job_unheard
  | reads_an_earlier_tray
  | changes_it_and_back

// Returns the job as that leaves it.
fn interfere(tab: BrowserTab, interference: Interference) -> Job {
  before = saved_job(tab)
  var changed = copy before
  match interference {
    :opens_another_job | :opens_another_job_unheard => changed = other_job()
    :reads_an_earlier_tray => changed.record(0, 0, :lost)
    else => changed.set_title("Other")
  }

  is_heard = interference is not :opens_another_job_unheard | :renames_the_job_unheard
  store_job(tab, changed, is_heard: is_heard)
  if interference != :changes_it_and_back { return changed }
  store_job(tab, before)
  before
}

test "no dialog changes a job that another tab has changed in any way, however often she presses" {
  set_time_limit(5m)

  // The other job has a different S2, and no S6.
  (stage, clicks, answer) = each(
    ("Samples", "Add a sample", "Save sample"),
    ("Samples", "Edit S2", "Save sample"),
    ("Samples", "Edit S6", "Save sample"),
    ("Samples", "Remove S2", "Remove"),
    ("Tray", "Suggest a plan", "Use this plan: Reorder"),
    ("Tray", "Suggest a plan", "Use this plan: Fill the tray"),
    ("Tray", "New;An empty job", "Replace"),
    ("Results", "Mark the rest as passed;Plan the rerun", "Start"),
    ("Results", "Passed at 1;Start the next tray", "Start"),
    ("Results", "Passed at 1;It wasn't run", "Unlock"),
  )

  tab = open_tab("/")
  for interference in Interference.all {
    store_job(tab, job_of(["AsA|+ +", "Am"]))
    tab.reload()
    click_each(tab, stage, clicks.split(';').list())
    if answer == "Save sample" { tab.type("Name", "Mine") }
    left = interfere(tab, interference)
    tab.click(answer)
    expect_refused(tab, left)
    if tab.is_visible(role(:button, answer)) { tab.click(answer) }
    expect_refused(tab, left)
  }
}

fn open_other_in_a_second_tab() {
  second = open_tab("/")
  open_text(second, json.encode(other_job()))
  second.click("Replace")
  wait(1s)
}

test "a sample's form isn't saved into a job that another tab opened, until it's opened again" {
  (opener, saved_as) = each(("Add a sample", 4), ("Edit S1", 1))
  tab = open_with(one_tray(specks([2]), ""))
  click_each(tab, "Samples", [opener])
  tab.type("Name", "Mine")
  open_other_in_a_second_tab()
  tab.click("Save sample")
  expect saved_job(tab) == other_job() and tab.has_text(css("dialog"), refusal)
  for label in ["Cancel", opener] { tab.click(label) }
  tab.type("Name", "Mine")
  tab.click("Save sample")
  expect saved_job(tab).current().tray.samples.get(saved_as)?.name == "Mine"
}

test "a plan isn't used on a job that another tab opened, until it's suggested again" {
  tab = open_with(one_tray(specks([2]), ""))
  tab.click("Suggest a plan")
  open_other_in_a_second_tab()
  tab.click("Use this plan: {each("Keep my order", "Reorder", "Fill the tray")}")
  expect saved_job(tab) == other_job() and tab.screen().contains(refusal)
  click_each(tab, "Tray", ["Suggest a plan", "Use this plan: Fill the tray"])
  expect order(tab) == "A S1 S2 S3 A"
}

test "a tab that only looks at the job spoils no dialog" {
  tab = open_with(one_tray(specks([2]), ""))
  tab.click("Suggest a plan")
  second = open_tab("/")
  go_to(second, "Results")
  second.reload()
  wait(1s)
  tab.click("Use this plan: Fill the tray")
  expect order(tab) == "A S1 A"
}

test "a form that was left open doesn't bring back a portion that a run has used" {
  (first, second) = (open_tab("/"), open_tab("/"))
  go_to(first, "Samples")
  first.click("Edit S2")
  go_to(second, "Results")
  for label in ["Mark the rest as passed", "Plan the rerun", "Start"] { second.click(label) }
  wait(1s)
  first.click("Save sample")
  wait(1s)
  expect second.is_disabled("Load S2 Cochineal, lips")
}

test "a form keeps what she typed when another tab removes its sample" {
  (first, second) = (open_tab("/"), open_tab("/"))
  go_to(first, "Samples")
  first.click("Edit S8")
  first.type("Name", "Sappanwood, cheek")
  go_to(second, "Samples")
  for label in ["Remove S8", "Remove"] { second.click(label) }
  wait(1s)
  expect first.is_visible("Save sample") and first.value("Name") == "Sappanwood, cheek"
}

test "a sample isn't removed if another tab has run it while she was being asked" {
  first = open_with(one_tray(specks([1]), "A S1 A"))
  second = open_tab("/")
  click_each(first, "Samples", ["Remove S1"])
  pass_and_go_on(second)
  wait(1s)
  first.click("Remove")
  expect cells(first, 4) == ["0 of 0"] and first.texts(css("h1")) == ["Altarpiece · Tray 2"]
}

test "a rerun isn't started from readings that another tab has changed meanwhile" {
  (first, second) = (open_tab("/"), open_tab("/"))
  click_each(first, "Results", ["Failed at 17", "Mark the rest as passed", "Plan the rerun"])
  go_to(second, "Results")
  second.click("Failed at 2")
  wait(1s)
  first.click("Start")
  go_to(first, "Tray")
  expect order(first) == example_order and first.count(css(".locked")) == 1
}
