// A dialog that's open while another tab changes the job.
import json
import test_tabs { BrowserTab, css, open_tab, role, wait }
import ./rules/job { Job }
import ./rules/sketches { job_of }
import ./steps {
  click_each, go_to, one_tray, open_text, open_with, order, saved_job, specks, store_job,
}

with test_tabs

const refusal = "Another tab has changed this job,"

// Its S1 has the same details as the S1 of "Altarpiece".
fn other_job() -> Job {
  var job = one_tray(specks([2, 2, 2]), "A S1 A")
  job.set_title("Other")
  job
}

fn open_other_in_a_second_tab() {
  second = open_tab("/")
  open_text(second, json.encode(other_job()))
  second.click("Replace")
  wait(1s)
}

test "a sample's form isn't saved into a job that another tab opened, until it's opened again" {
  (opener, saved_as) = each(("Add a sample", 4), ("Edit S1", 1))
  tab = open_with(one_tray(specks([2]), ""))
  click_each(tab, "Samples", [opener])
  tab.type("Name", "Mine")
  open_other_in_a_second_tab()
  tab.click("Save sample")
  expect saved_job(tab) == other_job() and tab.has_text(css("dialog"), refusal)
  for label in ["Cancel", opener] { tab.click(label) }
  tab.type("Name", "Mine")
  tab.click("Save sample")
  expect saved_job(tab).current().tray.samples.get(saved_as)?.name == "Mine"
}

test "nor is a plan used on it" {
  tab = open_with(one_tray(specks([2]), ""))
  tab.click("Suggest a plan")
  open_other_in_a_second_tab()
  tab.click("Use this plan: {each("Keep my order", "Reorder", "Fill the tray")}")
  expect saved_job(tab) == other_job() and tab.screen().contains(refusal)
  click_each(tab, "Tray", ["Suggest a plan", "Use this plan: Fill the tray"])
  expect order(tab) == "A S1 S2 S3 A"
}

// What another tab does. None of it touches anything that a dialog shows.
type Meanwhile = renames_the_job | reads_an_earlier_tray | changes_it_and_back | saves_unheard

// Returns the job as that leaves it.
fn interfere(tab: BrowserTab, meanwhile: Meanwhile) -> Job {
  before = saved_job(tab)
  var changed = copy before
  if meanwhile == :reads_an_earlier_tray {
    changed.record(0, 0, :lost)
  } else {
    changed.set_title("Other")
  }

  store_job(tab, changed, is_heard: meanwhile != :saves_unheard)
  if meanwhile != :changes_it_and_back { return changed }
  store_job(tab, before)
  before
}

test "no dialog changes a job that another tab has changed in any way, however often she presses" {
  set_time_limit(5m)
  (stage, clicks, answer) = each(
    ("Samples", "Add a sample", "Save sample"),
    ("Samples", "Edit S2", "Save sample"),
    ("Samples", "Remove S2", "Remove"),
    ("Tray", "Suggest a plan", "Use this plan: Fill the tray"),
    ("Tray", "New;An empty job", "Replace"),
    ("Results", "Mark the rest as passed;Plan the rerun", "Start"),
    ("Results", "Passed at 1;Start the next tray", "Start"),
    ("Results", "Passed at 1;It wasn't run", "Unlock"),
  )

  tab = open_tab("/")
  for meanwhile in Meanwhile.all {
    store_job(tab, job_of(["AsA|+ +", "Am"]))
    tab.reload()
    click_each(tab, stage, clicks.split(';').list())
    if answer == "Save sample" { tab.type("Name", "Mine") }
    left = interfere(tab, meanwhile)
    tab.click(answer)
    if tab.is_visible(role(:button, answer)) { tab.click(answer) }
    expect saved_job(tab) == left and tab.screen().contains(refusal)
  }
}

test "a tab that only looks at the job spoils no dialog" {
  tab = open_with(one_tray(specks([2]), ""))
  tab.click("Suggest a plan")
  second = open_tab("/")
  go_to(second, "Results")
  second.reload()
  wait(1s)
  tab.click("Use this plan: Fill the tray")
  expect order(tab) == "A S1 A"
}
