// A dialog that's open while another tab changes the job.
import json
import test_tabs { BrowserTab, css, open_tab, wait }
import ./rules/job { Job }
import ./steps {
  click_each, go_to, open_text, open_with, order, run_of, saved_job, slots_of, specks,
}

with test_tabs

const refusal = "Another tab has changed this job,"

// Its S1 has the same details as the S1 of "Altarpiece".
fn other_job() -> Job {
  var job = Job(run_of(specks([2, 2, 2]), slots_of("A S1 A")))
  job.set_title("Other")
  job
}

fn open_other_in_a_second_tab() {
  second = open_tab("/")
  open_text(second, json.encode(other_job()))
  second.click("Replace")
  wait(1s)
}

test "a sample's form isn't saved into a job that another tab opened, until it's opened again" {
  (opener, saved_as) = each(("Add a sample", 4), ("Edit S1", 1))
  tab = open_with(run_of(specks([2]), []))
  click_each(tab, "Samples", [opener])
  tab.type("Name", "Mine")
  open_other_in_a_second_tab()
  tab.click("Save sample")
  expect saved_job(tab) == other_job() and tab.has_text(css("dialog"), refusal)
  for label in ["Cancel", opener] { tab.click(label) }
  tab.type("Name", "Mine")
  tab.click("Save sample")
  expect saved_job(tab).current().tray.samples.get(saved_as)?.name == "Mine"
}

test "nor is a plan used on it" {
  tab = open_with(run_of(specks([2]), []))
  tab.click("Suggest a plan")
  open_other_in_a_second_tab()
  tab.click("Use this plan: {each("Keep my order", "Reorder", "Fill the tray")}")
  expect saved_job(tab) == other_job() and tab.screen().contains(refusal)
  click_each(tab, "Tray", ["Suggest a plan", "Use this plan: Fill the tray"])
  expect order(tab) == "A S1 S2 S3 A"
}
