// Keeps count of the paint that's really left, whatever she presses, and holds the page to it.
import test_tabs { BrowserTab, css, role }
import ./rules/job { Job }
import ./rules/vials { Sample, Slot }
import ./steps { cells, click_each, go_to, one_tray, open_with, pass_and_go_on, saved_job, specks }

with test_tabs

type Step =
  | mark_as_run
  | pass_the_rest
  | toggle_a_failure
  | toggle_a_loss
  | clear
  | unload
  | plan
  | fill
  | rerun
  | next_tray
  | take_back
  | reload

type Steps = List<Step> where it.size <= 12

// Returns false if the page doesn't offer it.
fn press(tab: BrowserTab, stage: Str, label: Str, answer: Str? = none) -> ignorable Bool {
  go_to(tab, stage)
  if tab.count(role(:button, label)) == 0 or tab.is_disabled(label) { return false }
  tab.click(label)
  if answer is some(accept) { tab.click(accept) }
  true
}

fn plan_with_the_shelf(tab: BrowserTab, title: Str) {
  press(tab, "Tray", "Suggest a plan")
  shelf = css(".plans input:not(:checked)")
  if tab.count(shelf) == 1 { tab.click(shelf) }
  label = "Use this plan: {title}"
  tab.click(
    if tab.count(role(:button, label)) == 1 and tab.is_enabled(label) { label } else { "Cancel" }
  )
}

test "a tray that has been run stays as it is, and the next has only the paint that's left" (
  steps: Steps,
) {
  set_time_limit(5m)
  samples = [Sample { name: "Lake" }, Sample { name: "Ochre", portions: 3 }]
  tab = open_with(one_tray(samples, "A S1 S2 A"))
  var left = [1, 3], has_run = false
  for step in steps {
    runs = saved_job(tab).runs
    before = runs[runs.size - 1].tray
    var is_new_tray = false
    match step {
      :mark_as_run => if press(tab, "Results", "This tray has been run") { has_run = true }
      :pass_the_rest => if press(tab, "Results", "Mark the rest as passed") { has_run = true }
      :toggle_a_failure => if press(tab, "Results", "Failed at 1") { has_run = true }
      :toggle_a_loss => if press(tab, "Results", "Lost at 1") { has_run = true }
      :clear => press(tab, "Results", "Clear the readings")
      :unload => press(tab, "Tray", "Unload all")
      :plan => plan_with_the_shelf(tab, "Reorder")
      :fill => plan_with_the_shelf(tab, "Fill the tray")
      :rerun => is_new_tray = press(tab, "Results", "Plan the rerun", answer: "Start")
      :next_tray => is_new_tray = press(tab, "Results", "Start the next tray", answer: "Start")
      :take_back => if press(tab, "Results", "It wasn't run", answer: "Unlock") { has_run = false }
      :reload => tab.reload()
    }

    if is_new_tray {
      expect has_run
      left = [left[0] - before.loaded(1), left[1] - before.loaded(2)]
      has_run = false
    }

    job = saved_job(tab)
    after = job.current()
    expect job.earlier() == runs[..runs.size - Int(not is_new_tray)]
    expect after.has_been_run() == has_run
    if has_run { expect after.tray == before }
    expect after.tray.samples.values().map(sample => Int(sample.portions)) == left
  }
}

// The label, the number and any note of the portions in a sample's form.
fn portions_in_the_form(tab: BrowserTab, id: Int) -> List<Text> {
  click_each(tab, "Samples", ["Edit S{id}"])
  label = tab.texts(css("dialog label")).first_where(it => it.starts_with("Portions"))
    else panic("it has that field")
  shown = [copy label, tab.value(label)] + tab.texts(css("#portions-used"))
  tab.click("Cancel")
  shown
}

test "a sample's form says that its portions are what's left, once earlier trays have used any" {
  set_time_limit(120s)
  tab = open_with(one_tray(specks([3, 2]), "A S1 S1 A"))
  pass_and_go_on(tab)
  expect portions_in_the_form(tab, 1) == ["Portions left", "1", "Earlier trays used 2."]
  expect portions_in_the_form(tab, 2) == ["Portions", "2"]
  click_each(tab, "Tray", ["Load Standard A", "Load S1 Speck", "Load Standard A"])
  pass_and_go_on(tab)
  expect portions_in_the_form(tab, 1) == ["Portions left", "0", "Earlier trays used 3."]
  tab.click("Edit S1")
  tab.type("Name", "Lake")
  tab.click("Save sample")
  expect cells(tab, 1)[0].ends_with("Lake") and cells(tab, 4) == ["0 of 0", "0 of 2"]

  // She may have found more of it.
  tab.click("Edit S1")
  tab.type("Portions left", "2")
  tab.click("Save sample")
  expect portions_in_the_form(tab, 1) == ["Portions left", "2", "Earlier trays used 3."]
  tab.click("Add a sample")
  expect tab.value("Portions") == "1" and tab.count(css("#portions-used")) == 0
}

// For each sample, how many of its four portions are on each of three trays. Every mix is here.
const uses: List<List<Int>> = List.filled_by(12, mix => [mix % 3, mix / 3 % 2, mix / 6])

fn job_after(trays: Int) -> Job {
  var job = one_tray(specks(List.filled(uses.size, 4)), "")
  for index in 0..trays {
    if index > 0 {
      job.mark_as_run()
      job = job.with_next_tray()
    }

    var tray = copy job.current().tray
    for row, counts in uses {
      for _ in 0..counts[index] { tray.insert(0, Slot.sample(row + 1)) }
    }

    job.set_tray(tray)
  }

  job
}

test "every sample's form accounts for all the paint that it began with, on any tray" {
  set_time_limit(5m)
  trays = each(1, 2, 3)
  var job = job_after(trays)
  if each(false, true) { job.mark_as_run() }
  tab = open_with(job)
  for row, counts in uses {
    used = counts[..trays - 1].sum()
    shown = portions_in_the_form(tab, row + 1)
    if used == 0 {
      expect shown == ["Portions", "4"]
    } else {
      expect shown == ["Portions left", "{4 - used}", "Earlier trays used {used}."]
    }
  }
}
