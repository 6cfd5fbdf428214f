// Keeps count of the paint that's really left, whatever she presses, and holds the page to it.
import test_tabs { BrowserTab, css, role }
import ./rules/vials { Sample }
import ./steps { go_to, one_tray, open_with, saved_job }

with test_tabs

type Step =
  | mark_as_run
  | pass_the_rest
  | toggle_a_failure
  | toggle_a_loss
  | clear
  | unload
  | plan
  | fill
  | rerun
  | next_tray
  | take_back
  | reload

type Steps = List<Step> where it.size <= 12

// Returns false if the page doesn't offer it.
fn press(tab: BrowserTab, stage: Str, label: Str, answer: Str? = none) -> ignorable Bool {
  go_to(tab, stage)
  if tab.count(role(:button, label)) == 0 or tab.is_disabled(label) { return false }
  tab.click(label)
  if answer is some(accept) { tab.click(accept) }
  true
}

fn plan_with_the_shelf(tab: BrowserTab, title: Str) {
  press(tab, "Tray", "Suggest a plan")
  shelf = css(".plans input:not(:checked)")
  if tab.count(shelf) == 1 { tab.click(shelf) }
  label = "Use this plan: {title}"
  tab.click(
    if tab.count(role(:button, label)) == 1 and tab.is_enabled(label) { label } else { "Cancel" }
  )
}

test "a tray that has been run stays as it is, and the next has only the paint that's left" (
  steps: Steps,
) {
  set_time_limit(5m)
  samples = [Sample { name: "Lake" }, Sample { name: "Ochre", portions: 3 }]
  tab = open_with(one_tray(samples, "A S1 S2 A"))
  var left = [1, 3], has_run = false
  for step in steps {
    runs = saved_job(tab).runs
    before = runs[runs.size - 1].tray
    var is_new_tray = false
    match step {
      :mark_as_run => if press(tab, "Results", "This tray has been run") { has_run = true }
      :pass_the_rest => if press(tab, "Results", "Mark the rest as passed") { has_run = true }
      :toggle_a_failure => if press(tab, "Results", "Failed at 1") { has_run = true }
      :toggle_a_loss => if press(tab, "Results", "Lost at 1") { has_run = true }
      :clear => press(tab, "Results", "Clear the readings")
      :unload => press(tab, "Tray", "Unload all")
      :plan => plan_with_the_shelf(tab, "Reorder")
      :fill => plan_with_the_shelf(tab, "Fill the tray")
      :rerun => is_new_tray = press(tab, "Results", "Plan the rerun", answer: "Start")
      :next_tray => is_new_tray = press(tab, "Results", "Start the next tray", answer: "Start")
      :take_back => if press(tab, "Results", "It wasn't run", answer: "Unlock") { has_run = false }
      :reload => tab.reload()
    }

    if is_new_tray {
      expect has_run
      left = [left[0] - before.loaded(1), left[1] - before.loaded(2)]
      has_run = false
    }

    job = saved_job(tab)
    after = job.current()
    expect job.earlier() == runs[..runs.size - Int(not is_new_tray)]
    expect after.has_been_run() == has_run
    if has_run { expect after.tray == before }
    expect after.tray.samples.values().map(sample => Int(sample.portions)) == left
  }
}
