import test_tabs { BrowserTab, css }
import ../rules/job { Job }
import ../rules/vials { Slot }
import ../steps { cells, click_each, one_tray, open_with, pass_and_go_on, specks }

with test_tabs

// The label, the number and any note of the portions in a sample's form.
fn portions_in_the_form(tab: BrowserTab, id: Int) -> List<Text> {
  click_each(tab, "Samples", ["Edit S{id}"])
  label = tab.texts(css("dialog label")).first_where(it => it.starts_with("Portions"))
    else panic("it has that field")
  shown = [copy label, tab.value(label)] + tab.texts(css("#portions-used"))
  tab.click("Cancel")
  shown
}

test "a sample's form says that its portions are what's left, once earlier trays have used any" {
  set_time_limit(120s)
  tab = open_with(one_tray(specks([3, 2]), "A S1 S1 A"))
  pass_and_go_on(tab)
  expect portions_in_the_form(tab, 1) == ["Portions left", "1", "Earlier trays used 2."]
  expect portions_in_the_form(tab, 2) == ["Portions", "2"]
  click_each(tab, "Tray", ["Load Standard A", "Load S1 Speck", "Load Standard A"])
  pass_and_go_on(tab)
  expect portions_in_the_form(tab, 1) == ["Portions left", "0", "Earlier trays used 3."]
  tab.click("Edit S1")
  tab.type("Name", "Lake")
  tab.click("Save sample")
  expect cells(tab, 1)[0].ends_with("Lake") and cells(tab, 4) == ["0 of 0", "0 of 2"]

  // She may have found more of it.
  tab.click("Edit S1")
  tab.type("Portions left", "2")
  tab.click("Save sample")
  expect portions_in_the_form(tab, 1) == ["Portions left", "2", "Earlier trays used 3."]
  tab.click("Add a sample")
  expect tab.value("Portions") == "1" and tab.count(css("#portions-used")) == 0
}

// For each sample, how many of its four portions are on each of three trays. Every mix is here.
const uses: List<List<Int>> = List.filled_by(12, mix => [mix % 3, mix / 3 % 2, mix / 6])

fn job_after(trays: Int) -> Job {
  var job = one_tray(specks(List.filled(uses.size, 4)), "")
  for index in 0..trays {
    if index > 0 {
      job.mark_as_run()
      job = job.with_next_tray()
    }

    var tray = copy job.current().tray
    for row, counts in uses {
      for _ in 0..counts[index] { tray.insert(0, Slot.sample(row + 1)) }
    }

    job.set_tray(tray)
  }

  job
}

test "every sample's form accounts for all the paint that it began with, on any tray" {
  set_time_limit(5m)
  trays = each(1, 2, 3)
  var job = job_after(trays)
  if each(false, true) { job.mark_as_run() }
  tab = open_with(job)
  for row, counts in uses {
    used = counts[..trays - 1].sum()
    shown = portions_in_the_form(tab, row + 1)
    if used == 0 {
      expect shown == ["Portions", "4"]
    } else {
      expect shown == ["Portions left", "{4 - used}", "Earlier trays used {used}."]
    }
  }
}
