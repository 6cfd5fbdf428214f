// A job's earlier trays: what they keep, and what can still change on them.
import test_tabs { css }
import ./rules/vials { Sample }
import ./steps {
  cells, click_each, enter, go_to, marks, one_tray, open_text, open_with, open_with_an_unread_tray,
  order, pass_and_go_on, review_tray, saved_job, specks, standings, verdicts,
}

with test_tabs

test "an earlier tray stays as it ran, keeps its samples, and is saved with the job" {
  set_time_limit(120s)
  tab = open_with(one_tray(specks([1, 1, 1]), "A S1 S2 A"))
  pass_and_go_on(tab)
  first = saved_job(tab).runs[0]
  click_each(tab, "Samples", ["Edit S1"])
  tab.type("Expected signal", "Faint")
  tab.type("Matching standard", "Standard B")
  tab.click("Save sample")
  enter(tab, "A standard within this many vials", "1")
  enter(tab, "Positions in the tray", "8")
  tab.click("Remove S1")
  expect tab.is_visible(
    "That sample is on an earlier tray, so it stays in the job with its results."
  )
  click_each(tab, "Samples", ["Remove S3", "Remove"])
  expect cells(tab, 2) == ["Faint", "Ordinary"]
  job = saved_job(tab)
  expect job.earlier() == [first] and job.current().tray.slots.size == 8
  review_tray(tab, 1)
  expect tab.count(css(".seat")) == 12 and verdicts(tab) == ["Trusted", "Trusted"]

  click_each(tab, "Tray", ["Save", "New", "An empty job", "Replace"])
  expect tab.texts(css("h1")) == ["Untitled job · Tray 1"]
  open_text(tab, tab.downloads()[0].text())
  tab.click("Replace")
  expect saved_job(tab) == job and tab.texts(css("h1")) == ["Altarpiece · Tray 2"]
}

test "an earlier tray takes late readings, and offers nothing else" {
  tab = open_with_an_unread_tray()
  current = copy saved_job(tab).current()
  go_to(tab, "Results")
  expect tab.is_visible("This tray has been run")
  review_tray(tab, 1)
  expect tab.texts(css("h1")) == ["Altarpiece · Tray 1 of 2"]
  expect verdicts(tab) == ["Waiting"]
  tab.click("Failed at 3")
  tab.click("Mark the rest as passed")
  expect tab.texts(css(".reasons")) == ["Standard A failed at 3."]
  for label in [
    "This tray has been run",
    "It wasn't run",
    "Start the next tray",
    "Plan the rerun",
  ] {
    expect not tab.is_visible(label)
  }

  tab.click("Clear the readings")
  expect verdicts(tab) == ["Waiting"] and saved_job(tab).runs[0].has_been_run()
  tab.click("Undo")
  expect verdicts(tab) == ["In doubt"] and saved_job(tab).current() == current
  go_to(tab, "Tray")
  expect tab.texts(css("h1")) == ["Altarpiece · Tray 2"] and tab.count(css(".locked")) == 0
}

test "the tray that she's looking at may become the current one again, by Undo" {
  tab = open_with_an_unread_tray()
  review_tray(tab, 1)
  tab.click("Undo")
  expect tab.texts(css("h1")) == ["Altarpiece · Tray 1"] and tab.is_visible("It wasn't run")
}

test "a strong sample's residue doesn't count against a faint one on the next tray" {
  madder = Sample { name: "Madder", signal: :strong, portions: 2 }
  glaze = Sample { name: "Glaze", signal: :faint, portions: 2 }
  tab = open_with(one_tray([madder, glaze], "A S1 A"))
  go_to(tab, "Samples")
  enter(tab, "Blanks between strong and faint", "2")
  pass_and_go_on(tab)
  click_each(tab, "Tray", ["Suggest a plan", "Use this plan: Fill the tray"])
  expect order(tab) == "o A S2 A" and tab.is_visible("Nothing is flagged")
  click_each(tab, "Results", ["Mark the rest as passed"])
  expect standings(tab) == "Trusted, Trusted"
}

test "an earlier tray keeps the names that it ran with, and the report has the present ones" {
  tab = open_with(one_tray([Sample { name: "Lake", portions: 2 }], "A S1 A"))
  go_to(tab, "Samples")
  enter(tab, "Name of standard A", "Alizarin")
  pass_and_go_on(tab)
  click_each(tab, "Samples", ["Edit S1"])
  tab.type("Name", "Madder")
  tab.click("Save sample")
  enter(tab, "Name of standard A", "Purpurin")
  review_tray(tab, 1)
  expect cells(tab, 2)[0].ends_with("Standard A (Alizarin)")
  expect cells(tab, 2)[1].ends_with("S1 Lake")
  go_to(tab, "Report")
  expect cells(tab, 1)[0].ends_with("S1 Madder")
  expect cells(tab, 2) == ["Trusted"] and cells(tab, 3) == ["1"]
}

test "a lost mark on an earlier tray reaches the report, locks nothing, and is saved with the job" {
  tab = open_with(one_tray(specks([1]), "A A S1 A"))
  click_each(tab, "Results", ["Passed at 1", "Passed at 4", "Start the next tray", "Start"])
  expect standings(tab) == "Waiting"
  review_tray(tab, 1)
  tab.click("Lost at 2")
  go_to(tab, "Report")
  expect cells(tab, 2) == ["Trusted"]
  click_each(tab, "Tray", ["Load Blank"])
  expect tab.count(css(".locked")) == 0 and order(tab) == "o"

  click_each(tab, "Tray", ["Save", "New", "An empty job", "Replace"])
  expect saved_job(tab).runs.size == 1
  open_text(tab, tab.downloads()[0].text())
  tab.click("Replace")
  review_tray(tab, 1)
  expect marks(tab) == ["Passed", "Lost", "Passed"]
}
