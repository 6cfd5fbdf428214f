import colors
import test_tabs { css, open_tab }
import ./rules/job { Job }
import ./rules/run { Run }
import ./rules/tray { Tray }
import ./rules/vials { Letter, Sample, Signal }
import ./steps { cells, click_each, go_to, open_with, order }

with test_tabs

test "the README's first job runs as shown" {
  tab = open_tab("/")
  for label in ["New", "An empty job"] { tab.click(label) }
  for (name, signal) in [("Madder", "Strong"), ("Cochineal", "Faint")] {
    tab.click("Add a sample")
    tab.type("Name", name)
    tab.type("Portions", "2")
    tab.type("Expected signal", signal)
    tab.click("Save sample")
  }

  click_each(tab, "Tray", ["Suggest a plan", "Use this plan: Fill the tray"])
  expect order(tab) == "o A S2 S1 A"
  go_to(tab, "Loading map")
  expect tab.is_visible("Nothing is flagged.") and tab.is_visible("Print")
  click_each(tab, "Results", ["Residue at 1", "Mark the rest as passed"])
  expect tab.is_enabled("Plan the rerun")
  go_to(tab, "Report")
  expect cells(tab, 1)[0].ends_with("S1 Madder") and cells(tab, 1)[1].ends_with("S2 Cochineal")
  expect cells(tab, 2) == ["Trusted", "Due"] and cells(tab, 3) == ["1", "1"]
  expect cells(tab, 4) == [
    "Tray 1, position 4: Trusted.",
    "Tray 1, position 3: In doubt. The blank at 1 showed residue.",
  ]
}

test "the example's mistakes are flagged and explained" {
  tab = open_tab("/")
  expect tab.texts(css(".flag h3")) == [
    "Carryover at 5",
    "Needs a standard after 10",
    "Needs a standard after 11",
    "Needs a standard after 12",
    "Reached too late at 16",
  ]
  reasons = tab.texts(css(".flag p"))
  expect reasons[0]
    == "It's faint, and follows the strong S1 Madder, sleeve with no blank between. An empty position isn't a blank."
  expect reasons[1] == "Standard B (Indigotin) never runs after it."
  expect reasons[4] == "It keeps for 3 h, but is reached after 4 h 40 min."
}

test "residue is drawn from each strong sample as far as the next blank" {
  tab = open_tab("/")
  positions = List.filled_by(24, at => at + 1)
  smeared = positions.filter(number => tab.count(css(".residue[data-reaches='{number}']")) == 1)
  expect smeared == [4, 5, 6, 7, 8, 12, 13]
}

test "every stage fits a phone" {
  tab = open_tab("/")
  tab.resize(390, 800)
  for item in Stage.all {
    go_to(tab, item.label)
    expect not tab.overflows_horizontally(css("html"))
    if item is :map | :results { expect not tab.overflows_horizontally(css(".lines")) }
  }
}

test "every stage fits a phone with the longest names, which may have no space to break at" {
  set_time_limit(120s)
  code = "NG1234_x7_"
  var tray = Tray(8)
  tray.set_sample(1, Sample { name: code.repeat(6), signal: :strong, portions: 2 })
  tray.set_sample(2, Sample { name: code.repeat(6), signal: :faint })
  tray.set_sample(3, Sample { name: code.repeat(6) })
  tray.refill([:standard(:a), :sample(1), :sample(2)])
  var run = Run(code.repeat(8), tray)
  run.name_standard(:a, code.repeat(3))
  run.record(0, :failed)
  tab = open_with(Job(run))
  tab.resize(390, 800)
  too_wide = Stage.all.filter(item => {
    go_to(tab, item.label)
    tab.overflows_horizontally(css("html"))
      or (item is :map | :results and tab.overflows_horizontally(css(".lines")))
  })

  expect too_wide == []
}

// The largest tray, with 48 samples in a muddle and no blank or standard.
fn crowded_run() -> Run {
  var tray = Tray(72)
  tray.method.reach = 10
  for id in 1..=48 {
    tray.set_sample(id, Sample {
      name: "Speck {id}",
      color: colors.rgb(u8.wrap(id * 83), u8.wrap(id * 41), u8.wrap(id * 29)),
      signal: Signal.all[id % 3],
      standard: Letter.all[id % 4],
      keeps_for: if id % 11 == 0 { 600 } else { none },
    })

    tray.insert(id - 1, :sample(id))
  }

  Run("Crowded", tray)
}

test "the largest tray can be planned and printed in full" {
  set_time_limit(120s)
  tab = open_with(Job(crowded_run()))
  tab.click("Suggest a plan")
  tab.click("Use this plan: Reorder")
  expect tab.is_visible("Nothing is flagged") and tab.count(css(".well .sample")) == 48
  go_to(tab, "Loading map")
  expect tab.count(css("tbody .sample")) == 48
}

test "nothing that she presses or types breaks the page" {
  set_time_limit(5m)
  open_tab("/").run_random_steps(150)
}
