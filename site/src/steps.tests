// Steps and questions that the page tests share. Positions count from 1, as they do on the page.
import json
import test_tabs { BrowserTab, css, open_tab, role }
import ./rules/job { Job }
import ./rules/run { Run }
import ./rules/tray { Tray }
import ./rules/vials { Portions, Sample, Slot, TraySize }

pub const example_order = "o A S1 . S2 S3 A o B S5 S4 S4 o C S6 S7 C"

// The samples are S1, S2 and so on. A vial takes 20 minutes, and the count is 3.
pub fn run_of(samples: [Sample], slots: [Slot], size: TraySize = 12) -> Run {
  var tray = Tray(size)
  tray.method.reach = 3
  for index, sample in samples { tray.set_sample(index + 1, sample) }
  tray.refill(slots)
  Run("Altarpiece", tray)
}

// Ordinary samples that have these portions.
pub fn specks(portions: [Portions]) -> List<Sample> {
  portions.map(count => Sample { name: "Speck", portions: count })
}

// Reads a line such as "o A S1 A".
pub fn slots_of(line: Str) -> List<Slot> {
  line.split(' ').list().map(word => match word {
    "o" => Slot.blank
    "A" => Slot.standard(:a)
    else => Slot.sample(word.strip_prefix("S")?.to_int() else panic("unknown vial"))
  })
}

pub fn open_with(run: Run) -> BrowserTab {
  tab = open_tab("/")
  tab.store(:unsent, "run", json.encode(run))
  tab
}

pub fn saved_job(tab: BrowserTab) -> Job {
  json.decode<Job>(tab.stored(:unsent, "run") else panic("a job is saved"))
}

pub fn open_text(tab: BrowserTab, text: Str) {
  tab.add_file("run.json", "application/json", text.bytes)
  tab.type(css("input[type=file]"), "run.json")
}

pub fn click_each(tab: BrowserTab, stage: Str, labels: [Str]) {
  go_to(tab, stage)
  for label in labels { tab.click(label) }
}

pub fn pass_and_go_on(tab: BrowserTab) {
  click_each(tab, "Results", ["Mark the rest as passed", "Start the next tray", "Start"])
}

pub fn well(number: Int) -> Text { css("#well-{number - 1}") }

// Reads the tray off the page, with "o" for a blank and "." for a gap before the last vial.
pub fn order(tab: BrowserTab) -> Text {
  var marks = tab.texts(css(".well"))
  for at in 0..marks.size {
    if marks[at].is_empty() {
      marks[at] = if tab.count(css("#well-{at} .blank")) == 1 { "o" } else { "." }
    }
  }

  while marks.last() == "." { _ = marks.pop() }
  marks.join(" ")
}

// Each sample's standing, as the samples' table shows it. The shelf has to show the same, with the
// Due and Loaded ones first.
pub fn standings(tab: BrowserTab) -> Text {
  go_to(tab, "Samples")
  in_the_table = cells(tab, 6)
  go_to(tab, "Tray")
  needed = in_the_table.filter(it => it == "Due" or it == "Loaded")
  expect tab.texts(css(".shelf .standing"))
    == needed + in_the_table.filter(it => not needed.has(it))
  in_the_table.join(", ")
}

pub fn flag_titles(tab: BrowserTab) -> List<Text> { tab.texts(css(".flag h3")) }

pub fn go_to(tab: BrowserTab, stage: Str) { tab.click(role(:tab, stage)) }

pub fn enter(tab: BrowserTab, field: Str, text: Str) {
  tab.type(field, text)
  tab.press("enter")
}

// One column of the table that's showing, counting from 1.
pub fn cells(tab: BrowserTab, column: Int) -> List<Text> {
  tab.texts(css("tbody tr > :nth-child({column})"))
}
