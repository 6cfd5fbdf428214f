// Steps and questions that the page tests share. Positions count from 1, as they do on the page.
import json
import test_tabs { BrowserTab, css, open_tab, role }
import ./rules/job { Job }
import ./rules/run { Run }
import ./rules/sketches { empty_tray_for }
import ./rules/vials { Portions, Sample, Slot, TraySize }

pub const example_order = "o A S1 . S2 S3 A o B S5 S4 S4 o C S6 S7 C"

// A job whose tray hasn't been run. The line lists its vials, as `order` does.
pub fn one_tray(samples: [Sample], line: Str, size: TraySize = 12) -> Job {
  var tray = empty_tray_for(samples, size)
  tray.refill(line.words().list().map(slot_of))
  Job(Run("Altarpiece", tray))
}

fn slot_of(word: Str) -> Slot {
  match word {
    "." => :empty
    "o" => :blank
    "A" => :standard(:a)
    else => :sample(word.strip_prefix("S")?.to_int() else panic("unknown vial"))
  }
}

// Ordinary samples that have these portions.
pub fn specks(portions: [Portions]) -> List<Sample> {
  portions.map(count => Sample { name: "Speck", portions: count })
}

pub fn open_with(job: Job) -> BrowserTab {
  tab = open_tab("/")
  store_job(tab, job)
  tab
}

// Saves a job, as another tab would. A tab that's frozen in the background doesn't hear of that.
pub fn store_job(tab: BrowserTab, job: Job, is_heard: Bool = true) {
  tab.store(:unsent, "run", json.encode(job), is_heard: is_heard)
}

pub fn saved_job(tab: BrowserTab) -> Job {
  json.decode<Job>(tab.stored(:unsent, "run") else panic("a job is saved"))
}

pub fn open_text(tab: BrowserTab, text: Str) {
  tab.add_file("run.json", "application/json", text.bytes)
  tab.type(css("input[type=file]"), "run.json")
}

pub fn click_each(tab: BrowserTab, stage: Str, labels: [Str]) {
  go_to(tab, stage)
  for label in labels { tab.click(label) }
}

pub fn pass_and_go_on(tab: BrowserTab) {
  click_each(tab, "Results", ["Mark the rest as passed", "Start the next tray", "Start"])
}

// Tray 1 is A, S1, A, and has been run with no readings. Tray 2 is empty.
pub fn open_with_an_unread_tray() -> BrowserTab {
  tab = open_with(one_tray(specks([2]), "A S1 A"))
  click_each(tab, "Results", ["This tray has been run", "Start the next tray", "Start"])
  tab
}

pub fn review_tray(tab: BrowserTab, number: Int) {
  go_to(tab, "Results")
  tab.type("Results of", "Tray {number}")
}

pub fn well(number: Int) -> Text { css("#well-{number - 1}") }

// Reads the tray off the page, with "o" for a blank and "." for a gap before the last vial.
pub fn order(tab: BrowserTab) -> Text {
  var labels = tab.texts(css(".well"))
  for at in 0..labels.size {
    if labels[at].is_empty() {
      labels[at] = if tab.count(css("#well-{at} .blank")) == 1 { "o" } else { "." }
    }
  }

  while labels.last() == "." { _ = labels.pop() }
  labels.join(" ")
}

// Each sample's standing, as the samples' table shows it. The shelf has to show the same, with the
// Due and Loaded ones first.
pub fn standings(tab: BrowserTab) -> Text {
  go_to(tab, "Samples")
  in_the_table = cells(tab, 6)
  go_to(tab, "Tray")
  needed = in_the_table.filter(it => it == "Due" or it == "Loaded")
  expect tab.texts(css(".shelf .standing"))
    == needed + in_the_table.filter(it => not needed.has(it))
  in_the_table.join(", ")
}

pub fn flag_titles(tab: BrowserTab) -> List<Text> { tab.texts(css(".flag h3")) }

pub fn verdicts(tab: BrowserTab) -> List<Text> { tab.texts(css(".verdict")) }

// The readings that are pressed, in run order.
pub fn marks(tab: BrowserTab) -> List<Text> { tab.texts(css(".segmented [aria-pressed='true']")) }

pub fn go_to(tab: BrowserTab, stage: Str) { tab.click(role(:tab, stage)) }

pub fn enter(tab: BrowserTab, field: Str, text: Str) {
  tab.type(field, text)
  tab.press("enter")
}

// One column of the table that's showing, counting from 1.
pub fn cells(tab: BrowserTab, column: Int) -> List<Text> {
  tab.texts(css("tbody tr > :nth-child({column})"))
}
