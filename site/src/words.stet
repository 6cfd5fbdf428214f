// How the page names things and explains them.
import ./rules/fixes { Fix, Insertion }
import ./rules/flags { Flag }
import ./rules/run { Run }
import ./rules/tray { Refusal, Tray }
import ./rules/vials { Letter, Slot }

pub table refusal_reason(refusal: Refusal) -> Str {
  :tray_full          => "The tray is full. Take a vial out, or use a larger tray."
  :no_portion_left    => "Every portion of that sample is already loaded."
  :portions_in_use    => "More portions than that are loaded. Take some out of the tray first."
  :positions_in_use   => "There are vials beyond that position. Move them or take them out first."
  :locked             => "This tray has been run, so it's locked. Under Results, choose “Start the next tray”, or “It wasn't run” if that's a mistake."
  :on_an_earlier_tray => "That sample is on an earlier tray, so it stays in the job with its results."
  :changed_elsewhere  => "Another tab has changed this job, so that wasn't done. Look it over, and start again."
}

pub fn totals(tray: Tray) -> Text {
  loaded = tray.samples.count((id, _) => tray.loaded(id) > 0)
  [
    "{tray.vials().size} of {tray.slots.size} positions",
    "{loaded} of {tray.samples.size.with_noun("sample", "samples")}",
    duration(flags.minutes_until(tray, tray.slots.size)),
  ].join(" · ")
}

pub fn makeup(tray: Tray) -> Text {
  [
    tray.sample_vials().size.with_noun("sample vial", "sample vials"),
    tray.slots.count(slot => slot is :standard(_)).with_noun("standard", "standards"),
    tray.slots.count(slot => slot == :blank).with_noun("blank", "blanks"),
  ].join(", ")
}

pub fn flag_title(flag: Flag) -> Text {
  number = flag.at + 1
  match flag.problem {
    :carryover => "Carryover at {number}"
    :no_blank_before => "Needs a blank before {number}"
    :no_standard_before => "Needs a standard before {number}"
    :no_standard_after => "Needs a standard after {number}"
    :degraded => "Reached too late at {number}"
  }
}

pub fn duration(minutes: Int) -> Text {
  match (minutes / 60, minutes % 60) {
    (0, rest) => "{rest} min"
    (hours, 0) => "{hours} h"
    (hours, rest) => "{hours} h {rest} min"
  }
}

pub fn standard_name(run: Run, letter: Letter) -> Text {
  name = run.standard_names.get(letter) else return "Standard {letter.label}"
  "Standard {letter.label} ({name})"
}

pub fn slot_name(run: Run, slot: Slot) -> Text {
  match slot {
    :empty => "Empty"
    :blank => "Blank"
    :standard(letter) => standard_name(run, letter)
    :sample(id) => "S{id} {run.tray.samples.get(id)?.name else ""}"
  }
}

pub fn sample_names(run: Run, ids: [Int]) -> Text {
  ids.map(id => slot_name(run, :sample(id))).join("; ")
}

pub fn explain(run: Run, flag: Flag) -> Text {
  (tray, at) = (run.tray, flag.at)
  sample = tray.sample_at(at) else panic("only samples are flagged")
  standard = standard_name(run, sample.standard)
  limit = "and the limit is {tray.method.reach}"
  match flag.problem {
    :carryover => explain_carryover(run, at)
    :no_blank_before => "It's faint, and no blank runs before it to show that there's no residue."
    :no_standard_before => match flags.standard_before(tray, at, sample.standard) {
      some(other) => "{standard} is {flags.vials_from(tray, other, at)} vials earlier, {limit}."
      none => "{standard} never runs before it."
    }
    :no_standard_after => match flags.standard_after(tray, at, sample.standard) {
      some(other) => "{standard} is {flags.vials_from(tray, at, other)} vials later, {limit}."
      none => "{standard} never runs after it."
    }
    :degraded => {
      keeps_for = duration(sample.keeps_for else panic("only a sample with a limit degrades"))
      "It keeps for {keeps_for}, but is reached after {duration(flags.minutes_until(tray, at))}."
    }
  }
}

fn explain_carryover(run: Run, at: Int) -> Text {
  source = flags.last_strong_before(run.tray, at) else panic("carryover has a source")
  between = run.tray.slots[source..at]
  blanks = match between.count(slot => slot == :blank) {
    0 => "no blank"
    count => "only {count} of {run.tray.method.blanks_needed} blanks"
  }

  name = slot_name(run, run.tray.slots[source])
  reminder = if between.has(:empty) { " An empty position isn't a blank." } else { "" }
  "It's faint, and follows the strong {name} with {blanks} between.{reminder}"
}

pub fn instruction(tray: Tray, insertion: Insertion) -> Text {
  what = match insertion.vial {
    :standard(letter) => "{letter.label}"
    else => if insertion.count == 1 { "a blank" } else { "{insertion.count} blanks" }
  }

  match tray.slots.get(insertion.at) {
    none => "Add {what} at the end"
    some(:empty) if insertion.count == 1 => "Put {what} in {insertion.at + 1}"
    some(:empty) => "Insert {what} at {insertion.at + 1}"
    else => "Insert {what} before {insertion.at + 1}"
  }
}

pub fn effect(fix: Fix) -> Text {
  cleared = "Clears {fix.clears.with_noun("flag", "flags")}"
  if fix.raises == 0 { cleared } else { "{cleared}, but raises {fix.raises}" }
}
