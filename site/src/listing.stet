// The run as lines of text, one for each position.
import csv
import fields
import ./rules/flags { flags_at, minutes_until }
import ./rules/results { Reading, readings_against }
import ./rules/run { Run }
import ./rules/vials { Slot }
import ./words

// `position` counts from 1. `result` is a sample's verdict, or the reading of any other vial.
pub data Line {
  position: Int,
  contents: Text,
  minutes: Int?,
  flagged: Text,
  result: Text,
  reasons: Text,
}

pub Line is fields.Fields

// The gaps are listed too, as far as the last vial.
pub fn lines_of(run: Run) -> List<Line> {
  List.filled_by(run.tray.end(), at => Line {
    position: at + 1,
    contents: words.slot_name(run, run.tray.slots[at]),
    minutes: if run.tray.slots[at] == :empty { none } else { minutes_until(run.tray, at) },
    flagged: flags_at(run.tray, at).map(words.flag_title).join("; "),
    result: result_at(run, at),
    reasons: reasons_for_doubt(run, at).join(" "),
  })
}

pub fn as_csv(run: Run) -> Text {
  var sheet = csv.Writer.for_people(',')
  sheet.write_row(["Position", "Vial", "Reached after (min)", "Flags", "Result", "Reasons"])
  for line in lines_of(run) {
    minutes = line.minutes.map(count => "{count}") else ""
    sheet.write_row([
      "{line.position}",
      line.contents,
      minutes,
      line.flagged,
      line.result,
      line.reasons,
    ])
  }

  for_excel(sheet.take_text())
}

// Excel needs this mark to read the file as UTF-8.
pub fn for_excel(rows: Str) -> Text { "\u{feff}{rows}" }

pub table reading_label(vial: Slot, reading: Reading) -> Str {
  :blank | :passed => "Clean"
  :blank | :failed => "Residue"
  _      | :passed => "Passed"
  _      | :failed => "Failed"
  _      | :lost   => "Lost"
}

fn result_at(run: Run, at: Int) -> Text {
  if run.verdict_at(at) is some(verdict) { return verdict.label }
  reading_label(run.tray.slots[at], run.readings.get(at) else return "")
}

pub fn reasons_for_doubt(run: Run, at: Int) -> List<Text> {
  if run.verdict_at(at) != :doubtful { return [] }
  causes = readings_against(run.tray, run.readings, at).map(other => explain_reading(run, other))
  causes + flags_at(run.tray, at).map(flag => words.explain(run, flag))
}

fn explain_reading(run: Run, at: Int) -> Text {
  is_lost = run.readings.get(at) == :lost
  match run.tray.slots[at] {
    :standard(letter) if is_lost => "Standard {letter.label}'s reading at {at + 1} was lost, and no other on that side, within the count, can take its place."
    :standard(letter) => "Standard {letter.label} failed at {at + 1}."
    _ if is_lost => "The reading of the nearest blank before it, at {at + 1}, was lost."
    else => "The blank at {at + 1} showed residue."
  }
}
