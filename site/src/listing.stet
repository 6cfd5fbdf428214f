// The run as lines of text, one for each position.
import fields
import ./rules/flags { flags_at }
import ./rules/results { Reading, culprits, verdict_at }
import ./rules/run { Run }
import ./rules/vials { Slot }
import ./words

// `position` counts from 1. `result` is a sample's verdict, or the reading of any other vial.
pub data Line { position: Int, contents: Text, result: Text, reasons: Text }
pub Line is fields.Fields

// The gaps are listed too, as far as the last vial.
pub fn lines_of(run: Run) -> List<Line> {
  List.filled_by(run.tray.end(), at => Line {
    position: at + 1,
    contents: words.slot_name(run, run.tray.slots[at]),
    result: result_at(run, at),
    reasons: reasons_for_doubt(run, at).join(" "),
  })
}

pub table reading_label(vial: Slot, reading: Reading) -> Str {
  :blank | :passed => "Clean"
  :blank | :failed => "Residue"
  _      | :passed => "Passed"
  _      | :failed => "Failed"
}

fn result_at(run: Run, at: Int) -> Text {
  if verdict_at(run.tray, run.readings, at) is some(verdict) { return verdict.label }
  reading_label(run.tray.slots[at], run.readings.get(at) else return "")
}

fn reasons_for_doubt(run: Run, at: Int) -> List<Text> {
  failures = culprits(run.tray, run.readings, at).map(other => match run.tray.slots[other] {
    :standard(letter) => "Standard {letter.label} failed at {other + 1}."
    else => "The blank at {other + 1} showed residue."
  })

  failures + flags_at(run.tray, at).map(flag => words.explain(run, flag))
}
