import json
import ./full_size { drawn_tray }
import ./sketches { readings_of, tray_of }

test "a reading locks the tray, even once it's taken back, until she says that it wasn't run" {
  var run = Run("", tray_of("AmA"))
  run.record(0, :passed)
  expect run.set_tray(tray_of("oAmA")) fails Refusal.locked
  run.record(0, none)
  expect run.set_tray(tray_of("oAmA")) fails Refusal.locked
  run.mark_as_not_run()
  run.set_tray(tray_of("oAmA"))
  expect run.unread() == [0, 1, 3]
}

// A run file for an 8-position tray, with these readings written into it by hand.
fn file_with(readings: Str) -> Text {
  tray = json.encode(tray_of("oAm.mmmA", size: 8))
  "\{\"title\":\"\",\"tray\":{tray},\"readings\":{readings}}"
}

test "a file may have readings of its blanks and standards, from the first position to the last" {
  run = json.decode<Run>(file_with(`[[0,"failed"],[7,"passed"]]`))
  expect run.readings == readings_of("x      +") and run.unread() == [1]
}

test "an older file has been run just if it has a reading, and clearing that doesn't change it" {
  expect not json.decode<Run>(file_with("[]")).has_been_run()
  var run = json.decode<Run>(file_with(`[[0,"failed"]]`))
  expect run.has_been_run()
  if each(true, false) { run.clear_readings() } else { run.record(0, none) }
  expect json.decode<Run>(json.encode(run)).has_been_run()
}

test "a file is refused if a reading is off the tray, on a sample or on an empty position" {
  expect json.try_decode<Run>(file_with(`[[99,"failed"],[-1,"passed"]]`)) is none
  at = each(-1, 2, 3, 8)
  expect json.try_decode<Run>(file_with("[[1,\"passed\"],[{at},\"passed\"]]")) is none
}

test "a file is refused if its tray couldn't have been loaded on the page" {
  (written, damaged) = each(
    (`"empty",`, ""),
    (`"empty"`, `{"sample":77}`),
    (`"portions":99`, `"portions":3`),
    (`"reach":3`, `"reach":0`),
    (`"blanks_needed":1`, `"blanks_needed":0`),
  )

  expect json.try_decode<Run>(file_with("[]").replace(written, damaged)) is none
  expect json.try_decode<Run>(file_with("[]").replace(`"empty"`, `{"sample":1}`)) is not none
}

test "a full-size run reads back as it was saved" (seed: u32, title: Text, marks: List<Reading?>) {
  var run = Run(title, drawn_tray(seed))
  run.name_standard(:f, title)
  controls = run.unread()
  for index, mark in marks {
    if controls.get(index) is some(at) { run.record(at, mark) }
  }

  expect json.decode<Run>(json.encode(run)) == run
}
