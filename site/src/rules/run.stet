// Everything that the page knows about one run of the instrument.
import json { Json }
import ./result_definitions { verdict_on }
import ./results { Reading, Readings, Verdict, verdict_if_run }
import ./tray { Refusal, Tray }
import ./vials { Letter }

pub type Run {
  pub title: Text,
  pub standard_names: Map<Letter, Text> = Map(),
  pub readonly tray: Tray,
  pub readonly readings: Readings = Map(),
  // An older file lacks this, and has only its readings to go by, so ask `has_been_run`.
  is_marked_as_run: Bool = false,
}
  // A reading belongs to a blank or a standard that's on the tray.
  claim every at, _ in @readings { @tray.has_control_at(at) }

// A run that's read from a file is tested against that claim.
pub Run is Json

pub fn Run.new(title: Str, take tray: Tray) -> Run { Run { title, tray } }

// Another run in the same lab, for this job or a new one.
pub fn Run.with_the_same_standards(self, title: Str, take tray: Tray) -> Run {
  claim not result.has_been_run()

  Run { title, standard_names: @standard_names, tray, is_marked_as_run: false }
}

// An empty tray, for the portions that this one didn't use.
pub fn Run.next_tray(self) -> Run {
  claim result.tray.holds_the_rest_of(@tray) and result.tray.vials().is_empty()
  claim result.title == @title and identical(result.standard_names, @standard_names)
  claim not result.has_been_run()

  @with_the_same_standards(@title, @tray.after_run())
}

pub fn Run.has_been_run(self) -> Bool {
  claim if not @readings.is_empty() { result }

  @is_marked_as_run or not @readings.is_empty()
}

// Only a tray that has been run gives a verdict.
pub fn Run.verdict_at(self, at: Int) -> Verdict? {
  claim (result is not none) == (@has_been_run() and @tray.sample_at(at) is not none)
  claim if result is some(verdict) { verdict == verdict_on(@tray, @readings, at) }

  if @has_been_run() { verdict_if_run(@tray, @readings, at) } else { none }
}

// A tray that has been run is locked. It's the record of which portions are gone, and its readings
// go by position.
pub fn Run.set_tray(edit self, take tray: Tray) {
  claim if old @has_been_run() { identical(self, old self) }
  claim succeeds == (not old @has_been_run())
  claim if succeeds { identical(self, Run { ..old self, tray: old tray }) }

  if @has_been_run() { fail Refusal.locked }
  @tray = tray
}

// A reading of none takes back the one that was there.
pub fn Run.record(edit self, at: Int, reading: Reading?) {
  require @tray.has_control_at(at)
  claim identical(@tray, old @tray) and @readings.get(at) == reading
  claim every other: Int {
    other == at or @readings.get(other) == (old @readings).get(other)
  }

  // A reading shows that the paint was measured, and taking it back doesn't bring the paint back.
  claim @has_been_run() == (old @has_been_run() or reading is not none)

  @is_marked_as_run = @has_been_run() or reading is not none
  if reading is some(outcome) { @readings[at] = outcome } else { _ = @readings.swap_remove(at) }
}

pub fn Run.clear_readings(edit self) {
  claim identical(@tray, old @tray) and @readings.is_empty()
  claim @has_been_run() == old @has_been_run()

  @is_marked_as_run = @has_been_run()
  @readings.clear()
}

pub fn Run.mark_as_run(edit self) {
  claim identical(@tray, old @tray) and identical(@readings, old @readings) and @has_been_run()

  @is_marked_as_run = true
}

pub fn Run.mark_as_not_run(edit self) {
  claim identical(@tray, old @tray) and @readings.is_empty() and not @has_been_run()

  @is_marked_as_run = false
  @readings.clear()
}

// The positions of the blanks and standards that have no reading yet.
pub fn Run.unread(self) -> List<Int> {
  claim every at: Int {
    result.has(at) == (@tray.has_control_at(at) and not @readings.has(at))
  }

  @tray.positions().filter(at => @tray.has_control_at(at) and not @readings.has(at))
}

pub fn Run.name_standard(edit self, letter: Letter, name: Str) {
  claim identical(self, Run { ..old self, standard_names: @standard_names })

  if name.is_empty() {
    _ = @standard_names.swap_remove(letter)
  } else {
    @standard_names[letter] = name
  }
}

// The standards that are worth offering: the first, and any that's named, needed or loaded.
pub fn Run.letters_in_use(self) -> List<Letter> {
  Letter.all.filter(letter => {
    is_needed = @tray.samples.any((_, sample) => sample.standard == letter)
    letter == :a or is_needed or @standard_names.has(letter) or @tray.slots.has(:standard(letter))
  })
}
