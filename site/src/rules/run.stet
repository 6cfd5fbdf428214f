// Everything that the page knows about one run of the instrument.
import json { Json }
import ./results { Reading, Readings }
import ./tray { Refusal, Tray }
import ./vials { Letter }

pub type Run {
  pub title: Text,
  pub standard_names: Map<Letter, Text> = Map(),
  pub readonly tray: Tray,
  pub readonly readings: Readings = Map(),
}
  // A reading belongs to a blank or a standard that's on the tray.
  claim every at, _ in @readings { @tray.has_control_at(at) }

// A run that's read from a file is tested against that claim.
pub Run is Json

pub fn Run.new(title: Str, take tray: Tray) -> Run { Run { title, tray } }

// Another run in the same lab, which has the same standards.
pub fn Run.followed_by(self, title: Str, take tray: Tray) -> Run {
  Run { title, standard_names: @standard_names, tray }
}

// Readings go by position, so a change to the tray would pin them on the wrong vials.
pub fn Run.is_locked(self) -> Bool { not @readings.is_empty() }

pub fn Run.set_tray(edit self, take tray: Tray) {
  claim if (old @readings).size > 0 { identical(self, old self) }
  claim succeeds == (old @readings).is_empty()
  claim if succeeds { identical(self, Run { ..old self, tray: old tray }) }

  if @is_locked() { fail Refusal.locked }
  @tray = tray
}

// A reading of none takes back the one that was there.
pub fn Run.record(edit self, at: Int, reading: Reading?) {
  require @tray.has_control_at(at)
  claim identical(@tray, old @tray) and @readings.get(at) == reading
  claim every other: Int {
    other == at or @readings.get(other) == (old @readings).get(other)
  }

  // A reading shows that the paint was measured, and taking it back doesn't bring the paint back.
  claim @is_locked() == (old @is_locked() or reading is not none)

  if reading is some(outcome) { @readings[at] = outcome } else { _ = @readings.swap_remove(at) }
}

pub fn Run.clear_readings(edit self) {
  claim identical(@tray, old @tray) and @readings.is_empty()
  claim @is_locked() == old @is_locked()

  @readings.clear()
}

// The positions of the blanks and standards that have no reading yet.
pub fn Run.unread(self) -> List<Int> {
  claim every at: Int {
    result.has(at) == (@tray.has_control_at(at) and not @readings.has(at))
  }

  @tray.positions().filter(at => @tray.has_control_at(at) and not @readings.has(at))
}

pub fn Run.name_standard(edit self, letter: Letter, name: Str) {
  if name.is_empty() {
    _ = @standard_names.swap_remove(letter)
  } else {
    @standard_names[letter] = name
  }
}

// The standards that are worth offering: the first, and any that's named, needed or loaded.
pub fn Run.letters_in_use(self) -> List<Letter> {
  Letter.all.filter(letter => {
    is_needed = @tray.samples.any((_, sample) => sample.standard == letter)
    letter == :a or is_needed or @standard_names.has(letter) or @tray.slots.has(:standard(letter))
  })
}
