// Works out which results can be relied on, once the standards and the blanks have been read.
// result_definitions.stet has the rules that this is proved to follow.
import ./definitions { distance }
import ./flags {
  Problem, blank_before, breaks_a_rule, breaks_rule, has_problem, standard_after, standard_before,
  vials_from,
}
import ./result_definitions as defined
import ./tray { Tray }
import ./vials { Letter }

part proofs/results

// A blank passes if it's clean. A reading is lost if the vial ran, but its data can't be read.
pub type Reading = passed | failed | lost

// By position. A vial that hasn't been read yet has no entry.
pub type Readings = Map<Int, Reading>

pub table Verdict | label: Str {
  doubtful        | "In doubt"
  waiting         | "Waiting"
  trusted         | "Trusted"
}

// This is none for a position that has no sample. It can't tell whether the tray has been run, so
// what's shown has to come from `Run.verdict_at`.
pub fn verdict_if_run(tray: Tray, readings: Readings, at: Int) -> Verdict? {
  claim (result is none) == (tray.sample_at(at) is none)
  claim (result == :doubtful) == defined.is_in_doubt(tray, readings, at)
  claim if result is some(verdict) { verdict == defined.verdict_on(tray, readings, at) }

  // The harm would be to trust a result that no standard vouches for.
  claim if result == :trusted and tray.sample_at(at) is some(sample) {
    defined.is_vouched_for(tray, readings, at, sample.standard)
  }

  // Or to trust a faint sample before a blank has shown that a strong one's residue is gone.
  claim if result == :trusted and tray.sample_at(at)?.signal == :faint {
    defined.is_shown_clean(tray, readings, at)
  }

  // Or to trust one, even with no strong sample, unless the last blank before it was clean.
  claim if result == :trusted and tray.sample_at(at)?.signal == :faint {
    defined.follows_a_clean_blank(tray, readings, at)
  }

  // Or to keep her waiting when nothing is left to read that could vouch for the result.
  claim if result == :waiting {
    any other in 0..tray.slots.size {
      not readings.has(other)
        and (defined.could_vouch(tray, other, at)
          or (tray.slots[other] == :blank and defined.is_nearest_check(tray, other, at)))
    }
  }

  // Or to spend paint on a rerun for a lost reading, when nothing failed and its checks have
  // passed.
  claim if tray.sample_at(at) is some(sample) and result == :doubtful {
    breaks_a_rule(tray, at)
      or (any other in 0..tray.slots.size { readings.get(other) == :failed })
      or not defined.is_vouched_for(tray, readings, at, sample.standard)
      or (sample.signal == :faint and not defined.follows_a_clean_blank(tray, readings, at))
  }

  sample = try tray.sample_at(at)
  if Problem.all.any(problem => has_problem(tray, at, problem)) { return :doubtful }
  if tray.positions().any(other => casts_doubt(tray, readings, other, at)) { return :doubtful }

  before = relied_on_before(tray, readings, at, sample.standard)
  after = relied_on_after(tray, readings, at, sample.standard)
  is_clean = sample.signal != :faint or has_passed(readings, blank_before(tray, at))
  if is_clean and has_passed(readings, before) and has_passed(readings, after) {
    :trusted
  } else {
    :waiting
  }
}

fn has_passed(readings: Readings, position: Int?) -> Bool {
  position is some(at) and readings.get(at) == :passed
}

// These find the nearest run of a standard whose reading isn't lost, however far away it is.
fn relied_on_before(tray: Tray, readings: Readings, at: Int, letter: Letter) -> Int? {
  require 0 <= at < tray.slots.size
  claim if result is some(found) {
    0 <= found < at and defined.is_usable(tray, readings, found, letter)
  }

  claim every other in 0..at {
    if defined.is_usable(tray, readings, other, letter) {
      result is some(found)
        and other <= found
        and distance(tray, found, at) <= distance(tray, other, at)
    }
  }

  for other in reverse 0..at {
    if tray.slots[other] == :standard(letter) and readings.get(other) != :lost { return other }
  }

  none
}

fn relied_on_after(tray: Tray, readings: Readings, at: Int, letter: Letter) -> Int? {
  require 0 <= at < tray.slots.size
  claim if result is some(found) {
    at < found < tray.slots.size and defined.is_usable(tray, readings, found, letter)
  }

  claim every other in at + 1..tray.slots.size {
    if defined.is_usable(tray, readings, other, letter) {
      result is some(found)
        and found <= other
        and distance(tray, at, found) <= distance(tray, at, other)
    }
  }

  for other in at + 1..tray.slots.size {
    if tray.slots[other] == :standard(letter) and readings.get(other) != :lost { return other }
  }

  none
}

fn casts_doubt(tray: Tray, readings: Readings, other: Int, at: Int) -> Bool {
  require 0 <= other < tray.slots.size
  claim result == defined.casts_doubt(tray, readings, other, at)

  failure_must_reach(tray, readings, other, at) or loss_leaves_unchecked(tray, readings, other, at)
}

// The positions of the readings that count against this result. It may still be only Waiting, but
// if it's in doubt, these are all among its reasons.
pub fn readings_against(tray: Tray, readings: Readings, at: Int) -> List<Int> {
  claim every other: Int {
    result.has(other)
      == (0 <= other < tray.slots.size and defined.counts_against(tray, readings, other, at))
  }

  tray.positions().filter(other => counts_against(tray, readings, other, at))
}

fn counts_against(tray: Tray, readings: Readings, other: Int, at: Int) -> Bool {
  require 0 <= other < tray.slots.size
  claim result == defined.counts_against(tray, readings, other, at)

  failure_may_reach(tray, readings, other, at) or loss_leaves_unchecked(tray, readings, other, at)
}

fn failure_may_reach(tray: Tray, readings: Readings, other: Int, at: Int) -> Bool {
  require 0 <= other < tray.slots.size
  claim result == defined.failure_may_reach(tray, readings, other, at)

  sample = tray.sample_at(at) else return false
  vial = tray.slots[other]
  matters = match vial {
    :standard(letter) => letter == sample.standard
    :blank => sample.signal == :faint and other < at
    else => false
  }

  if not matters or readings.get(other) != :failed { return false }
  for between in min(other, at) + 1..max(other, at) {
    invariant every tried in min(other, at) + 1..between {
      tray.slots[tried] != vial or readings.get(tried) != :passed
    }

    if tray.slots[between] == vial and readings.get(between) == :passed { return false }
  }

  true
}

fn failure_must_reach(tray: Tray, readings: Readings, other: Int, at: Int) -> Bool {
  require 0 <= other < tray.slots.size
  claim result == defined.failure_must_reach(tray, readings, other, at)

  if not failure_may_reach(tray, readings, other, at) { return false }
  for between in min(other, at) + 1..max(other, at) {
    if tray.slots[between] == tray.slots[other] and not readings.has(between) { return false }
  }

  true
}

fn loss_leaves_unchecked(tray: Tray, readings: Readings, other: Int, at: Int) -> Bool {
  require 0 <= other < tray.slots.size
  claim result == defined.loss_leaves_unchecked(tray, readings, other, at)

  sample = tray.sample_at(at) else return false
  if readings.get(other) != :lost { return false }
  match tray.slots[other] {
    :blank => sample.signal == :faint and blank_before(tray, at) == other
    :standard(letter) if letter == sample.standard => {
      (nearest, stand_in) = if other < at {
        (standard_before(tray, at, letter), relied_on_before(tray, readings, at, letter))
      } else {
        (standard_after(tray, at, letter), relied_on_after(tray, readings, at, letter))
      }

      has_stand_in = stand_in is some(next) and is_within_count(tray, next, at)
      nearest == other and is_within_count(tray, other, at) and not has_stand_in
    }
    else => false
  }
}

fn is_within_count(tray: Tray, other: Int, at: Int) -> Bool {
  require 0 <= other < tray.slots.size and 0 <= at < tray.slots.size
  claim result == defined.is_within_count(tray, other, at)

  vials_from(tray, min(other, at), max(other, at)) <= tray.method.reach
}
