// Works out which results can be relied on, once the standards and the blanks have been read.
import ./definitions { distance }
import ./flags { Problem, blank_before, breaks_rule, has_problem, standard_after, standard_before }
import ./tray { Tray }
import ./vials { Letter }

// A blank passes if it's clean.
pub type Reading = passed | failed

// By position. A vial that hasn't been read yet has no entry.
pub type Readings = Map<Int, Reading>

pub table Verdict | label: Str {
  doubtful        | "In doubt"
  waiting         | "Waiting"
  trusted         | "Trusted"
}

// This is none for a position that has no sample.
pub fn verdict_at(tray: Tray, readings: Readings, at: Int) -> Verdict? {
  claim (result is none) == (tray.sample_at(at) is none)
  claim (result == :doubtful) == is_in_doubt(tray, readings, at)
  claim if result is some(verdict) { verdict == verdict_on(tray, readings, at) }

  // The harm would be to trust a result that no standard vouches for.
  claim if result == :trusted and tray.sample_at(at) is some(sample) {
    is_vouched_for(tray, readings, at, sample.standard)
  }

  // Or to trust a faint sample before a blank has shown that a strong one's residue is gone.
  claim if result == :trusted and tray.sample_at(at)?.signal == :faint {
    is_shown_clean(tray, readings, at)
  }

  // Or to trust one, even with no strong sample, unless the last blank before it was clean.
  claim if result == :trusted and tray.sample_at(at)?.signal == :faint {
    follows_a_clean_blank(tray, readings, at)
  }

  // Or to keep her waiting when there's nothing left to read.
  claim if result == :waiting {
    any other in 0..tray.slots.size { tray.has_control_at(other) and not readings.has(other) }
  }

  sample = try tray.sample_at(at)
  if Problem.all.any(problem => has_problem(tray, at, problem)) { return :doubtful }
  if culprits(tray, readings, at).first() is not none { return :doubtful }
  before = standard_before(tray, at, sample.standard)
  after = standard_after(tray, at, sample.standard)
  is_clean = sample.signal != :faint or has_passed(readings, blank_before(tray, at))
  if is_clean and has_passed(readings, before) and has_passed(readings, after) {
    :trusted
  } else {
    :waiting
  }
}

fn has_passed(readings: Readings, position: Int?) -> Bool {
  position is some(at) and readings.get(at) == :passed
}

// The positions of the failed standards and blanks that put this result in doubt.
pub fn culprits(tray: Tray, readings: Readings, at: Int) -> List<Int> {
  claim every other: Int {
    result.has(other) == (0 <= other < tray.slots.size and casts_doubt(tray, readings, other, at))
  }

  tray.positions().filter(other => is_culprit(tray, readings, other, at))
}

pub fn is_culprit(tray: Tray, readings: Readings, other: Int, at: Int) -> Bool {
  require 0 <= other < tray.slots.size
  claim result == casts_doubt(tray, readings, other, at)

  sample = tray.sample_at(at) else return false
  vial = tray.slots[other]
  matters = match vial {
    :standard(letter) => letter == sample.standard
    :blank => sample.signal == :faint and other < at
    else => false
  }

  if not matters or readings.get(other) != :failed { return false }
  for between in min(other, at) + 1..max(other, at) {
    if tray.slots[between] == vial and readings.get(between) == :passed { return false }
  }

  true
}

// A result that isn't in doubt waits for just as long as a vial that it depends on is unread.
pub spec fn verdict_on(tray: Tray, readings: Readings, at: Int) -> Verdict {
  lacks_reading = any other in 0..tray.slots.size {
    depends_on(tray, at, other) and not readings.has(other)
  }

  if is_in_doubt(tray, readings, at) {
    :doubtful
  } else if lacks_reading {
    :waiting
  } else {
    :trusted
  }
}

// A result is in doubt just when it was flagged, or a failure reaches it.
pub spec fn is_in_doubt(tray: Tray, readings: Readings, at: Int) -> Bool {
  was_flagged = any problem: Problem { breaks_rule(tray, at, problem) }
  was_flagged or any other in 0..tray.slots.size { casts_doubt(tray, readings, other, at) }
}

// Nobody knows when a drift began or ended, so a failed standard's doubt spreads both ways, as far
// as the same standard's next pass. A dirty blank's spreads forward, and only to faint samples.
spec fn casts_doubt(tray: Tray, readings: Readings, failure: Int, at: Int) -> Bool {
  sample = tray.sample_at(at) else return false
  vial = tray.slots[failure]
  is_dirty_blank = vial == :blank and failure < at and sample.signal == :faint
  is_shielded = any between in 0..tray.slots.size {
    (failure < between < at or at < between < failure)
      and tray.slots[between] == vial
      and readings.get(between) == :passed
  }

  readings.get(failure) == :failed
    and (vial == :standard(sample.standard) or is_dirty_blank)
    and not is_shielded
}

// A result depends on the nearest run of its standard on each side. A faint one also depends on the
// nearest blank before it.
spec fn depends_on(tray: Tray, at: Int, other: Int) -> Bool {
  sample = tray.sample_at(at) else return false
  vial = tray.slots[other]
  is_its_blank = vial == :blank and other < at and sample.signal == :faint
  is_nearest = every between in 0..tray.slots.size {
    if other < between < at or at < between < other { tray.slots[between] != vial }
  }

  (vial == :standard(sample.standard) or is_its_blank) and is_nearest
}

spec fn is_shown_clean(tray: Tray, readings: Readings, at: Int) -> Bool {
  every strong in 0..at {
    if tray.sample_at(strong)?.signal == :strong {
      any other in strong..at {
        tray.slots[other] == :blank and readings.get(other) == :passed
      }
    }
  }
}

spec fn follows_a_clean_blank(tray: Tray, readings: Readings, at: Int) -> Bool {
  any blank in 0..at {
    tray.slots[blank] == :blank
      and readings.get(blank) == :passed
      and every later in blank + 1..at { tray.slots[later] != :blank }
  }
}

spec fn is_vouched_for(tray: Tray, readings: Readings, at: Int, letter: Letter) -> Bool {
  passed_before = any other in 0..at {
    tray.slots[other] == :standard(letter)
      and readings.get(other) == :passed
      and distance(tray, other, at) <= tray.method.reach
  }

  passed_after = any other in at + 1..tray.slots.size {
    tray.slots[other] == :standard(letter)
      and readings.get(other) == :passed
      and distance(tray, at, other) <= tray.method.reach
  }

  passed_before and passed_after
}
