// The rules on results, in the plainest words that the prover can read. None of this is built.
// results.stet does the work. A function there that has a namesake here is proved to agree with it.
// `at` is a sample's position, and `other` is that of a vial which may bear on its result.
import ./definitions { distance }
import ./flags { breaks_a_rule }
import ./results { Readings, Verdict }
import ./tray { Tray }
import ./vials { Letter }

// A result that isn't in doubt waits for just as long as a vial that it depends on is unread.
pub spec fn verdict_on(tray: Tray, readings: Readings, at: Int) -> Verdict {
  lacks_reading = any other in 0..tray.slots.size {
    depends_on(tray, readings, other, at) and not readings.has(other)
  }

  if is_in_doubt(tray, readings, at) {
    :doubtful
  } else if lacks_reading {
    :waiting
  } else {
    :trusted
  }
}

pub spec fn is_in_doubt(tray: Tray, readings: Readings, at: Int) -> Bool {
  breaks_a_rule(tray, at)
    or any other in 0..tray.slots.size { casts_doubt(tray, readings, other, at) }
}

// This reading puts the result in doubt, however the unread vials turn out.
pub spec fn casts_doubt(tray: Tray, readings: Readings, other: Int, at: Int) -> Bool {
  failure_must_reach(tray, readings, other, at) or loss_leaves_unchecked(tray, readings, other, at)
}

// This reading counts against the result so far, though an unread vial may yet clear it.
pub spec fn counts_against(tray: Tray, readings: Readings, other: Int, at: Int) -> Bool {
  failure_may_reach(tray, readings, other, at) or loss_leaves_unchecked(tray, readings, other, at)
}

// Nobody knows when a drift or a residue began or ended, so a failure's doubt spreads as far as the
// same vial's next pass.
pub spec fn failure_may_reach(tray: Tray, readings: Readings, other: Int, at: Int) -> Bool {
  is_shielded = any between in 0..tray.slots.size {
    is_nearer_run(tray, between, other, at) and readings.get(between) == :passed
  }

  readings.get(other) == :failed and is_check(tray, other, at) and not is_shielded
}

// No run of the same vial between the two has passed, and none is left to read.
pub spec fn failure_must_reach(tray: Tray, readings: Readings, other: Int, at: Int) -> Bool {
  failure_may_reach(tray, readings, other, at) and every between in 0..tray.slots.size {
    if is_nearer_run(tray, between, other, at) { readings.has(between) }
  }
}

// Only another run on the same side, within the count, can stand in for a lost standard. Nothing
// can for a faint sample's nearest blank, since no other shows what was left just before it.
pub spec fn loss_leaves_unchecked(tray: Tray, readings: Readings, other: Int, at: Int) -> Bool {
  has_stand_in = any next in 0..tray.slots.size {
    (next < at) == (other < at) and could_vouch(tray, next, at) and readings.get(next) != :lost
  }

  readings.get(other) == :lost
    and is_nearest_check(tray, other, at)
    and (tray.slots[other] == :blank or (could_vouch(tray, other, at) and not has_stand_in))
}

// It's a run of the sample's standard on either side, or a blank before a faint sample.
spec fn is_check(tray: Tray, other: Int, at: Int) -> Bool {
  sample = tray.sample_at(at) else return false
  is_its_blank = tray.slots[other] == :blank and other < at and sample.signal == :faint
  tray.slots[other] == :standard(sample.standard) or is_its_blank
}

// The vial at `other` runs again at `between`, which is on the way to the sample.
spec fn is_nearer_run(tray: Tray, between: Int, other: Int, at: Int) -> Bool {
  (other < between < at or at < between < other) and tray.slots[between] == tray.slots[other]
}

pub spec fn is_nearest_check(tray: Tray, other: Int, at: Int) -> Bool {
  is_check(tray, other, at)
    and every between in 0..tray.slots.size { not is_nearer_run(tray, between, other, at) }
}

// A result depends on its nearest checks, and on a standard that stands in for lost ones.
spec fn depends_on(tray: Tray, readings: Readings, other: Int, at: Int) -> Bool {
  stands_in = tray.slots[other] != :blank and every between in 0..tray.slots.size {
    if is_nearer_run(tray, between, other, at) { readings.get(between) == :lost }
  }

  is_nearest_check(tray, other, at) or (is_check(tray, other, at) and stands_in)
}

// It's a run of the sample's own standard, within the count.
pub spec fn could_vouch(tray: Tray, other: Int, at: Int) -> Bool {
  sample = tray.sample_at(at) else return false
  tray.slots[other] == :standard(sample.standard) and is_within_count(tray, other, at)
}

pub spec fn is_within_count(tray: Tray, other: Int, at: Int) -> Bool {
  apart = if other < at { distance(tray, other, at) } else { distance(tray, at, other) }
  apart <= tray.method.reach
}

pub spec fn is_usable(tray: Tray, readings: Readings, other: Int, letter: Letter) -> Bool {
  tray.slots[other] == :standard(letter) and readings.get(other) != :lost
}

// `later` has every one of these readings, and may have more.
pub spec fn is_continued_by(readings: Readings, later: Readings) -> Bool {
  every at: Int { not readings.has(at) or later.get(at) == readings.get(at) }
}

// The rest say what a trusted result needs, for the claims about harm. They use none of the above,
// so that a slip there can't hide in them too.

pub spec fn is_shown_clean(tray: Tray, readings: Readings, at: Int) -> Bool {
  every strong in 0..at {
    if tray.sample_at(strong)?.signal == :strong {
      any other in strong..at {
        tray.slots[other] == :blank and readings.get(other) == :passed
      }
    }
  }
}

pub spec fn follows_a_clean_blank(tray: Tray, readings: Readings, at: Int) -> Bool {
  any blank in 0..at {
    tray.slots[blank] == :blank
      and readings.get(blank) == :passed
      and every later in blank + 1..at { tray.slots[later] != :blank }
  }
}

pub spec fn is_vouched_for(tray: Tray, readings: Readings, at: Int, letter: Letter) -> Bool {
  passed_before = any other in 0..at {
    tray.slots[other] == :standard(letter)
      and readings.get(other) == :passed
      and distance(tray, other, at) <= tray.method.reach
  }

  passed_after = any other in at + 1..tray.slots.size {
    tray.slots[other] == :standard(letter)
      and readings.get(other) == :passed
      and distance(tray, at, other) <= tray.method.reach
  }

  passed_before and passed_after
}
