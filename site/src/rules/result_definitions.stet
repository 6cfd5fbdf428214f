// The rules on results, in the plainest words that the prover can read. None of this is built.
// results.stet does the work, and is proved to agree with it.
import ./definitions { distance }
import ./flags { Problem, breaks_rule }
import ./results { Readings, Verdict }
import ./tray { Tray }
import ./vials { Letter }

// A result that isn't in doubt waits for just as long as a vial that it depends on is unread.
pub spec fn verdict_on(tray: Tray, readings: Readings, at: Int) -> Verdict {
  lacks_reading = any other in 0..tray.slots.size {
    depends_on(tray, readings, at, other) and not readings.has(other)
  }

  if is_in_doubt(tray, readings, at) {
    :doubtful
  } else if lacks_reading {
    :waiting
  } else {
    :trusted
  }
}

// A result is in doubt just when it was flagged, a failure reaches it that no unread vial could
// stop, or a lost reading leaves it unchecked.
pub spec fn is_in_doubt(tray: Tray, readings: Readings, at: Int) -> Bool {
  was_flagged = any problem: Problem { breaks_rule(tray, at, problem) }
  was_flagged or any other in 0..tray.slots.size {
    casts_doubt(tray, readings, other, at) and not may_yet_be_shielded(tray, readings, other, at)
  }
}

// An unread run of the vial that failed lies between the two, and its pass would stop the doubt.
pub spec fn may_yet_be_shielded(tray: Tray, readings: Readings, failure: Int, at: Int) -> Bool {
  readings.get(failure) == :failed and any between in 0..tray.slots.size {
    (failure < between < at or at < between < failure)
      and tray.slots[between] == tray.slots[failure]
      and not readings.has(between)
  }
}

pub spec fn casts_doubt(tray: Tray, readings: Readings, other: Int, at: Int) -> Bool {
  failure_reaches(tray, readings, other, at) or loss_leaves_unchecked(tray, readings, other, at)
}

// Nobody knows when a drift began or ended, so a failed standard's doubt spreads both ways, as far
// as the same standard's next pass. A dirty blank's spreads forward, and only to faint samples.
pub spec fn failure_reaches(tray: Tray, readings: Readings, failure: Int, at: Int) -> Bool {
  sample = tray.sample_at(at) else return false
  vial = tray.slots[failure]
  is_dirty_blank = vial == :blank and failure < at and sample.signal == :faint
  is_shielded = any between in 0..tray.slots.size {
    (failure < between < at or at < between < failure)
      and tray.slots[between] == vial
      and readings.get(between) == :passed
  }

  readings.get(failure) == :failed
    and (vial == :standard(sample.standard) or is_dirty_blank)
    and not is_shielded
}

// Only another run on the same side, within the count, can stand in for a lost standard. Nothing
// can for a faint sample's nearest blank, since no other shows what was left just before it.
pub spec fn loss_leaves_unchecked(tray: Tray, readings: Readings, loss: Int, at: Int) -> Bool {
  has_stand_in = any other in 0..tray.slots.size {
    (other < at) == (loss < at) and could_vouch(tray, other, at) and readings.get(other) != :lost
  }

  readings.get(loss) == :lost
    and is_nearest_check(tray, at, loss)
    and (tray.slots[loss] == :blank or (could_vouch(tray, loss, at) and not has_stand_in))
}

// It's the nearest run of the sample's standard on one side, or a faint one's nearest blank before.
pub spec fn is_nearest_check(tray: Tray, at: Int, other: Int) -> Bool {
  sample = tray.sample_at(at) else return false
  vial = tray.slots[other]
  is_its_blank = vial == :blank and other < at and sample.signal == :faint
  is_nearest = every between in 0..tray.slots.size {
    if other < between < at or at < between < other { tray.slots[between] != vial }
  }

  (vial == :standard(sample.standard) or is_its_blank) and is_nearest
}

// It's a run of the sample's own standard, within the count.
pub spec fn could_vouch(tray: Tray, other: Int, at: Int) -> Bool {
  sample = tray.sample_at(at) else return false
  tray.slots[other] == :standard(sample.standard) and apart(tray, other, at) <= tray.method.reach
}

pub spec fn apart(tray: Tray, other: Int, at: Int) -> Int {
  if other < at { distance(tray, other, at) } else { distance(tray, at, other) }
}

// A result depends on the nearest run of its standard on each side, and on the next if that one's
// lost. A faint one also depends on the nearest blank before it.
pub spec fn depends_on(tray: Tray, readings: Readings, at: Int, other: Int) -> Bool {
  sample = tray.sample_at(at) else return false
  vial = tray.slots[other]
  is_its_blank = vial == :blank and other < at and sample.signal == :faint
  is_nearest = every between in 0..tray.slots.size {
    if other < between < at or at < between < other {
      tray.slots[between] != vial or (vial != :blank and readings.get(between) == :lost)
    }
  }

  (vial == :standard(sample.standard) or is_its_blank) and is_nearest
}

pub spec fn is_usable(tray: Tray, readings: Readings, at: Int, letter: Letter) -> Bool {
  tray.slots[at] == :standard(letter) and readings.get(at) != :lost
}

// `later` has every one of these readings, and may have more.
pub spec fn is_continued_by(readings: Readings, later: Readings) -> Bool {
  every at: Int { not readings.has(at) or later.get(at) == readings.get(at) }
}

pub spec fn is_shown_clean(tray: Tray, readings: Readings, at: Int) -> Bool {
  every strong in 0..at {
    if tray.sample_at(strong)?.signal == :strong {
      any other in strong..at {
        tray.slots[other] == :blank and readings.get(other) == :passed
      }
    }
  }
}

pub spec fn follows_a_clean_blank(tray: Tray, readings: Readings, at: Int) -> Bool {
  any blank in 0..at {
    tray.slots[blank] == :blank
      and readings.get(blank) == :passed
      and every later in blank + 1..at { tray.slots[later] != :blank }
  }
}

pub spec fn is_vouched_for(tray: Tray, readings: Readings, at: Int, letter: Letter) -> Bool {
  passed_before = any other in 0..at {
    tray.slots[other] == :standard(letter)
      and readings.get(other) == :passed
      and distance(tray, other, at) <= tray.method.reach
  }

  passed_after = any other in at + 1..tray.slots.size {
    tray.slots[other] == :standard(letter)
      and readings.get(other) == :passed
      and distance(tray, at, other) <= tray.method.reach
  }

  passed_before and passed_after
}
