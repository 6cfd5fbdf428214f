// Works out which results can be relied on, once the standards and the blanks have been read.
import ./definitions { distance }
import ./flags {
  Problem, blank_before, breaks_rule, has_problem, standard_after, standard_before, vials_from,
}
import ./tray { Tray }
import ./vials { Letter }

// A blank passes if it's clean. A reading is lost if the vial ran, but its data can't be read.
pub type Reading = passed | failed | lost

// By position. A vial that hasn't been read yet has no entry.
pub type Readings = Map<Int, Reading>

pub table Verdict | label: Str {
  doubtful        | "In doubt"
  waiting         | "Waiting"
  trusted         | "Trusted"
}

// This is none for a position that has no sample.
pub fn verdict_at(tray: Tray, readings: Readings, at: Int) -> Verdict? {
  claim (result is none) == (tray.sample_at(at) is none)
  claim (result == :doubtful) == is_in_doubt(tray, readings, at)
  claim if result is some(verdict) { verdict == verdict_on(tray, readings, at) }

  // The harm would be to trust a result that no standard vouches for.
  claim if result == :trusted and tray.sample_at(at) is some(sample) {
    is_vouched_for(tray, readings, at, sample.standard)
  }

  // Or to trust a faint sample before a blank has shown that a strong one's residue is gone.
  claim if result == :trusted and tray.sample_at(at)?.signal == :faint {
    is_shown_clean(tray, readings, at)
  }

  // Or to trust one, even with no strong sample, unless the last blank before it was clean.
  claim if result == :trusted and tray.sample_at(at)?.signal == :faint {
    follows_a_clean_blank(tray, readings, at)
  }

  // Or to keep her waiting when there's nothing left to read.
  claim if result == :waiting {
    any other in 0..tray.slots.size { tray.has_control_at(other) and not readings.has(other) }
  }

  // Or to keep her waiting for a vial that's lost, or for one too far away to vouch for the result.
  claim if result == :waiting {
    any other in 0..tray.slots.size {
      not readings.has(other)
        and (could_vouch(tray, other, at)
          or (tray.slots[other] == :blank and is_nearest_check(tray, at, other)))
    }
  }

  // Or to spend paint on a rerun for a lost reading, when nothing failed and its checks have
  // passed.
  claim if tray.sample_at(at) is some(sample) and result == :doubtful {
    (any problem: Problem { breaks_rule(tray, at, problem) })
      or (any other in 0..tray.slots.size { readings.get(other) == :failed })
      or not is_vouched_for(tray, readings, at, sample.standard)
      or (sample.signal == :faint and not follows_a_clean_blank(tray, readings, at))
  }

  sample = try tray.sample_at(at)
  if Problem.all.any(problem => has_problem(tray, at, problem)) { return :doubtful }
  if culprits(tray, readings, at).any(other => not could_be_cleared(tray, readings, other, at)) {
    return :doubtful
  }

  before = relied_on_before(tray, readings, at, sample.standard)
  after = relied_on_after(tray, readings, at, sample.standard)
  is_clean = sample.signal != :faint or has_passed(readings, blank_before(tray, at))
  if is_clean and has_passed(readings, before) and has_passed(readings, after) {
    :trusted
  } else {
    :waiting
  }
}

fn has_passed(readings: Readings, position: Int?) -> Bool {
  position is some(at) and readings.get(at) == :passed
}

// These find the nearest run of a standard whose reading isn't lost, however far away it is.
fn relied_on_before(tray: Tray, readings: Readings, at: Int, letter: Letter) -> Int? {
  require 0 <= at < tray.slots.size
  claim if result is some(found) { 0 <= found < at and is_usable(tray, readings, found, letter) }
  claim every other in 0..at {
    if is_usable(tray, readings, other, letter) {
      result is some(found)
        and other <= found
        and distance(tray, found, at) <= distance(tray, other, at)
    }
  }

  for other in reverse 0..at {
    if tray.slots[other] == :standard(letter) and readings.get(other) != :lost { return other }
  }

  none
}

fn relied_on_after(tray: Tray, readings: Readings, at: Int, letter: Letter) -> Int? {
  require 0 <= at < tray.slots.size
  claim if result is some(found) {
    at < found < tray.slots.size and is_usable(tray, readings, found, letter)
  }

  claim every other in at + 1..tray.slots.size {
    if is_usable(tray, readings, other, letter) {
      result is some(found)
        and found <= other
        and distance(tray, at, found) <= distance(tray, at, other)
    }
  }

  for other in at + 1..tray.slots.size {
    if tray.slots[other] == :standard(letter) and readings.get(other) != :lost { return other }
  }

  none
}

spec fn is_usable(tray: Tray, readings: Readings, at: Int, letter: Letter) -> Bool {
  tray.slots[at] == :standard(letter) and readings.get(at) != :lost
}

// The positions of the failed or lost standards and blanks that count against this result so far.
pub fn culprits(tray: Tray, readings: Readings, at: Int) -> List<Int> {
  claim every other: Int {
    result.has(other) == (0 <= other < tray.slots.size and casts_doubt(tray, readings, other, at))
  }

  tray.positions().filter(other => is_culprit(tray, readings, other, at))
}

pub fn is_culprit(tray: Tray, readings: Readings, other: Int, at: Int) -> Bool {
  require 0 <= other < tray.slots.size
  claim result == casts_doubt(tray, readings, other, at)

  is_telling_failure(tray, readings, other, at) or is_telling_loss(tray, readings, other, at)
}

fn is_telling_failure(tray: Tray, readings: Readings, other: Int, at: Int) -> Bool {
  require 0 <= other < tray.slots.size
  claim result == failure_reaches(tray, readings, other, at)

  sample = tray.sample_at(at) else return false
  vial = tray.slots[other]
  matters = match vial {
    :standard(letter) => letter == sample.standard
    :blank => sample.signal == :faint and other < at
    else => false
  }

  if not matters or readings.get(other) != :failed { return false }
  for between in min(other, at) + 1..max(other, at) {
    if tray.slots[between] == vial and readings.get(between) == :passed { return false }
  }

  true
}

fn could_be_cleared(tray: Tray, readings: Readings, other: Int, at: Int) -> Bool {
  require 0 <= other < tray.slots.size and 0 <= at < tray.slots.size
  claim result == may_yet_be_shielded(tray, readings, other, at)

  if readings.get(other) != :failed { return false }
  for between in min(other, at) + 1..max(other, at) {
    if tray.slots[between] == tray.slots[other] and not readings.has(between) { return true }
  }

  false
}

fn is_telling_loss(tray: Tray, readings: Readings, other: Int, at: Int) -> Bool {
  require 0 <= other < tray.slots.size
  claim result == loss_leaves_unchecked(tray, readings, other, at)

  sample = tray.sample_at(at) else return false
  if readings.get(other) != :lost { return false }
  match tray.slots[other] {
    :blank => sample.signal == :faint and blank_before(tray, at) == other
    :standard(letter) if letter == sample.standard => {
      (nearest, stand_in) = if other < at {
        (standard_before(tray, at, letter), relied_on_before(tray, readings, at, letter))
      } else {
        (standard_after(tray, at, letter), relied_on_after(tray, readings, at, letter))
      }

      has_stand_in = stand_in is some(next) and is_within_count(tray, next, at)
      nearest == other and is_within_count(tray, other, at) and not has_stand_in
    }
    else => false
  }
}

fn is_within_count(tray: Tray, other: Int, at: Int) -> Bool {
  require 0 <= other < tray.slots.size and 0 <= at < tray.slots.size
  claim result == (apart(tray, other, at) <= tray.method.reach)

  vials_from(tray, min(other, at), max(other, at)) <= tray.method.reach
}

// A result that isn't in doubt waits for just as long as a vial that it depends on is unread.
pub spec fn verdict_on(tray: Tray, readings: Readings, at: Int) -> Verdict {
  lacks_reading = any other in 0..tray.slots.size {
    depends_on(tray, readings, at, other) and not readings.has(other)
  }

  if is_in_doubt(tray, readings, at) {
    :doubtful
  } else if lacks_reading {
    :waiting
  } else {
    :trusted
  }
}

// A result is in doubt just when it was flagged, a failure reaches it that no unread vial could
// stop, or a lost reading leaves it unchecked.
pub spec fn is_in_doubt(tray: Tray, readings: Readings, at: Int) -> Bool {
  was_flagged = any problem: Problem { breaks_rule(tray, at, problem) }
  was_flagged or any other in 0..tray.slots.size {
    casts_doubt(tray, readings, other, at) and not may_yet_be_shielded(tray, readings, other, at)
  }
}

// An unread run of the vial that failed lies between the two, and its pass would stop the doubt.
spec fn may_yet_be_shielded(tray: Tray, readings: Readings, failure: Int, at: Int) -> Bool {
  readings.get(failure) == :failed and any between in 0..tray.slots.size {
    (failure < between < at or at < between < failure)
      and tray.slots[between] == tray.slots[failure]
      and not readings.has(between)
  }
}

spec fn casts_doubt(tray: Tray, readings: Readings, other: Int, at: Int) -> Bool {
  failure_reaches(tray, readings, other, at) or loss_leaves_unchecked(tray, readings, other, at)
}

// Nobody knows when a drift began or ended, so a failed standard's doubt spreads both ways, as far
// as the same standard's next pass. A dirty blank's spreads forward, and only to faint samples.
spec fn failure_reaches(tray: Tray, readings: Readings, failure: Int, at: Int) -> Bool {
  sample = tray.sample_at(at) else return false
  vial = tray.slots[failure]
  is_dirty_blank = vial == :blank and failure < at and sample.signal == :faint
  is_shielded = any between in 0..tray.slots.size {
    (failure < between < at or at < between < failure)
      and tray.slots[between] == vial
      and readings.get(between) == :passed
  }

  readings.get(failure) == :failed
    and (vial == :standard(sample.standard) or is_dirty_blank)
    and not is_shielded
}

// Only another run on the same side, within the count, can stand in for a lost standard. Nothing
// can for a faint sample's nearest blank, since no other shows what was left just before it.
spec fn loss_leaves_unchecked(tray: Tray, readings: Readings, loss: Int, at: Int) -> Bool {
  has_stand_in = any other in 0..tray.slots.size {
    (other < at) == (loss < at) and could_vouch(tray, other, at) and readings.get(other) != :lost
  }

  readings.get(loss) == :lost
    and is_nearest_check(tray, at, loss)
    and (tray.slots[loss] == :blank or (could_vouch(tray, loss, at) and not has_stand_in))
}

// It's the nearest run of the sample's standard on one side, or a faint one's nearest blank before.
spec fn is_nearest_check(tray: Tray, at: Int, other: Int) -> Bool {
  sample = tray.sample_at(at) else return false
  vial = tray.slots[other]
  is_its_blank = vial == :blank and other < at and sample.signal == :faint
  is_nearest = every between in 0..tray.slots.size {
    if other < between < at or at < between < other { tray.slots[between] != vial }
  }

  (vial == :standard(sample.standard) or is_its_blank) and is_nearest
}

// It's a run of the sample's own standard, within the count.
spec fn could_vouch(tray: Tray, other: Int, at: Int) -> Bool {
  sample = tray.sample_at(at) else return false
  tray.slots[other] == :standard(sample.standard) and apart(tray, other, at) <= tray.method.reach
}

spec fn apart(tray: Tray, other: Int, at: Int) -> Int {
  if other < at { distance(tray, other, at) } else { distance(tray, at, other) }
}

// A result depends on the nearest run of its standard on each side, and on the next if that one's
// lost. A faint one also depends on the nearest blank before it.
spec fn depends_on(tray: Tray, readings: Readings, at: Int, other: Int) -> Bool {
  sample = tray.sample_at(at) else return false
  vial = tray.slots[other]
  is_its_blank = vial == :blank and other < at and sample.signal == :faint
  is_nearest = every between in 0..tray.slots.size {
    if other < between < at or at < between < other {
      tray.slots[between] != vial or (vial != :blank and readings.get(between) == :lost)
    }
  }

  (vial == :standard(sample.standard) or is_its_blank) and is_nearest
}

// With nothing lost, only flags and failures cast doubt, and a result waits for its nearest checks.
pub proof fn a_tray_with_no_loss_is_judged_as_before(tray: Tray, readings: Readings, at: Int) {
  require every other: Int { readings.get(other) != :lost }

  spec was_flagged = any problem: Problem { breaks_rule(tray, at, problem) }
  claim if verdict_at(tray, readings, at) returns some(verdict) {
    verdict
      == if was_flagged or any other in 0..tray.slots.size {
        failure_reaches(tray, readings, other, at)
          and not may_yet_be_shielded(tray, readings, other, at)
      } {
        Verdict.doubtful
      } else if any other in 0..tray.slots.size {
        is_nearest_check(tray, at, other) and not readings.has(other)
      } {
        Verdict.waiting
      } else {
        Verdict.trusted
      }
  }
}

// `later` has every one of these readings, and may have more.
pub spec fn is_continued_by(readings: Readings, later: Readings) -> Bool {
  every at: Int { not readings.has(at) or later.get(at) == readings.get(at) }
}

// The harm would be to act on a verdict that the unread vials could still overturn.
pub proof fn only_a_waiting_result_can_change(
  tray: Tray,
  readings: Readings,
  later: Readings,
  at: Int,
) {
  require is_continued_by(readings, later) and tray.sample_at(at) is not none
  claim if verdict_on(tray, readings, at) != :waiting {
    verdict_on(tray, later, at) == verdict_on(tray, readings, at)
  }

  prove every other in 0..tray.slots.size {
    if casts_doubt(tray, readings, other, at)
        and not may_yet_be_shielded(tray, readings, other, at) {
      casts_doubt(tray, later, other, at) and not may_yet_be_shielded(tray, later, other, at)
    }
  }

  prove if is_in_doubt(tray, readings, at) { is_in_doubt(tray, later, at) }

  if verdict_on(tray, readings, at) != :trusted { return }

  // A trusted result's nearest checks have passed, and they shield it from whatever lies beyond.
  sample = tray.sample_at(at) else return
  before = relied_on_before(tray, readings, at, sample.standard)
  after = relied_on_after(tray, readings, at, sample.standard)
  prove not breaks_rule(tray, at, :no_standard_before)
    and not breaks_rule(tray, at, :no_standard_after)
  prove if sample.signal == :faint { has_passed(readings, blank_before(tray, at)) }
  prove every other in 0..tray.slots.size { not loss_leaves_unchecked(tray, later, other, at) }
  prove every other in 0..tray.slots.size { not failure_reaches(tray, later, other, at) }
}

// Or to keep her waiting for a result that nothing could save.
pub proof fn a_waiting_result_is_trusted_if_the_rest_pass(
  tray: Tray,
  readings: Readings,
  later: Readings,
  at: Int,
) {
  require is_continued_by(readings, later) and tray.sample_at(at) is not none
  require every other in 0..tray.slots.size {
    if tray.has_control_at(other) and not readings.has(other) { later.get(other) == :passed }
  }

  claim if verdict_on(tray, readings, at) == :waiting { verdict_on(tray, later, at) == :trusted }
}

spec fn is_shown_clean(tray: Tray, readings: Readings, at: Int) -> Bool {
  every strong in 0..at {
    if tray.sample_at(strong)?.signal == :strong {
      any other in strong..at {
        tray.slots[other] == :blank and readings.get(other) == :passed
      }
    }
  }
}

spec fn follows_a_clean_blank(tray: Tray, readings: Readings, at: Int) -> Bool {
  any blank in 0..at {
    tray.slots[blank] == :blank
      and readings.get(blank) == :passed
      and every later in blank + 1..at { tray.slots[later] != :blank }
  }
}

spec fn is_vouched_for(tray: Tray, readings: Readings, at: Int, letter: Letter) -> Bool {
  passed_before = any other in 0..at {
    tray.slots[other] == :standard(letter)
      and readings.get(other) == :passed
      and distance(tray, other, at) <= tray.method.reach
  }

  passed_after = any other in at + 1..tray.slots.size {
    tray.slots[other] == :standard(letter)
      and readings.get(other) == :passed
      and distance(tray, at, other) <= tray.method.reach
  }

  passed_before and passed_after
}
