// Finds everything that would spoil a sample's measurement.
import ./definitions {
  has_blank_before, has_standard_after, has_standard_before, is_layout_of, is_reached_within,
  is_washed_before,
}
import ./tray { Tray }
import ./vials { Letter }

pub type Problem = carryover | no_blank_before | no_standard_before | no_standard_after | degraded

// A problem with the sample at a position.
pub data Flag { at: Int, problem: Problem }

pub spec fn breaks_rule(tray: Tray, at: Int, problem: Problem) -> Bool {
  sample = tray.sample_at(at) else return false
  match problem {
    :carryover => sample.signal == :faint and not is_washed_before(tray, at)
    // Carryover already asks for a blank, so it's the only one of the two that's flagged.
    :no_blank_before =>
      sample.signal == :faint and not has_blank_before(tray, at) and is_washed_before(tray, at)
    :no_standard_before => not has_standard_before(tray, at, sample.standard)
    :no_standard_after => not has_standard_after(tray, at, sample.standard)
    :degraded => sample.keeps_for is some(limit) and not is_reached_within(tray, at, limit)
  }
}

pub spec fn breaks_a_rule(tray: Tray, at: Int) -> Bool {
  any problem: Problem { breaks_rule(tray, at, problem) }
}

pub spec fn breaks_no_rule(tray: Tray) -> Bool {
  every at in 0..tray.slots.size { not breaks_a_rule(tray, at) }
}

// Every sample has its standard on both sides, and every faint one has its blanks.
pub spec fn has_every_control(tray: Tray) -> Bool {
  every at in 0..tray.slots.size {
    every problem: Problem { problem == :degraded or not breaks_rule(tray, at, problem) }
  }
}

// The flags are in run order.
pub fn flags_of(tray: Tray) -> List<Flag> {
  // Every broken rule is flagged, and nothing else is.
  claim every flag: Flag { result.has(flag) == breaks_rule(tray, flag.at, flag.problem) }

  var found = List<Flag>()
  for at in 0..tray.slots.size {
    invariant every flag: Flag {
      found.has(flag) == (flag.at < at and breaks_rule(tray, flag.at, flag.problem))
    }

    found += flags_at(tray, at)
  }

  found
}

pub fn has_no_flag(tray: Tray) -> Bool {
  claim result == breaks_no_rule(tray)

  flags_of(tray).first() is none
}

pub fn flags_at(tray: Tray, at: Int) -> List<Flag> {
  claim every flag: Flag {
    result.has(flag) == (flag.at == at and breaks_rule(tray, at, flag.problem))
  }

  Problem.all.filter(problem => has_problem(tray, at, problem)).map(problem => Flag { at, problem })
}

pub fn has_problem(tray: Tray, at: Int, problem: Problem) -> Bool {
  claim result == breaks_rule(tray, at, problem)

  sample = tray.sample_at(at) else return false
  match problem {
    :carryover => sample.signal == :faint and blanks_owed(tray, at) > 0
    :no_blank_before =>
      sample.signal == :faint and blank_before(tray, at) is none and blanks_owed(tray, at) == 0
    :no_standard_before => not is_covered_before(tray, at, sample.standard)
    :no_standard_after => not is_covered_after(tray, at, sample.standard)
    :degraded => sample.keeps_for is some(limit) and minutes_until(tray, at) > limit
  }
}

pub fn vials_from(tray: Tray, from: Int, to: Int) -> Int {
  tray.slots[from..to].count(slot => slot != :empty)
}

// How long after the run's start the instrument gets to a position.
pub fn minutes_until(tray: Tray, at: Int) -> Int {
  vials_from(tray, 0, at) * tray.method.minutes_per_vial
}

// Even the first sample on a tray waits for its standard, and a faint one for a blank too.
pub fn is_late_even_alone(tray: Tray, id: Int) -> Bool {
  sample = tray.samples.get(id) else return false
  wait = (1 + Int(sample.signal == :faint)) * tray.method.minutes_per_vial
  sample.keeps_for is some(limit) and wait > limit
}

// The harm would be to tell her that a sample can't be measured, when some layout would do.
pub proof fn no_layout_reaches_it_in_time(tray: Tray, plan: Tray, id: Int, at: Int) {
  require is_late_even_alone(tray, id) and is_layout_of(plan, tray)
  require 0 <= at < plan.slots.size and plan.slots[at] == :sample(id)
  claim breaks_a_rule(plan, at)
}

pub fn last_strong_before(tray: Tray, at: Int) -> Int? {
  tray.slots[..at].find_last_where(slot => tray.sample_in(slot)?.signal == :strong)
}

// How many more blanks would have to run before a faint sample was safe at this position.
pub fn blanks_owed(tray: Tray, at: Int) -> Int {
  require 0 <= at <= tray.slots.size
  claim result >= 0 and (result == 0) == is_washed_before(tray, at)

  source = last_strong_before(tray, at) else return 0
  max(tray.method.blanks_needed - tray.slots[source..at].count(slot => slot == :blank), 0)
}

// These find the nearest one, however far away it is.
pub fn blank_before(tray: Tray, at: Int) -> Int? {
  tray.slots[..at].find_last_where(slot => slot == :blank)
}

pub fn standard_before(tray: Tray, at: Int, letter: Letter) -> Int? {
  tray.slots[..at].find_last_where(slot => slot == :standard(letter))
}

pub fn standard_after(tray: Tray, at: Int, letter: Letter) -> Int? {
  at + 1 + (try tray.slots[at + 1..].find(:standard(letter)))
}

pub fn is_covered_before(tray: Tray, at: Int, letter: Letter) -> Bool {
  require 0 <= at < tray.slots.size
  claim result == has_standard_before(tray, at, letter)

  nearest = standard_before(tray, at, letter) else return false
  vials_from(tray, nearest, at) <= tray.method.reach
}

pub fn is_covered_after(tray: Tray, at: Int, letter: Letter) -> Bool {
  require 0 <= at < tray.slots.size
  claim result == has_standard_after(tray, at, letter)

  nearest = standard_after(tray, at, letter) else return false
  vials_from(tray, at, nearest) <= tray.method.reach
}

// The harm, from the analyst's side: if all that parts a faint sample from a strong one is a row of
// empty positions, of any length, she's warned.
pub proof fn a_gap_is_no_blank(tray: Tray, strong: Int, faint: Int) {
  require 0 <= strong < faint < tray.slots.size
  require tray.sample_at(strong)?.signal == :strong and tray.sample_at(faint)?.signal == :faint
  require every at in strong + 1..faint { tray.slots[at] == :empty }
  claim if flags_of(tray) returns found { found.has(Flag { at: faint, problem: :carryover }) }
}
