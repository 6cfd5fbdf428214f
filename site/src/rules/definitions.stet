// The brief's rules, in the plainest words that the prover can read. None of this is built. The
// code that does the work is proved to agree with it.
import ./tray { Tray }
import ./vials { Letter, Slot }

// How many vials run from one position up to another, which isn't counted.
pub spec fn distance(tray: Tray, from: Int, to: Int) -> Int {
  tray.slots[from..to].count(slot => slot != :empty)
}

pub spec fn has_standard_before(tray: Tray, at: Int, letter: Letter) -> Bool {
  any other in 0..at {
    tray.slots[other] == :standard(letter) and distance(tray, other, at) <= tray.method.reach
  }
}

pub spec fn has_standard_after(tray: Tray, at: Int, letter: Letter) -> Bool {
  any other in at + 1..tray.slots.size {
    tray.slots[other] == :standard(letter) and distance(tray, at, other) <= tray.method.reach
  }
}

// Only real blanks count, and not empty positions, standards or other samples.
pub spec fn is_washed_before(tray: Tray, at: Int) -> Bool {
  every other in 0..at {
    if tray.sample_at(other) is some(sample) and sample.signal == :strong {
      tray.slots[other..at].count(slot => slot == :blank) >= tray.method.blanks_needed
    }
  }
}

pub spec fn has_blank_before(tray: Tray, at: Int) -> Bool {
  any other in 0..at { tray.slots[other] == :blank }
}

pub spec fn is_reached_within(tray: Tray, at: Int, minutes: Int) -> Bool {
  distance(tray, 0, at) * tray.method.minutes_per_vial <= minutes
}

// The two trays differ only in what's loaded.
pub spec fn is_layout_of(plan: Tray, tray: Tray) -> Bool {
  identical(plan.samples, tray.samples)
    and plan.method == tray.method
    and plan.slots.size == tray.slots.size
}

// What the instrument measures in these positions, in order.
pub spec fn vials_in(slots: [Slot]) -> [Slot] { slots.filter(slot => slot != :empty) }

// `after` has all that `before` has, in the same order, and anything else is a blank or a standard.
pub spec fn only_adds_controls(before: [Slot], after: [Slot]) -> Bool {
  last = after.last() else return before.is_empty()
  rest = after[..after.size - 1]
  was_there = before.last() == last and only_adds_controls(before[..before.size - 1], rest)
  was_there or (last is :blank | :standard(_) and only_adds_controls(before, rest))
}

pub proof fn adding_controls_moves_no_sample(before: [Slot], after: [Slot]) {
  require only_adds_controls(before, after)
  claim after.filter(slot => slot is :sample(_)) == before.filter(slot => slot is :sample(_))
  claim after.has(:empty) == before.has(:empty)

  if after.is_empty() { return }
  rest = after[..after.size - 1]
  if before.last() == after.last() and only_adds_controls(before[..before.size - 1], rest) {
    adding_controls_moves_no_sample(before[..before.size - 1], rest)
  } else {
    adding_controls_moves_no_sample(before, rest)
  }
}
