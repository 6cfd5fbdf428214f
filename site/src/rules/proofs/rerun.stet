// Why the first run's layout still serves with fewer samples. None of this is built.
part of rerun

spec fn only_takes_out_samples(before: [Slot], after: [Slot]) -> Bool {
  after.size == before.size and every at in 0..before.size {
    after[at] == before[at] or (after[at] == :empty and before[at] is :sample(_))
  }
}

proof fn a_stretch_only_shortens(before: [Slot], after: [Slot], from: Int, to: Int) {
  require only_takes_out_samples(before, after) and 0 <= from <= to <= before.size
  claim after[from..to].count(slot => slot != :empty)
    <= before[from..to].count(slot => slot != :empty)
  claim after[from..to].count(slot => slot == :blank)
    == before[from..to].count(slot => slot == :blank)

  if from < to { a_stretch_only_shortens(before, after, from, to - 1) }
}

proof fn taking_out_samples_raises_no_flag(tray: Tray, next: Tray, at: Int) {
  require next.holds_the_rest_of(tray) and only_takes_out_samples(tray.slots, next.slots)
  require 0 <= at < tray.slots.size
  claim every problem: Problem {
    if breaks_rule(next, at, problem) { breaks_rule(tray, at, problem) }
  }

  prove every other in 0..=at {
    next.slots[other..at].count(slot => slot != :empty)
        <= tray.slots[other..at].count(slot => slot != :empty)
      and next.slots[other..at].count(slot => slot == :blank)
        == tray.slots[other..at].count(slot => slot == :blank)
  } by {
    a_stretch_only_shortens(tray.slots, next.slots, other, at)
  }

  prove every other in at..tray.slots.size {
    next.slots[at..other].count(slot => slot != :empty)
      <= tray.slots[at..other].count(slot => slot != :empty)
  } by {
    a_stretch_only_shortens(tray.slots, next.slots, at, other)
  }
}
