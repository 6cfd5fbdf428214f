// Why the first run's layout still serves with fewer samples. None of this is built.
part of rerun

spec fn only_takes_out_samples(before: [Slot], after: [Slot]) -> Bool {
  after.size == before.size and every at in 0..before.size {
    after[at] == before[at] or (after[at] == :empty and before[at] is :sample(_))
  }
}

proof fn taking_out_samples_raises_no_flag(tray: Tray, next: Tray, at: Int) {
  require next.holds_the_rest_of(tray) and only_takes_out_samples(tray.slots, next.slots)
  require 0 <= at < tray.slots.size
  claim every problem: Problem {
    if breaks_rule(next, at, problem) { breaks_rule(tray, at, problem) }
  }
}
