// Why the first run's layout still serves with fewer samples. None of this is built.
part of rerun

spec fn only_takes_out_samples(before: [Slot], after: [Slot]) -> Bool {
  after.size == before.size and every at in 0..before.size {
    after[at] == before[at] or (after[at] == :empty and before[at] is :sample(_))
  }
}

spec fn is_flagged_at(tray: Tray, at: Int) -> Bool {
  any problem: Problem { breaks_rule(tray, at, problem) }
}

proof fn taking_out_samples_flags_no_other(tray: Tray, next: Tray, at: Int) {
  require next.holds_the_rest_of(tray) and only_takes_out_samples(tray.slots, next.slots)
  require 0 <= at < tray.slots.size

  // It may be another flag, since carryover becomes the lack of a blank once its source is gone.
  claim if is_flagged_at(next, at) { is_flagged_at(tray, at) }
}
