// Why the first run's layout still serves with fewer samples. None of this is built.
part of rerun

spec fn only_takes_out_samples(before: [Slot], after: [Slot]) -> Bool {
  after.size == before.size and every at in 0..before.size {
    after[at] == before[at] or (after[at] == :empty and before[at] is :sample(_))
  }
}

proof fn taking_out_samples_flags_no_other(tray: Tray, next: Tray, at: Int) {
  require next.holds_the_rest_of(tray) and only_takes_out_samples(tray.slots, next.slots)
  require 0 <= at < tray.slots.size

  // It may be another flag, since carryover becomes the lack of a blank once its source is gone.
  claim if breaks_a_rule(next, at) { breaks_a_rule(tray, at) }
}
