// What follows from the rules on results, as more readings come in or when none is lost. None of
// this is built.
part of results

// The rules for a lost reading change no verdict on a tray that has none.
pub proof fn with_nothing_lost_only_flags_and_failures_cast_doubt(
  tray: Tray,
  readings: Readings,
  at: Int,
) {
  require every other: Int { readings.get(other) != :lost }

  spec has_failure = any other in 0..tray.slots.size {
    defined.failure_must_reach(tray, readings, other, at)
  }

  spec lacks_reading = any other in 0..tray.slots.size {
    defined.is_nearest_check(tray, other, at) and not readings.has(other)
  }

  claim if verdict_if_run(tray, readings, at) returns some(verdict) {
    verdict
      == if breaks_a_rule(tray, at) or has_failure {
        Verdict.doubtful
      } else if lacks_reading {
        Verdict.waiting
      } else {
        Verdict.trusted
      }
  }
}

// The harm would be to act on a verdict that the unread vials could still overturn.
pub proof fn only_a_waiting_result_can_change(
  tray: Tray,
  readings: Readings,
  later: Readings,
  at: Int,
) {
  require defined.is_continued_by(readings, later) and tray.sample_at(at) is not none
  claim if defined.verdict_on(tray, readings, at) != :waiting {
    defined.verdict_on(tray, later, at) == defined.verdict_on(tray, readings, at)
  }

  prove every other in 0..tray.slots.size {
    if defined.casts_doubt(tray, readings, other, at) {
      defined.casts_doubt(tray, later, other, at)
    }
  }

  prove if defined.is_in_doubt(tray, readings, at) { defined.is_in_doubt(tray, later, at) }

  if defined.verdict_on(tray, readings, at) != :trusted { return }

  // A trusted result's nearest checks have passed, and they shield it from whatever lies beyond.
  sample = tray.sample_at(at) else return
  before = relied_on_before(tray, readings, at, sample.standard)
  after = relied_on_after(tray, readings, at, sample.standard)
  prove not breaks_rule(tray, at, :no_standard_before)
    and not breaks_rule(tray, at, :no_standard_after)
  prove if sample.signal == :faint { has_passed(readings, blank_before(tray, at)) }
  prove every other in 0..tray.slots.size {
    not defined.loss_leaves_unchecked(tray, later, other, at)
  }

  prove every other in 0..tray.slots.size { not defined.failure_may_reach(tray, later, other, at) }
}

// Or to keep her waiting for a result that nothing could save.
pub proof fn a_waiting_result_is_trusted_if_the_rest_pass(
  tray: Tray,
  readings: Readings,
  later: Readings,
  at: Int,
) {
  require defined.is_continued_by(readings, later) and tray.sample_at(at) is not none
  require every other in 0..tray.slots.size {
    if tray.has_control_at(other) and not readings.has(other) { later.get(other) == :passed }
  }

  claim if defined.verdict_on(tray, readings, at) == :waiting {
    defined.verdict_on(tray, later, at) == :trusted
  }
}
