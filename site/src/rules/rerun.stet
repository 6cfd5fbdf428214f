// Plans a second run, for the samples that the first left without a result to trust.
import ./flags { Problem, breaks_rule, has_every_control }
import ./plans { plan_for }
import ./results { Readings, is_in_doubt, verdict_at }
import ./tray { Tray }
import ./vials { Slot }
import ./weave { ample_room, count_of, room_for }

// The samples that were run, and whose every result is in doubt. One good duplicate is enough to
// spare a sample's other portions.
spec fn is_unsettled(tray: Tray, readings: Readings, id: Int) -> Bool {
  tray.slots.has(:sample(id)) and every at in 0..tray.slots.size {
    if tray.slots[at] == :sample(id) { is_in_doubt(tray, readings, at) }
  }
}

pub fn unsettled(tray: Tray, readings: Readings) -> List<Int> {
  claim every id: Int { result.count_of(id) == Int(is_unsettled(tray, readings, id)) }

  tray.samples.keys().filter(id => is_all_in_doubt(tray, readings, id))
}

fn is_all_in_doubt(tray: Tray, readings: Readings, id: Int) -> Bool {
  claim result == is_unsettled(tray, readings, id)

  vials = tray.positions().filter(at => tray.slots[at] == :sample(id))
  not vials.is_empty() and vials.all(at => verdict_at(tray, readings, at) == :doubtful)
}

// None of these vials breaks a rule, wherever the tray has one.
spec fn are_safe_on(tray: Tray, vials: [Slot]) -> Bool {
  every at in 0..tray.slots.size {
    every problem: Problem {
      not (vials.has(tray.slots[at]) and breaks_rule(tray, at, problem))
    }
  }
}

// A fresh tray, with one vial of each unsettled sample that has a portion left. It's none if no
// layout is found that has them all.
pub fn rerun_of(tray: Tray, readings: Readings) -> Tray? {
  // The two runs together use no more paint than there was.
  claim if result is some(next) {
    every id, sample in tray.samples { tray.loaded(id) + next.loaded(id) <= sample.portions }
  }

  // It leaves out no sample that could have a second chance, and spends no other.
  claim if result is some(next) {
    every id: Int {
      next.loaded(id) == Int(is_unsettled(tray, readings, id) and tray.portions_left(id) > 0)
    }
  }

  claim if result is some(next) { next.holds_the_rest_of(tray) and has_every_control(next) }
  claim if ample_room(tray, repeats(tray, readings)) <= tray.slots.size { result is not none }

  // The harm would be a second chance that's worse than the first. If these samples had no flag
  // then, they have a rerun with none, however tight the room and the time.
  claim if are_safe_on(tray, repeats(tray, readings)) {
    result is some(next) and are_safe_on(next, next.slots)
  }

  (emptied, extra) = (tray.after_run(), repeats(tray, readings))
  prove emptied.sample_vials().is_empty()
  prove every vial in extra { room_for(emptied, vial) == room_for(tray, vial) }
  plan_for(emptied, :reorder, extra)
}

fn repeats(tray: Tray, readings: Readings) -> List<Slot> {
  claim every vial in result { vial is :sample(_) }
  claim every id: Int {
    count_of(result, id) == Int(is_unsettled(tray, readings, id) and tray.portions_left(id) > 0)
  }

  unsettled(tray, readings).filter(id => tray.portions_left(id) > 0).map(id => Slot.sample(id))
}

// The harm would be to count on paint that's gone. Whatever she goes on to load from the rerun's
// shelf, and then from a second rerun's, the three runs use no more than there was at first.
pub proof fn no_portion_is_used_twice(first: Tray, second: Tray, third: Tray) {
  require second.holds_the_rest_of(first) and third.holds_the_rest_of(second)
  claim every id, sample in first.samples {
    first.loaded(id) + second.loaded(id) + third.loaded(id) <= sample.portions
  }
}
