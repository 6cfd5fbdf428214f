// Plans a second run, for the samples that the first left without a result to trust.
import ./flags {
  breaks_a_rule, breaks_no_rule, flags_of, has_every_control, has_no_flag, is_late_even_alone,
}
import ./job { Job }
import ./plans { plan_for }
import ./standing { has_only_doubt, spared_by }
import ./tray { Tray }
import ./vials { Slot }
import ./weave { ample_room, count_of, has_faint, room_for }

part proofs/rerun

// The sample was on the tray that has just been run, and its every result in the job is in doubt.
spec fn is_unsettled(job: Job, id: Int) -> Bool {
  run = job.current()
  run.has_been_run() and run.tray.loaded(id) > 0 and has_only_doubt(job.runs, id)
}

pub spec fn is_repeatable(job: Job, id: Int) -> Bool {
  tray = job.current().tray
  is_unsettled(job, id) and tray.portions_left(id) > 0 and not is_late_even_alone(tray, id)
}

// Each unsettled sample is in one of these lists. A rerun takes the first.
pub data Unsettled { repeatable: List<Int>, late_even_alone: List<Int>, spent: List<Int> }

pub fn unsettled_samples(job: Job) -> Unsettled {
  claim every id: Int {
    result.repeatable.count_of(id) == Int(is_repeatable(job, id))
  }

  claim every id: Int {
    has_portion = job.current().tray.portions_left(id) > 0
    is_late = has_portion and is_late_even_alone(job.current().tray, id)
    result.late_even_alone.count_of(id) == Int(is_unsettled(job, id) and is_late)
      and result.spent.count_of(id) == Int(is_unsettled(job, id) and not has_portion)
  }

  tray = job.current().tray
  prove every id: Int {
    tray.samples.keys().count_of(id) == Int(tray.samples.has(id))
  }

  prove every id: Int { tray.loaded(id) == 0 or tray.samples.has(id) }
  ids = tray.samples.keys().filter(id => needs_repeating(job, id))
  prove every id: Int { ids.count_of(id) == Int(is_unsettled(job, id)) }
  in_stock = ids.filter(id => tray.portions_left(id) > 0)
  Unsettled {
    repeatable: in_stock.filter(id => not is_late_even_alone(tray, id)),
    late_even_alone: in_stock.filter(id => is_late_even_alone(tray, id)),
    spent: ids.filter(id => tray.portions_left(id) == 0),
  }
}

fn needs_repeating(job: Job, id: Int) -> Bool {
  claim result == is_unsettled(job, id)

  run = job.current()
  run.has_been_run() and run.tray.loaded(id) > 0 and spared_by(job.runs, id) is none
}

// None of these vials breaks a rule, wherever the tray has one.
spec fn are_safe_on(tray: Tray, vials: [Slot]) -> Bool {
  every at in 0..tray.slots.size { not (vials.has(tray.slots[at]) and breaks_a_rule(tray, at)) }
}

// A fresh tray, with one vial of each repeatable sample. It's none if no layout is found that has
// them all.
pub fn rerun_of(job: Job) -> Tray? {
  spec tray = job.current().tray

  // The two runs together use no more paint than there was.
  claim if result is some(next) {
    every id, sample in tray.samples { tray.loaded(id) + next.loaded(id) <= sample.portions }
  }

  // It leaves out no sample that could have a second chance, and spends no other.
  claim if result is some(next) {
    every id: Int { next.loaded(id) == Int(is_repeatable(job, id)) }
  }

  claim if result is some(next) { next.holds_the_rest_of(tray) and has_every_control(next) }
  claim if ample_room(tray, repeats(job)) <= tray.slots.size { result is not none }

  // The harm would be a second chance that's worse than the first. If these samples had no flag
  // then, they have a rerun with none, however tight the room and the time.
  claim if are_safe_on(tray, repeats(job)) { result is some(next) and breaks_no_rule(next) }

  (emptied, extra) = (job.current().tray.after_run(), repeats(job))
  prove emptied.sample_vials().is_empty()
  prove every vial in extra { room_for(emptied, vial) == room_for(tray, vial) }
  prove has_faint(emptied, extra) == has_faint(tray, extra)
  prove every id: Int { count_of(extra, id) == Int(extra.has(:sample(id))) }

  // A new layout is usually shorter, but the search can miss an order as good as the first run's.
  kept = in_the_same_places(job.current().tray, extra)
  mended = if has_no_flag(kept) { some(kept) } else { plan_for(kept, :keep_order) }
  less_flagged(plan_for(emptied, :reorder, extra), mended)
}

// The tray opens with this sample between two runs of its standard, after a blank if it's faint.
spec fn opens_with(tray: Tray, id: Int, at: Int) -> Bool {
  sample = tray.samples.get(id) else return false
  standard = Slot.standard(sample.standard)
  (if sample.signal == :faint { at == 2 and tray.slots[0] == :blank } else { at == 1 })
    and tray.slots[at - 1] == standard
    and tray.slots[at] == :sample(id)
    and tray.slots[at + 1] == standard
}

// The harm would be to spend a portion on a sample that can only end in doubt again. So each one
// that a rerun takes has a layout in which it isn't flagged.
pub proof fn a_rerun_takes_only_what_could_be_trusted(job: Job, id: Int, alone: Tray, at: Int) {
  require alone.holds_the_rest_of(job.current().tray) and opens_with(alone, id, at)
  claim if rerun_of(job) returns some(next) { next.loaded(id) == 0 or not breaks_a_rule(alone, at) }
}

// A tie goes to the first.
fn less_flagged(take first: Tray?, take second: Tray?) -> Tray? {
  claim identical(result, old first) or identical(result, old second)
  claim (result is none) == (old first is none and old second is none)
  claim if old second is some(other) and breaks_no_rule(other) {
    result is some(best) and breaks_no_rule(best)
  }

  a = first else return second
  b = second else return first
  if flags_of(b).size < flags_of(a).size { second } else { first }
}

// The tray loaded again as it was, but with one each of these vials and no other sample.
fn in_the_same_places(tray: Tray, vials: [Slot]) -> Tray {
  proved require every id: Int {
    if vials.has(:sample(id)) { tray.slots.has(:sample(id)) and tray.portions_left(id) > 0 }
  }

  claim result.holds_the_rest_of(tray)
  claim every id: Int { result.loaded(id) == Int(vials.has(:sample(id))) }
  claim if are_safe_on(tray, vials) { breaks_no_rule(result) }

  var slots = List<Slot>()
  for at, slot in tray.slots {
    invariant only_takes_out_samples(tray.slots[..at], slots)
    invariant every id: Int {
      count_of(slots, id) == Int(vials.has(:sample(id)) and tray.slots[..at].has(:sample(id)))
    }

    is_kept = slot is not :sample(_) or (vials.has(slot) and not slots.has(slot))
    slots.push(if is_kept { slot } else { :empty })
  }

  var next = tray.after_run()
  next.refill(slots) catch _ { panic("each of these samples has a portion left") }
  prove every at in 0..slots.size {
    if breaks_a_rule(next, at) { breaks_a_rule(tray, at) }
  } by {
    taking_out_samples_flags_no_other(tray, next, at)
  }

  next
}

fn repeats(job: Job) -> List<Slot> {
  claim every vial in result { vial is :sample(_) }
  claim every id: Int { count_of(result, id) == Int(is_repeatable(job, id)) }

  unsettled_samples(job).repeatable.map(id => Slot.sample(id))
}
