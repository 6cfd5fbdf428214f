// Fills a tray with as many of the samples that are due as it can take with no flag.
import ./definitions { distance, has_standard_before, is_layout_of }
import ./flags {
  blank_before, blanks_owed, breaks_a_rule, breaks_no_rule, breaks_rule, has_no_flag,
  is_late_even_alone, no_layout_reaches_it_in_time, standard_before, vials_from,
}
import ./job { Job }
import ./plans { plan_for, plan_with }
import ./standing { due_samples, has_only_doubt }
import ./tray { Tray }
import ./vials { Letter, Sample, Slot }
import ./weave { ample_room, count_of }

part proofs/fill

// Each due sample is on the plan, or else in one of these lists.
pub data Filling { plan: Tray, left_for_later: List<Int>, late_even_alone: List<Int> }

// `longer` begins with the plan, and has this sample somewhere after that, with no flag.
spec fn goes_on_to(plan: Tray, longer: Tray, id: Int, at: Int) -> Bool {
  is_layout_of(longer, plan)
    and longer.slots[..plan.end()] == plan.slots[..plan.end()]
    and plan.end() <= at < longer.slots.size
    and longer.slots[at] == :sample(id)
    and not breaks_a_rule(longer, at)
}

spec fn could_follow(plan: Tray, id: Int) -> Bool {
  any longer: Tray {
    any at: Int { goes_on_to(plan, longer, id, at) }
  }
}

// The plan has the tray's sample vials, and at most one of each of these that it lacked.
spec fn adds_only(tray: Tray, plan: Tray, ids: [Int]) -> Bool {
  is_layout_of(plan, tray) and every id: Int {
    plan.loaded(id) == tray.loaded(id)
      or (ids.has(id) and tray.loaded(id) == 0 and plan.loaded(id) == 1)
  }
}

// This is none if no layout of the loaded vials is found that has no flag.
pub fn filling_for(job: Job) -> Filling? {
  // The harm would be to drop a sample, or to spend paint on one that's been measured well.
  spec tray = job.current().tray
  claim if result is some(found) {
    every id: Int {
      found.plan.loaded(id) == tray.loaded(id)
        or (found.plan.loaded(id) == tray.loaded(id) + 1 and has_only_doubt(job.runs, id))
    }
  }

  fill(job.current().tray, due_samples(job))
}

// The due samples are tried in the order given.
fn fill(tray: Tray, due: [Int]) -> Filling? {
  proved require every id in due { tray.loaded(id) == 0 and tray.portions_left(id) > 0 }
  proved require every id: Int { due.count_of(id) <= 1 }
  claim if result is some(found) {
    adds_only(tray, found.plan, due) and breaks_no_rule(found.plan)
  }

  claim if result is some(found) {
    every id in due {
      found.plan.loaded(id) == 1 or not could_follow(found.plan, id)
    }
  }

  claim if result is some(found) {
    every id: Int {
      is_left_out = due.has(id) and found.plan.loaded(id) == 0
      found.late_even_alone.has(id) == (is_left_out and is_late_even_alone(tray, id))
        and found.left_for_later.has(id) == (is_left_out and not is_late_even_alone(tray, id))
    }
  }

  // There's always a plan for a tray that has no sample yet.
  claim if tray.sample_vials().is_empty() { result is not none }

  late_even_alone = due.filter(id => is_late_even_alone(tray, id))
  wanted = due.filter(id => not is_late_even_alone(tray, id))
  var plan = topped_up(try reordered(tray, []), wanted)

  // Adding them one at a time can miss a layout that has room for them all.
  if wanted.any(id => plan.loaded(id) == 0) and reordered(tray, wanted) is some(whole) {
    plan = whole
  }

  prove every id in wanted { plan.loaded(id) > 0 or not could_follow(plan, id) }
  prove every id in late_even_alone { not could_follow(plan, id) } by {
    what_is_late_alone_cannot_follow(tray, plan, id)
  }

  Filling { left_for_later: wanted.filter(id => plan.loaded(id) == 0), late_even_alone, plan }
}

// What "Reorder" gives with these samples too, if that has no flag.
fn reordered(tray: Tray, ids: [Int]) -> Tray? {
  claim if result is some(plan) {
    breaks_no_rule(plan)
      and is_layout_of(plan, tray)
      and every id: Int { plan.loaded(id) == tray.loaded(id) + ids.count_of(id) }
  }

  claim if ids.is_empty() and tray.sample_vials().is_empty() { result is not none }

  vials = ids.map(id => Slot.sample(id))
  prove every id: Int { count_of(vials, id) == ids.count_of(id) }
  found = plan_for(tray, :reorder, vials)
  prove if ids.is_empty() and tray.sample_vials().is_empty() {
    ample_room(tray, tray.sample_vials() + vials) == 0
  }

  prove if ids.is_empty() and tray.sample_vials().is_empty() {
    found is some(plan) and every at in 0..plan.slots.size { plan.slots[at] is not :sample(_) }
  }

  if found is some(plan) and has_no_flag(plan) { found } else { none }
}

// A new layout may make room for a sample that was passed over, so this goes round until none fits.
fn topped_up(take plan: Tray, wanted: [Int]) -> Tray {
  proved require breaks_no_rule(plan)
  claim breaks_no_rule(result) and adds_only(old plan, result, wanted)
  claim every id in wanted { result.loaded(id) > 0 or not could_follow(result, id) }

  loop {
    var has_grown = false, passed_over = List<Sample>()
    for index, id in wanted {
      invariant breaks_no_rule(plan) and adds_only(old plan, plan, wanted)
      invariant has_grown or every tried in wanted[..index] {
        plan.loaded(tried) > 0 or not could_follow(plan, tried)
      }

      if plan.loaded(id) > 0 { continue }
      plan = squeezed_in(plan, id, edit passed_over) else appended(plan, id) else continue
      has_grown = true
    }

    if not has_grown { return plan }
  }
}

// A shelf has no limit, so there's no search for a sample once an easier one has been passed over.
fn squeezed_in(plan: Tray, id: Int, edit passed_over: List<Sample>) -> Tray? {
  sample = try plan.samples.get(id)
  if passed_over.any(other => is_as_easy(other, than: sample)) { return none }
  if plan_with(plan, id) is some(found) and has_no_flag(found) { return found }
  passed_over.push(sample)
  none
}

fn is_as_easy(sample: Sample, than: Sample) -> Bool {
  keeps_as_long = (sample.keeps_for else Int.max_value()) >= (than.keeps_for else Int.max_value())
  sample.signal == than.signal and sample.standard == than.standard and keeps_as_long
}

// The plan as it is, and then this sample with the fewest blanks and standards that it needs.
fn appended(plan: Tray, id: Int) -> Tray? {
  claim if result is none { not could_follow(plan, id) }
  claim if result is some(longer) {
    breaks_no_rule(longer) and is_layout_of(longer, plan) and every other: Int {
      longer.loaded(other) == plan.loaded(other) + Int(other == id)
    }
  }

  prove every longer: Tray {
    every at: Int {
      if goes_on_to(plan, longer, id, at) {
        plan.samples.get(id) is some(it) and fits_after(plan, it)
      }
    }
  } by {
    no_shorter_lead_will_do(plan, longer, id, at)
  }

  sample = try plan.samples.get(id)
  if not fits_after(plan, sample) { return none }
  standard = Slot.standard(sample.standard)
  blanks = List.filled(blanks_to_follow(plan, sample), Slot.blank)
  lead = blanks + List.filled(standards_to_follow(plan, sample), standard)
  prove every other: Int { count_of(lead, other) == 0 }
  prove every other: Int {
    count_of(plan.slots[..plan.end()], other) == plan.loaded(other)
  }

  var longer = copy plan
  longer.refill(plan.slots[..plan.end()] + lead + [:sample(id), standard]) catch _ {
    panic("it fits, and has a portion")
  }

  if not has_no_flag(longer) { panic("it has its blanks and standards, and is in time") }
  longer
}

// Whether there's room and time after the last vial for this sample, and room for its standard.
fn fits_after(plan: Tray, sample: Sample) -> Bool {
  lead = blanks_to_follow(plan, sample) + standards_to_follow(plan, sample)
  minutes = (vials_from(plan, 0, plan.end()) + lead) * plan.method.minutes_per_vial
  is_late = sample.keeps_for is some(limit) and minutes > limit
  plan.end() + lead + 2 <= plan.slots.size and not is_late
}

// How many blanks this sample would need after the plan's last vial.
fn blanks_to_follow(plan: Tray, sample: Sample) -> Int {
  if sample.signal != :faint { return 0 }
  max(blanks_owed(plan, plan.end()), Int(blank_before(plan, plan.end()) is none))
}

// It needs a standard after those blanks, unless the plan's last one is still within the count.
fn standards_to_follow(plan: Tray, sample: Sample) -> Int {
  nearest = standard_before(plan, plan.end(), sample.standard) else return 1
  Int(vials_from(plan, nearest, plan.end()) + blanks_to_follow(plan, sample) > plan.method.reach)
}
