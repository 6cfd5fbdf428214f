// Fills a tray with as many of the samples that are due as it can take with no flag.
import ./flags { blank_before, blanks_owed, flags_of, minutes_until, standard_before, vials_from }
import ./plans { plan_for, plan_with }
import ./tray { Tray }
import ./vials { Sample, Slot }

// Each due sample is on the plan, or else in one of these lists.
pub data Filling { plan: Tray, left_for_later: List<Int>, late_even_alone: List<Int> }

// The due samples are tried in the order given. This is none if no layout of the loaded vials is
// found that has no flag.
pub fn fill(tray: Tray, due: [Int]) -> Filling? {
  require due.all(id => tray.loaded(id) == 0 and tray.portions_left(id) > 0)

  late_even_alone = due.filter(id => is_late_even_alone(tray, id))
  wanted = due.filter(id => not is_late_even_alone(tray, id))
  var plan = topped_up(try if_sound(plan_for(tray, :reorder)), wanted)

  // Adding them one at a time can miss a layout that has room for them all.
  if wanted.any(id => plan.loaded(id) == 0) {
    vials = wanted.map(id => Slot.sample(id))
    if if_sound(plan_for(tray, :reorder, vials)) is some(whole) { plan = whole }
  }

  Filling { left_for_later: wanted.filter(id => plan.loaded(id) == 0), late_even_alone, plan }
}

// Even the first sample on a tray waits for its standard, and a faint one for a blank too.
fn is_late_even_alone(tray: Tray, id: Int) -> Bool {
  sample = tray.samples.get(id) else return false
  wait = (1 + Int(sample.signal == :faint)) * tray.method.minutes_per_vial
  sample.keeps_for is some(limit) and wait > limit
}

fn if_sound(take plan: Tray?) -> Tray? {
  if plan is some(tray) and flags_of(tray).first() is none { plan } else { none }
}

// A new layout may make room for a sample that was passed over, so this goes round until none fits.
fn topped_up(take plan: Tray, wanted: [Int]) -> Tray {
  loop {
    var has_grown = false, passed_over = List<Sample>()
    for id in wanted {
      if plan.loaded(id) > 0 { continue }
      plan = squeezed_in(plan, id, edit passed_over) else appended(plan, id) else continue
      has_grown = true
    }

    if not has_grown { return plan }
  }
}

// A shelf has no limit, so there's no search for a sample once an easier one has been passed over.
fn squeezed_in(plan: Tray, id: Int, edit passed_over: List<Sample>) -> Tray? {
  sample = try plan.samples.get(id)
  if passed_over.any(other => is_as_easy(other, than: sample)) { return none }
  found = if_sound(plan_with(plan, :sample(id)))
  if found is none { passed_over.push(sample) }
  found
}

fn is_as_easy(sample: Sample, than: Sample) -> Bool {
  keeps_as_long = (sample.keeps_for else Int.max_value()) >= (than.keeps_for else Int.max_value())
  sample.signal == than.signal and sample.standard == than.standard and keeps_as_long
}

// The plan as it is, and then this sample with the fewest blanks and standards that it needs.
fn appended(plan: Tray, id: Int) -> Tray? {
  sample = try plan.samples.get(id)
  (end, standard) = (plan.end(), Slot.standard(sample.standard))
  blanks = blanks_to_follow(plan, sample)
  leaders = Int(not is_in_reach(plan, sample, blanks))
  minutes = minutes_until(plan, end) + (blanks + leaders) * plan.method.minutes_per_vial
  if sample.keeps_for is some(limit) and minutes > limit { return none }
  if end + blanks + leaders + 2 > plan.slots.size { return none }
  lead = List.filled(blanks, Slot.blank) + List.filled(leaders, standard)
  var longer = copy plan
  longer.refill(plan.slots[..end] + lead + [:sample(id), standard]) catch _ {
    panic("it fits, and has a portion")
  }

  if_sound(longer) else panic("it has its blanks and standards, and is in time")
}

// How many blanks this sample would need after the plan's last vial.
fn blanks_to_follow(plan: Tray, sample: Sample) -> Int {
  if sample.signal != :faint { return 0 }
  max(blanks_owed(plan, plan.end()), Int(blank_before(plan, plan.end()) is none))
}

// Whether the plan's last run of this sample's standard would still serve, after those blanks.
fn is_in_reach(plan: Tray, sample: Sample, blanks: Int) -> Bool {
  nearest = standard_before(plan, plan.end(), sample.standard) else return false
  vials_from(plan, nearest, plan.end()) + blanks <= plan.method.reach
}
