// Suggests a layout for the whole tray. The search is a quick one, and may miss a shorter layout.
import ./definitions { adding_controls_moves_no_sample, is_layout_of, only_adds_controls }
import ./flags { breaks_rule, has_every_control, has_problem }
import ./tray { Tray, slide }
import ./vials { Slot, max_positions }
import ./weave { ample_room, count_of, has_faint, keeps_its_controls, lacks_no_control, weave }

pub type Approach = keep_order | reorder

// Each round tries every sample in every other place.
const search_rounds = 3

// The tray with every blank and standard that it needs, and with the `extra` vials loaded too. If
// that won't fit there's no plan, rather than one that leaves a sample out.
pub fn plan_for(tray: Tray, approach: Approach, extra: [Slot] = []) -> Tray? {
  require extra.all(vial => vial is :sample(_))
  claim if result is some(plan) {
    every id: Int { plan.loaded(id) == tray.loaded(id) + count_of(extra, id) }
  }

  // It's judged by the lab's own method, which it can't relax.
  claim if result is some(plan) { is_layout_of(plan, tray) and has_every_control(plan) }

  // "Keep my order" keeps every vial that she loaded, her own blanks and standards too.
  claim if approach == :keep_order and result is some(plan) {
    only_adds_controls(tray.vials() + extra, plan.vials())
      and plan.sample_vials() == tray.sample_vials() + extra
  }

  // It only gives up if a portion is missing, or if room is tight.
  spec kept = if approach == :keep_order { tray.vials() } else { tray.sample_vials() }
  spec has_room = ample_room(tray, kept + extra) <= tray.slots.size
  spec has_portions = every id: Int { count_of(extra, id) <= tray.portions_left(id) }
  claim if has_room and has_portions { result is not none }
  claim terminates
  claim never panics

  if extra.size > tray.slots.size - tray.sample_vials().size { return none }
  proof filter_all(extra, slot => slot is :sample(_))
  proof filter_join(tray.vials(), extra, slot => slot is :sample(_))
  prove every id: Int {
    count_of(tray.vials() + extra, id) == tray.loaded(id) + count_of(extra, id)
  }

  in_her_order = laid_out(tray, tray.vials() + extra)
  if approach == :keep_order { return in_her_order }

  // The search places blanks and standards afresh, and may not place them as well as she did.
  order = best_order(tray, tray.sample_vials() + extra)
  prove every id: Int { count_of(order, id) == tray.loaded(id) + count_of(extra, id) }
  prove has_faint(tray, order) == has_faint(tray, tray.sample_vials() + extra)
  prove ample_room(tray, order) == ample_room(tray, tray.sample_vials() + extra)
  less_late(laid_out(tray, order), in_her_order)
}

// The tray with one more vial, wherever that costs least. It's much quicker than reordering.
pub fn plan_with(tray: Tray, id: Int) -> Tray? {
  claim if result is some(plan) {
    is_layout_of(plan, tray)
      and every other: Int { plan.loaded(other) == tray.loaded(other) + Int(other == id) }
  }

  order = tray.sample_vials() + [:sample(id)]
  laid_out(tray, first_order(tray, with_best_move(tray, order, order.size - 1)))
}

// The tray loaded with just these vials, in this order, and the blanks and standards that they
// need.
fn laid_out(tray: Tray, sequence: [Slot]) -> Tray? {
  proved require not sequence.has(:empty)
  claim if result is some(plan) {
    is_layout_of(plan, tray)
      and has_every_control(plan)
      and only_adds_controls(sequence, plan.vials())
      and plan.sample_vials() == sequence.filter(slot => slot is :sample(_))
      and every id: Int { plan.loaded(id) == count_of(sequence, id) }
  }

  spec has_portions = every id: Int {
    count_of(sequence, id) <= (tray.samples.get(id)?.portions else 0)
  }

  claim if has_portions and ample_room(tray, sequence) <= tray.slots.size { result is not none }

  woven = final_weave(tray, sequence)
  proof adding_controls_moves_no_sample(sequence, woven)
  var plan = copy tray
  plan.refill(woven) catch _ { return none }
  proof keeps_its_controls(tray, woven, plan)
  plan
}

// A tie goes to the first.
fn less_late(take first: Tray?, take second: Tray?) -> Tray? {
  claim identical(result, old first) or identical(result, old second)
  claim (result is none) == (old first is none and old second is none)
  claim if old second is some(other) and result is some(best) {
    late_vials(best) <= late_vials(other)
  }

  a = first else return second
  b = second else return first
  if count_late(b) < count_late(a) { second } else { first }
}

fn count_late(tray: Tray) -> Int {
  claim result == late_vials(tray)

  tray.positions().count(at => has_problem(tray, at, :degraded))
}

// The harm would be for "Reorder" to make things worse than leaving her order alone.
pub proof fn reordering_is_never_worse(tray: Tray, extra: [Slot]) {
  require extra.all(vial => vial is :sample(_))
  claim if plan_for(tray, :keep_order, extra) returns some(kept) {
    if plan_for(tray, :reorder, extra) returns found {
      found is some(plan) and late_vials(plan) <= late_vials(kept)
    }
  }
}

spec fn late_vials(tray: Tray) -> Int {
  range_list(0, tray.slots.size).count(at => breaks_rule(tray, at, :degraded))
}

// The vials that don't fit, then the samples that are late, and then the length of the run.
type Cost = (Int, Int, Int)

fn cost(tray: Tray, vials: [Slot]) -> Cost {
  var late = 0
  for turn, vial in vials {
    if turn * tray.method.minutes_per_vial > deadline(tray, vial) { late += 1 }
  }

  (max(vials.size - tray.slots.size, 0), late, vials.size)
}

fn deadline(tray: Tray, vial: Slot) -> Int {
  if tray.sample_in(vial)?.keeps_for is some(minutes) { minutes } else { Int.max_value() }
}

fn best_weave(tray: Tray, sequence: [Slot]) -> List<Slot> {
  claim every id: Int { count_of(result, id) == count_of(sequence, id) }
  claim only_adds_controls(sequence, result) and lacks_no_control(tray, result)
  claim result.size <= ample_room(tray, sequence)

  (tidy, thrifty) = (weave(tray, sequence, :tidy), weave(tray, sequence, :thrifty))
  if cost(tray, thrifty) < cost(tray, tidy) { thrifty } else { tidy }
}

// This tries one more style than the search does, which would take half as long again with it.
fn final_weave(tray: Tray, sequence: [Slot]) -> List<Slot> {
  (usual, opened) = (best_weave(tray, sequence), weave(tray, sequence, :blank_first))
  if cost(tray, opened) < cost(tray, usual) { opened } else { usual }
}

fn cost_of_order(tray: Tray, order: [Slot]) -> Cost { cost(tray, best_weave(tray, order)) }

fn best_order(tray: Tray, take samples: List<Slot>) -> List<Slot> {
  // The time grows as the cube of this number, and a shelf has no limit.
  proved require samples.size <= max_positions
  claim is_permutation(result, old samples)

  improved(tray, first_order(tray, samples))
}

// The present order, groups that share a standard, or the most perishable samples first, whichever
// is best.
fn first_order(tray: Tray, take samples: List<Slot>) -> List<Slot> {
  claim is_permutation(result, old samples)

  grouped = samples.sorted_by(vial => group_of(tray, vial))
  urgent = grouped.sorted_by(vial => deadline(tray, vial))
  cheaper(tray, cheaper(tray, grouped, urgent), samples)
}

// Within a group the faint samples come first, where one blank does for them all.
fn group_of(tray: Tray, vial: Slot) -> (Int, Int) {
  sample = tray.sample_in(vial) else return (0, 0)
  (Int(sample.standard), Int(sample.signal))
}

fn cheaper(tray: Tray, take a: List<Slot>, take b: List<Slot>) -> List<Slot> {
  if cost_of_order(tray, b) < cost_of_order(tray, a) { b } else { a }
}

fn improved(tray: Tray, take order: List<Slot>) -> List<Slot> {
  claim is_permutation(result, old order)

  for _ in 0..search_rounds {
    before = cost_of_order(tray, order)
    for from in 0..order.size { order = with_best_move(tray, order, from) }
    if cost_of_order(tray, order) == before { break }
  }

  order
}

fn with_best_move(tray: Tray, order: List<Slot>, from: Int) -> List<Slot> {
  claim is_permutation(result, order)

  var best = copy order, least = cost_of_order(tray, order)
  for to in 0..order.size {
    var moved = copy order
    slide(edit moved, from, to)
    moved_cost = cost_of_order(tray, moved)
    if moved_cost < least { (best, least) = (moved, moved_cost) }
  }

  best
}
