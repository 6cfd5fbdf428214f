import random
import ./flags { flags_of }
import ./full_size { drawn_tray }
import ./sketches { empty_tray_for, sketch_of, tray_of }
import ./vials { Letter, Method, Minutes, Signal, TraySize }

fn due_on(tray: Tray) -> List<Int> {
  tray.samples.keys().filter(id => tray.loaded(id) == 0 and tray.portions_left(id) > 0)
}

fn filled(tray: Tray) -> Filling { fill(tray, due_on(tray)) else panic("the loaded vials fit") }

fn loaded_ids(tray: Tray) -> List<Int> { tray.samples.keys().filter(id => tray.loaded(id) > 0) }

fn keeping(minutes: Minutes?, signal: Signal = :ordinary) -> Sample {
  Sample { name: "Speck", signal, keeps_for: minutes }
}

test "a sample that can't be reached in time makes way for a later one" {
  found =
    filled(empty_tray_for([keeping(40), keeping(40), keeping(40), keeping(10), keeping(none)], 12))
  expect loaded_ids(found.plan) == [1, 2, 5]
  expect found.left_for_later == [3] and found.late_even_alone == [4]
}

test "a sample that's reached exactly at its limit isn't late alone, but a faint one needs longer" {
  samples = [keeping(19), keeping(20), keeping(39, :faint), keeping(40, :faint)]
  found = filled(empty_tray_for(samples, 12))
  expect found.late_even_alone == [1, 3] and found.left_for_later == [4]
}

test "a lower number is preferred, even where two higher ones would fit in its place" {
  other = Sample { name: "Tempera", standard: :b }
  found = filled(empty_tray_for([other] + List.filled(5, keeping(none)), 8))
  expect loaded_ids(found.plan) == [1, 2, 3, 4] and found.left_for_later == [5, 6]
}

test "a perishable sample with a high number goes ahead of the others" {
  found = filled(empty_tray_for([keeping(none), keeping(none), keeping(20)], 8))
  expect found.plan.sample_vials() == [:sample(3), :sample(1), :sample(2)]
}

test "there's no plan if the loaded vials don't fit, or if one of them would be late" {
  expect fill(tray_of(each("mmmmmm", "pppp"), size: 8), [1]) is none
}

test "a sample follows the last vial with no more blanks and standards than it needs" {
  (before, after) = each(("AsA", "AsAoofA"), ("AmA", "AmAofA"), ("oAmA", "oAmAfA"), ("", "oAfA"))
  expect appended(tray_of(before, blanks_needed: 2), 2).map(it => sketch_of(it.slots)) == after
  expect appended(tray_of("AsA", reach: 1), 2).map(it => sketch_of(it.slots)) == "AsAoAfA"
}

// Tries every way to put up to four blanks and standards between the last vial and the sample.
fn could_follow(plan: Tray, id: Int) -> Bool {
  standard = Slot.standard(plan.samples.get(id)?.standard else panic("it's on the shelf"))
  for size in 0..=4 {
    for choice in 0..1 << size {
      lead = List.filled_by(size, at => if (choice >> at) & 1 == 0 { standard } else { Slot.blank })
      var longer = copy plan
      longer.refill(plan.vials() + lead + [:sample(id), standard]) catch _ { continue }
      if flags_of(longer).is_empty() { return true }
    }
  }

  false
}

fn expect_the_rules_of_filling(tray: Tray, found: Filling) {
  (due, plan) = (due_on(tray), found.plan)
  left = found.left_for_later + found.late_even_alone
  expect flags_of(plan) == [] and left.all(id => due.has(id) and not could_follow(plan, id))
  for id, _ in tray.samples {
    expect plan.loaded(id) + left.count(it => it == id) == tray.loaded(id) + Int(due.has(id))
  }

  var empty = copy tray
  empty.unload()
  expect found.late_even_alone == due.filter(id => not could_follow(empty, id))
}

// An empty tray, whose samples need up to three standards.
fn drawn_shelf(seed: u32, count: Int, size: TraySize) -> Tray {
  var dice = random.new(seed), tray = Tray(size)
  tray.method = Method { reach: 1 + dice.below(6), blanks_needed: 1 + dice.below(3) }
  for id in 1..=count {
    tray.set_sample(id, Sample {
      name: "Speck",
      signal: Signal.all[dice.below(3)],
      standard: Letter.all[dice.below(3)],
      keeps_for: if dice.below(4) == 0 { 20 * dice.below(size) } else { none },
    })
  }

  tray
}

test "forty samples leave none out that could follow the last vial" (seed: u32) {
  tray = drawn_shelf(seed, 40, 8 + seed % 17)
  expect_the_rules_of_filling(tray, filled(tray))
}

test "a sample is appended just if some blanks and standards would let it follow" (seed: u32) {
  var plan = drawn_shelf(seed, 12, 8 + seed % 17)
  for id in 1..=12 {
    longer = appended(plan, id)
    expect (longer is not none) == could_follow(plan, id)
    plan = longer else continue
  }
}

test "filling a partly loaded tray keeps its vials, and leaves out none that could follow" (
  seed: u32,
) {
  set_time_limit(5m)
  tray = drawn_tray(seed)
  match fill(tray, due_on(tray)) {
    some(found) => expect_the_rules_of_filling(tray, found)
    none => expect plan_for(tray, :reorder).map(flags_of) != some([])
  }
}

test "if reordering fits the whole shelf with no flag, so does filling" (seed: u32) {
  tray = drawn_shelf(seed, 12, 24)
  whole = plan_for(tray, :reorder, due_on(tray).map(id => Slot.sample(id))) else return
  if flags_of(whole).is_empty() { expect filled(tray).plan.sample_vials().size == 12 }
}

test "a shelf that's far too large for the tray fills it without a long search" {
  set_time_limit(30s)
  found = filled(drawn_shelf(1, 2000, 72))
  expect found.plan.end() >= 70 and flags_of(found.plan) == []
}
