import ./flags { flags_of, minutes_until }
import ./full_size { drawn_tray }
import ./sketches { AnyTray, sketch_of, tray_of }
import ./vials { Sample }

fn planned(tray: Tray, approach: Approach) -> Text? {
  plan_for(tray, approach).map(plan => sketch_of(plan.slots))
}

test "keeping the order only adds vials and closes gaps" {
  expect planned(tray_of("oAs..fm"), :keep_order) == "oAsofAmA"
}

test "keeping the order keeps even needless blanks and standards, and loads the extras last" {
  plan = plan_for(tray_of("BooAAm.Bo"), :keep_order, [:sample(4), :sample(1)]) else panic("it fits")
  expect sketch_of(plan.slots) == "BooAAmBoAtBsA"
}

test "reordering saves a blank by running the faint sample first" {
  expect planned(tray_of("AsoofA", blanks_needed: 2), :reorder) == "oAfsA"
}

test "both plans give a faint sample one blank, whatever the lab's number" {
  tray = tray_of("AffA", reach: 4, blanks_needed: 3)
  expect planned(tray, :keep_order) == "AoffA" and planned(tray, :reorder) == "oAffA"
}

test "the blank opens the run if it would cost a standard anywhere else" {
  expect planned(tray_of("AmmfAmA", size: 8), :keep_order) == "oAmmfAmA"
  expect planned(tray_of("AfA", reach: 1), :keep_order) == "oAfA"
}

test "the blank doesn't open the run if that would make a sample late" {
  expect planned(tray_of("AmmpAfA"), :keep_order) == "AmmpAofA"
}

test "reordering brings a perishable sample forward" {
  expect planned(tray_of("BtttBApA"), :reorder) == "ApABtttB"
  expect planned(tray_of("AfffpA", reach: 4), :reorder) == "oAfpffA"
}

test "a sample that can't be reached in time stays on the tray, and stays flagged" {
  plan = plan_for(tray_of("pppp", reach: 4), :reorder) else panic("it fits")
  expect sketch_of(plan.slots) == "AppppA" and flags_of(plan).map(flag => flag.at) == [4]
}

test "reordering doesn't make a sound tray late" {
  var tray = Tray(24)
  tray.method.reach = 3
  tray.set_sample(1, Sample { name: "Lake", keeps_for: 120 })
  tray.set_sample(2, Sample { name: "Weld", signal: :strong, standard: :c, keeps_for: 120 })
  tray.set_sample(3, Sample { name: "Smalt", standard: :b })
  tray.set_sample(4, Sample { name: "Glaze", signal: :faint })
  tray.set_sample(5, Sample { name: "Indigo", signal: :strong, standard: :b, keeps_for: 60 })
  tray.set_sample(6, Sample { name: "Wash", signal: :faint })
  (a, b, c) = (Slot.standard(:a), Slot.standard(:b), Slot.standard(:c))
  tray.refill([
    b, a, c, :sample(5), :sample(1), :sample(2), b, a, c, :sample(3), :blank,
    a, b, :sample(4), :sample(6), a,
  ])

  expect flags_of(tray) == []
  plan = plan_for(tray, :reorder) else panic("it fits")
  expect flags_of(plan) == [] and plan.sample_vials().size == 6
}

test "there's no plan if the samples can't all fit" {
  expect planned(tray_of("mmmmmm", size: 8), each(Approach.keep_order, Approach.reorder)) is none
}

test "a plan may fill the very last position" {
  approach = each(Approach.keep_order, Approach.reorder)
  expect planned(tray_of("mmmmmm", size: 9), approach) == "AmmmAmmmA"
}

test "there's no plan that would load a portion that isn't there" {
  tray = tray_of("AfA", portions: 1)
  expect plan_for(tray, :reorder, [:sample(each(2, 77))]) is none
}

test "given room there's always a plan, and only lateness can be left" (drawn: AnyTray) {
  tray = drawn.build(size: 72)
  for approach in Approach.all {
    plan = plan_for(tray, approach) else panic("there's room")
    expect flags_of(plan).all(flag => flag.problem == :degraded)
    if approach == :reorder and tray.loaded(5) <= 2 { expect flags_of(plan).is_empty() }
  }
}

test "a full-size plan has every sample, lacks no control and needs no more" (seed: u32) {
  tray = drawn_tray(seed)
  for approach in Approach.all {
    plan = plan_for(tray, approach) else continue
    expect flags_of(plan).all(flag => flag.problem == :degraded)
    expect tray.samples.all((id, _) => plan.loaded(id) == tray.loaded(id))
    expect plan_for(plan, :keep_order) == plan
  }
}

// A sound tray with no position to spare, whose samples keep only just until they're reached.
fn tightened(drawn: AnyTray) -> Tray {
  var tray = plan_for(drawn.build(size: 72), :keep_order) else panic("there's room")
  tray.resize(max(tray.end(), 8))
  for id, sample in copy tray.samples {
    last = tray.slots.find_last_where(slot => slot == :sample(id)) else continue
    tray.set_sample(id, Sample { ..sample, keeps_for: minutes_until(tray, last) })
  }

  tray
}

test "however tight a sound tray is, reordering finds a plan with no flag" (drawn: AnyTray) {
  tray = tightened(drawn)
  expect flags_of(tray) == []
  expect plan_for(tray, :reorder).map(flags_of) == some([])
}

test "a shelf that's far too large for the tray is turned down without a long search" {
  set_time_limit(30s)
  var tray = Tray(24)
  for id in 1..=2000 { tray.set_sample(id, Sample { name: "Speck {id}" }) }
  expect plan_for(tray, :reorder, tray.samples.keys().map(id => Slot.sample(id))) is none
}
