import ./full_size { drawn_tray }
import ./sketches { AnyTray, sketch_of, tray_of }

// The tray after its first flag's fix, and how many flags that clears and raises.
fn fixed(take tray: Tray) -> (Text, Int, Int)? {
  fix = try fix_for(tray, flags_of(tray)[0])
  fix.insertion.apply(edit tray)
  (sketch_of(tray.slots), fix.clears, fix.raises)
}

test "a fix uses a gap rather than shift vials" {
  expect fixed(tray_of("Asm.fA", reach: 4)) == ("AsmofA", 1, 0)
}

test "a fix adds all the blanks that are owed" {
  expect fixed(tray_of("AsofA", reach: 9, blanks_needed: 3)) == ("AsooofA", 1, 0)
}

test "one blank serves every faint sample that has none, and goes where it raises no flag" {
  expect fixed(tray_of("AfffA", blanks_needed: 3)) == ("oAfffA", 3, 0)
}

test "a long stretch is split where one standard covers all of it" {
  expect fixed(tray_of("AmmmmmmA")) == ("AmmmAmmmA", 6, 0)
}

test "a fix owns up to the flags that it raises" {
  expect fixed(tray_of("AsfA", reach: 2)) == ("AsofA", 1, 2)
}

test "a fix doesn't delay a perishable sample if it needn't" {
  expect fixed(tray_of("Asm.pfA", reach: 9)) == ("Asm.pofA", 1, 0)
}

test "there's no fix without room, or for a late sample" {
  expect fixed(tray_of("AsfAoooo", size: 8)) is none
  expect fixed(tray_of("oooApA")) is none
}

fn expect_a_true_fix(tray: Tray, index: Int) {
  (before, flag) = (troubles(tray), flags_of(tray)[index])
  fix = fix_for(tray, flag) else {
    room = tray.slots.size - tray.vials().size
    needed = if flag.problem == :carryover { blanks_owed(tray, flag.at) } else { 1 }
    expect flag.problem == :degraded or room < needed
    return
  }

  var changed = copy tray
  fix.insertion.apply(edit changed)
  expect not troubles(changed).has(before[index])
  expect flags_of(changed).size == before.size - fix.clears + fix.raises
  expect changed.sample_vials() == tray.sample_vials()
}

test "a fix clears its flag, keeps the samples in order and counts truly" (drawn: AnyTray) {
  tray = drawn.build()
  for index in 0..flags_of(tray).size { expect_a_true_fix(tray, index) }
}

test "on a full-size tray, a fix of each kind clears its flag and counts truly" (
  seed: u32,
  pick: u8,
) {
  tray = drawn_tray(seed)
  found = flags_of(tray)
  for problem in Problem.all {
    indexes = List.filled_by(found.size, it => it).filter(it => found[it].problem == problem)
    if not indexes.is_empty() { expect_a_true_fix(tray, indexes[pick % indexes.size]) }
  }
}
