import ./rules/sketches { tray_of }
import ./rules/tray { Tray }

expect [0, 59, 60, 135].map(duration) == ["0 min", "59 min", "1 h", "2 h 15 min"]

fn explanations(tray: Tray) -> List<Text> {
  flags.flags_of(tray).map(flag => explain(Run("", tray), flag))
}

test "a standard that's too far away is measured in vials" {
  expect explanations(tray_of("Ao.omooo.oA", reach: 2)) == [
    "Standard A is 3 vials earlier, and the limit is 2.",
    "Standard A is 5 vials later, and the limit is 2.",
  ]
}

test "too few blanks are counted" {
  expect explanations(tray_of("AsofA", blanks_needed: 3))
    == ["It's faint, and follows the strong S1 Strong with only 1 of 3 blanks between."]
}

test "a fix that costs something says so" {
  fix = Fix { insertion: Insertion { at: 2, vial: :blank, count: 2 }, clears: 1, raises: 2 }
  expect instruction(tray_of("AsfA"), fix.insertion) == "Insert 2 blanks before 3"
  expect effect(fix) == "Clears 1 flag, but raises 2"
}
