import ./sketches { tray_of }

// Positions count from 1 here, as they do on the page.
fn flagged(tray: Tray) -> Text {
  flags_of(tray).map(flag => "{flag.at + 1} {flag.problem.name}").join(", ")
}

test "a tray with no samples has no flags" {
  expect flagged(tray_of("")) == "" and flagged(tray_of("AoB")) == ""
}

test "only a blank protects a faint sample from a strong one" {
  expect flagged(tray_of("AsofA")) == ""
  expect flagged(tray_of("AsfA")) == "3 carryover"
  expect flagged(tray_of(each("As.fA", "AsAfA", "AsmfA", "AosfA"))) == "4 carryover"
  expect flagged(tray_of(each("oAfsA", "AsmA"))) == ""
}

test "a faint sample needs one blank somewhere before it, whatever the lab's number" {
  expect flagged(tray_of(".AfA")) == "3 no_blank_before"
  expect flagged(tray_of(each("AfsA", "AfAo"))) == "2 no_blank_before"
  expect flagged(tray_of(each("oAfA", "AofA", "oAmmmAfA"), blanks_needed: 3)) == ""
}

test "a faint sample that has carryover isn't also flagged for having no blank" {
  expect flagged(tray_of("AfsfA")) == "2 no_blank_before, 4 carryover"
}

test "the lab can ask for several blanks, which count from the latest strong sample" {
  expect flagged(tray_of("AsofA", reach: 9, blanks_needed: 2)) == "4 carryover"
  expect flagged(tray_of("AsoAofA", reach: 9, blanks_needed: 2)) == ""
  expect flagged(tray_of("AsosofA", reach: 9, blanks_needed: 2)) == "6 carryover"
}

test "a sample needs its own standard on each side" {
  expect flagged(tray_of("mA")) == "1 no_standard_before"
  expect flagged(tray_of("Am")) == "2 no_standard_after"
  expect flagged(tray_of("AtA")) == "2 no_standard_before, 2 no_standard_after"
  expect flagged(tray_of("ABmtAB")) == ""
}

test "the count includes blanks and other standards, but not empty positions" {
  expect flagged(tray_of("AmmmA")) == ""
  expect flagged(tray_of("AmoBmA")) == "2 no_standard_after, 5 no_standard_before"
  expect flagged(tray_of("A....m....A", reach: 1)) == ""
}

test "the run doesn't wrap round from the last position to the first" {
  expect flagged(tray_of("A.....Am", size: 8)) == "8 no_standard_after"
}

test "a sample may be reached at its limit, and no later" {
  expect flagged(tray_of("ooApA")) == ""
  expect flagged(tray_of("oooApA")) == "5 degraded"
  expect flagged(tray_of("o....oApA")) == ""
}
