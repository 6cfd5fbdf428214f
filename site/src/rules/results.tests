import ./sketches { readings_of, tray_of }

fn verdicts(sketch: Str, marks: Str) -> Text {
  tray = tray_of(sketch)
  found = tray.positions().filter_map(at => verdict_at(tray, readings_of(marks), at))
  found.map(verdict => "{verdict.name}").join(" ")
}

test "a result waits until the standards on both sides have passed" {
  expect verdicts("AmA", each("", "+", "  +")) == "waiting"
  expect verdicts("AmA", "+ +") == "trusted"
}

test "a failed standard casts doubt both ways, as far as the next pass" {
  expect verdicts("AmAmAmAmA", "+ + x + +") == "trusted doubtful doubtful trusted"
}

test "a standard that hasn't been read doesn't stop the doubt" {
  expect verdicts("AmAmA", "+   x") == "doubtful doubtful"
}

test "another kind of standard neither casts doubt nor stops it" {
  expect verdicts("ABmtBA", "++  +x") == "doubtful trusted"
}

test "a flagged sample is in doubt even if every standard passes" {
  expect verdicts("As.fA", "+   +") == "trusted doubtful"
  expect verdicts("oooApA", "++++ +") == "doubtful"
}

test "a faint sample also needs the blank before it to be clean" {
  expect verdicts("oAfmA", " +  +") == "waiting trusted"
  expect verdicts("oAfmA", "x+  +") == "doubtful trusted"
  expect verdicts("ooAfAo", "x++ +x") == "trusted"
}

test "a result waits for the nearest standards and blank, and for no others" {
  expect verdicts("AAmAA", each("+  ++", "++  +")) == "waiting"
  expect verdicts("AAmAA", " + +") == "trusted"
  expect verdicts("AoofA", "++  +") == "waiting"
  expect verdicts("AoofAo", "+ + +") == "trusted"
}

test "a faint sample that has no blank before it is in doubt" {
  expect verdicts("AfAo", each("", "+ +", "+ ++")) == "doubtful"
}
