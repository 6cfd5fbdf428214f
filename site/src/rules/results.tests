import random
import ./sketches { readings_of, tray_of }

fn verdicts(sketch: Str, marks: Str) -> Text {
  tray = tray_of(sketch)
  found = tray.positions().filter_map(at => verdict_if_run(tray, readings_of(marks), at))
  found.map(verdict => "{verdict.name}").join(" ")
}

test "a result waits until the standards on both sides have passed" {
  expect verdicts("AmA", each("", "+", "  +")) == "waiting"
  expect verdicts("AmA", "+ +") == "trusted"
}

test "a failed standard casts doubt both ways, as far as the next pass" {
  expect verdicts("AmAmAmAmA", "+ + x + +") == "trusted doubtful doubtful trusted"
}

test "a result waits for an unread standard or blank whose pass would stop the doubt" {
  expect verdicts("AmAmA", "+   x") == "waiting doubtful"
  expect verdicts("AmAmA", "x   +") == "doubtful waiting"
  expect verdicts("AmAAA", "+ ? x") == "waiting" and verdicts("ooAfA", "x + +") == "waiting"
}

test "a result doesn't wait for a standard beyond a failure, or for a vial of another kind" {
  expect verdicts("AmAAA", "+ x x") == "doubtful" and verdicts("AmBoA", "+   x") == "doubtful"
}

test "a failure that could yet be cleared is among the reasons of a result that's in doubt anyway" {
  expect verdicts("AmAA", "x  x") == "doubtful"
  expect readings_against(tray_of("AmAA"), readings_of("x  x"), 1) == [0, 3]
}

test "another kind of standard neither casts doubt nor stops it" {
  expect verdicts("ABmtBA", "++  +x") == "doubtful trusted"
}

test "a flagged sample is in doubt even if every standard passes" {
  expect verdicts("As.fA", "+   +") == "trusted doubtful"
  expect verdicts("oooApA", "++++ +") == "doubtful"
}

test "a faint sample also needs the blank before it to be clean" {
  expect verdicts("oAfmA", " +  +") == "waiting trusted"
  expect verdicts("oAfmA", "x+  +") == "doubtful trusted"
  expect verdicts("ooAfAo", "x++ +x") == "trusted"
}

test "a result waits for the nearest standards and blank, and for no others" {
  expect verdicts("AAmAA", each("+  ++", "++  +")) == "waiting"
  expect verdicts("AAmAA", " + +") == "trusted"
  expect verdicts("AoofA", "++  +") == "waiting"
  expect verdicts("AoofAo", "+ + +") == "trusted"
}

test "a faint sample that has no blank before it is in doubt" {
  expect verdicts("AfAo", each("", "+ +", "+ ++")) == "doubtful"
}

test "a result that relied on a lost standard turns to the next run on the same side" {
  expect verdicts("AAmAA", each("+? ?+", "?+ +?", "x+ ?+")) == "trusted"
  expect verdicts("AAmAA", each(" ? ?+", "+? ? ")) == "waiting"
  expect verdicts("AAmAA", each("x? ?+", "+? ?x")) == "doubtful"
  expect verdicts("AmAAA", "+ ??+") == "trusted"
}

test "a lost standard with no other run on its side casts doubt, whatever passed on the other" {
  expect verdicts("AAmA", each("++ ?", "   ?")) == "doubtful"
  expect verdicts("AmAA", each("? ++", "+ ??")) == "doubtful"
  expect verdicts("AmABB", "+ ?++") == "doubtful"
}

test "no run beyond the count stands in for a lost standard, and a lost vial adds to the count" {
  expect verdicts("AmAoA", "+ ??+") == "trusted" and verdicts("AmA..oA", "+ ?  ?+") == "trusted"
  expect verdicts("AmAooA", each("+ ???+", "+ ?")) == "doubtful"
  expect verdicts("AooAmA", each("+??? +", "   ? +")) == "doubtful"
  expect verdicts("AmmmAmmA", "+   ?  +") == "doubtful doubtful doubtful doubtful doubtful"
  expect verdicts("AmmAmA", "+  ? +") == "doubtful trusted doubtful"
}

test "a lost vial doesn't stop a failure's doubt" {
  expect verdicts("AmAmA", "+ ? x") == "doubtful doubtful"
  expect readings_against(tray_of("ooAfA"), readings_of("x?+ +"), 3) == [0, 1]
}

test "a faint sample is in doubt if its nearest blank is lost, and no other sample or blank matters" {
  expect verdicts("ooAfmA", each("+?+  +", " ?+  +")) == "doubtful trusted"
  expect verdicts("ooAfAo", "?++ +?") == "trusted"
  expect verdicts("ooAfA", "? + +") == "waiting"
}

test "only the nearest loss is blamed, if it was within the count and nothing can take its place" {
  expect readings_against(tray_of("AmAA"), readings_of("+ ?x"), 1) == [3]
  expect readings_against(tray_of("AmAAoA"), readings_of("+ ??+?"), 1) == [2]
  expect readings_against(tray_of("AAmAA"), readings_of("?? ??"), 2) == [1, 3]
  expect readings_against(tray_of("AmoooA"), readings_of("+ +++?"), 1) == []
}

// A symbol that's given several times is drawn that much more often.
fn drawn_line(edit dice: random.Rng, symbols: Str) -> Text {
  List.filled_by(12, _ => "{Char(symbols[dice.below(symbols.size)])}").join("")
}

test "a result is in doubt just if it would still be, were every unread vial to pass" (seed: u32) {
  var dice = random.new(seed)
  tray = tray_of(drawn_line(edit dice, "AAAAAooBmfst."), reach: 1 + dice.below(6))
  marks = drawn_line(edit dice, "   ++xx?")
  for at in tray.positions() {
    now = verdict_if_run(tray, readings_of(marks), at)
    at_best = verdict_if_run(tray, readings_of(marks.replace(" ", "+")), at)
    expect at_best == if now == :waiting { some(Verdict.trusted) } else { now }
  }
}
