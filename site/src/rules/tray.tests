import ./sketches { sketch_of, tray_of }

fn inserting(sketch: Str, at: Int, vial: Slot) -> (Text, Int) {
  var tray = tray_of(sketch, size: 8, portions: 2)
  landing = tray.insert(at, vial)
  (sketch_of(tray.slots), landing)
}

test "an insertion shifts vials only as far as the next gap" {
  expect inserting("As.fA", 2, :blank) == ("AsofA", 2)
  expect inserting("Asf.mA", 2, :blank) == ("AsofmA", 2)
}

test "with no gap after it, an insertion shifts the earlier vials back" {
  expect inserting("A.A.sfmA", 5, :blank) == ("A.AsofmA", 4)
  expect inserting("A.A.sfmm", 8, :standard(:a)) == ("A.AsfmmA", 7)
}

test "an insertion needs a free position and a portion" {
  expect inserting("AsofmAoA", 3, :blank) fails Refusal.tray_full
  expect inserting("ff", 3, :sample(2)) fails Refusal.no_portion_left
  expect inserting("", 0, :sample(77)) fails Refusal.no_portion_left
}

fn moving(sketch: Str, from: Int, to: Int) -> Text {
  var tray = tray_of(sketch)
  tray.move(from, to)
  sketch_of(tray.slots)
}

test "a move shifts other vials only if its target is taken" {
  expect moving("Asf.A", 1, 3) == "A.fsA"
  expect moving("AsmfA", 3, 1) == "AfsmA"
  expect moving("AsmfA", 1, 3) == "AmfsA"
}

test "a tray can't shrink past a vial" {
  var tray = tray_of("A.......f")
  expect tray.resize(8) fails Refusal.positions_in_use
  tray.resize(9)
  expect tray.slots.size == 9
  tray.resize(72)
  expect tray.slots.size == 72 and sketch_of(tray.slots) == "A.......f"
}

test "a sample can't be given fewer portions than are loaded" {
  var tray = tray_of("AffA")
  expect tray.set_sample(2, Sample { name: "Faint", portions: 1 }) fails Refusal.portions_in_use
  tray.set_sample(2, Sample { name: "Faint", portions: 2 })
  expect tray.portions_left(2) == 0
}

test "removing a sample takes out its vials and no others" {
  var tray = tray_of("AfmfA")
  tray.remove_sample(2)
  expect sketch_of(tray.slots) == "A.m.A" and tray.samples.keys() == [1, 3, 4, 5, 6]
}

test "a new sample gets the next id, or a free one if there's no next" {
  var tray = tray_of("")
  tray.remove_sample(3)
  expect tray.next_sample_id() == 7
  tray.set_sample(Int.max_value(), Sample { name: "Written by hand" })
  expect tray.next_sample_id() == 3
}
