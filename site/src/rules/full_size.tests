// Trays for a test to generate that go up to the page's limits, as a sketch doesn't: 72 positions,
// six standards, the longest count, and samples that run out.
import random
import ./tray { Tray }
import ./vials { Letter, Method, Reach, Sample, Signal, Slot, max_positions, min_positions }

// The short counts are the hard ones, since six standards compete for a place within them.
const reaches: List<Reach> = [1, 2, 3, 4, 5, 6, 7, 8, 12, 30, 72]

// A generated list is nearly always short, so the tray is drawn from a seed instead.
pub fn drawn_tray(seed: u32) -> Tray {
  var dice = random.new(seed)
  size = if dice.below(2) == 0 { max_positions } else { min_positions + dice.below(64) }
  var tray = Tray(size)
  tray.method = Method {
    minutes_per_vial: 10,
    reach: reaches[dice.below(reaches.size)],
    blanks_needed: 1 + dice.below(3),
  }

  sample_count = 1 + dice.below(size)
  for id in 1..=sample_count {
    tray.set_sample(id, Sample {
      name: "Speck {id}",
      signal: Signal.all[dice.below(Signal.all.size)],
      standard: Letter.all[dice.below(Letter.all.size)],
      portions: dice.below(4),
      keeps_for: if dice.below(6) == 0 { 10 * dice.below(size) } else { none },
    })
  }

  for _ in 0..min(dice.below(size + 8), size) {
    id = 1 + dice.below(sample_count)
    vial: Slot = match dice.below(8) {
      0 => :blank
      1..=6 if tray.portions_left(id) > 0 => :sample(id)
      else => :standard(Letter.all[dice.below(Letter.all.size)])
    }

    tray.insert(dice.below(size + 1), vial)
  }

  tray
}

pub fn standards_needed(tray: Tray) -> Int {
  Letter.all.count(letter => tray.slots.any(slot => tray.sample_in(slot)?.standard == letter))
}

test "the trays that are drawn reach the page's limits" {
  trays = List.filled_by(100, seed => drawn_tray(u32(seed)))
  expect trays.any(tray => tray.vials().size == 72 and standards_needed(tray) == 6)
  expect trays.any(tray => tray.method.reach == 1) and trays.any(tray => tray.method.reach == 72)
}
