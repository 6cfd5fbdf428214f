// The run that a first visit shows. It has one of each kind of mistake, so there's something to
// mend.
import colors { rgb }
import ./rules/run { Run }
import ./rules/tray { Tray }
import ./rules/vials { Sample, Slot }

const samples: List<Sample> = [
  Sample { name: "Madder, sleeve", color: rgb(176, 38, 50), signal: :strong, portions: 3 },
  Sample { name: "Cochineal, lips", color: rgb(226, 120, 150), signal: :faint },
  Sample { name: "Lac, curtain", color: rgb(122, 44, 84), portions: 2 },
  Sample {
    name: "Indigo, gown",
    color: rgb(36, 58, 128),
    signal: :strong,
    standard: :b,
    portions: 3,
  },
  Sample { name: "Woad, sky", color: rgb(136, 176, 216), signal: :faint, standard: :b },
  Sample { name: "Weld, foliage", color: rgb(104, 126, 50), standard: :c, portions: 2 },
  Sample { name: "Buckthorn, ribbon", color: rgb(232, 178, 44), standard: :c, keeps_for: 180 },
  Sample { name: "Brazilwood, cheek", color: rgb(226, 124, 84), signal: :faint },
]

const slots: List<Slot> = [
  :blank, :standard(:a), :sample(1), :empty, :sample(2), :sample(3), :standard(:a),
  :blank, :standard(:b), :sample(5), :sample(4), :sample(4), :blank,
  :standard(:c), :sample(6), :sample(7), :standard(:c),
]

pub fn example_run() -> Run {
  var run = Run("Lady in a Blue Gown", example_tray() catch _ { panic("the example doesn't fit") })
  run.standard_names[:a] = "Alizarin"
  run.standard_names[:b] = "Indigotin"
  run.standard_names[:c] = "Luteolin"
  run
}

fn example_tray() -> Tray {
  var tray = Tray(24)
  for index, sample in samples { tray.set_sample(index + 1, sample) }
  for at, slot in slots {
    if slot != :empty { tray.insert(at, slot) }
  }

  tray
}
