// Plans a second run, for the samples that the first left without a result to trust.
import ./plans { plan_for }
import ./results { Readings, verdict_at }
import ./tray { Tray }
import ./vials { Slot }

// The samples that were run, and whose every result is in doubt. One good duplicate is enough to
// spare a sample's other portions.
pub fn unsettled(tray: Tray, readings: Readings) -> List<Int> {
  tray.samples.keys().filter(id => {
    vials = tray.positions().filter(at => tray.slots[at] == :sample(id))
    not vials.is_empty() and vials.all(at => verdict_at(tray, readings, at) == :doubtful)
  })
}

// A fresh tray, with one vial of each unsettled sample that has a portion left. It's none if no
// layout is found that has them all.
pub fn rerun_of(tray: Tray, readings: Readings) -> Tray? {
  // The two runs together use no more paint than there was.
  claim if result is some(next) {
    every id, sample in tray.samples { tray.loaded(id) + next.loaded(id) <= sample.portions }
  }

  repeats = unsettled(tray, readings).filter(id => tray.portions_left(id) > 0)
  plan_for(tray.after_run(), :reorder, repeats.map(id => Slot.sample(id)))
}
