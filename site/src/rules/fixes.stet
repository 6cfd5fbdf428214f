// Suggests the insertion that best clears one flag.
import ./definitions { vials_in }
import ./flags { Flag, Problem, blanks_owed, flags_of, last_strong_before, vials_from }
import ./tray { Tray }
import ./vials { Control, Slot }

// `count` vials go in so that they run just before whatever is at the position.
pub data Insertion { at: Int, vial: Control, count: Int = 1 }

// An insertion pushes later vials along, so it can raise flags as well as clear them.
pub data Fix { insertion: Insertion, clears: Int, raises: Int }

pub fn Insertion.apply(self, edit tray: Tray) {
  // An insertion neither drops a sample nor spends another portion of one.
  claim every id: Int { tray.loaded(id) == old tray.loaded(id) }
  claim identical(tray.samples, old tray.samples)
  claim tray.method == old tray.method

  // Its vials run where it said, and nothing else in the run changes.
  claim if succeeds and @count > 0 {
    tray.vials()
      == vials_in((old tray.slots)[..@at])
        + List<Slot>.filled(@count, @vial)
        + vials_in((old tray.slots)[@at..])
  }

  var at = @at
  for done in 0..@count {
    invariant if done == 0 { at == @at and tray.slots == old tray.slots }
    invariant if done > 0 {
      0 <= at <= tray.slots.size
        and 0 <= @at <= old tray.slots.size
        and vials_in(tray.slots[..at]) == vials_in((old tray.slots)[..@at])
    }

    invariant if done > 0 {
      vials_in(tray.slots[at..])
        == List<Slot>.filled(done, @vial) + vials_in((old tray.slots)[@at..])
    }

    at = tray.insert(at, @vial)
  }
}

// This is none if there's no room, or if the sample is reached too late, which no insertion mends.
pub fn fix_for(tray: Tray, flag: Flag) -> Fix? {
  before = troubles(tray)
  var trials = List<Trial>()
  for insertion in candidates(tray, flag) {
    var changed = copy tray
    insertion.apply(edit changed) catch _ { continue }
    after = troubles(changed)
    raised = without(after, before)
    trials.push(Trial {
      fix: Fix { insertion, clears: without(before, after).size, raises: raised.size },
      made_late: raised.count(trouble => trouble.problem == :degraded),
      disturbed: positions_changed(tray, changed),
    })
  }

  trials.min_by(it => (it.made_late, it.fix.raises - it.fix.clears, it.disturbed))?.fix
}

data Trial { fix: Fix, made_late: Int, disturbed: Int }

// Each of these would clear the flag.
fn candidates(tray: Tray, flag: Flag) -> List<Insertion> {
  sample = tray.sample_at(flag.at) else return []
  places = List.filled_by(tray.end() + 1, at => at)
  standards = places.map(at => Insertion { at, vial: :standard(sample.standard) })
  reach = tray.method.reach
  match flag.problem {
    :carryover => {
      source = last_strong_before(tray, flag.at) else return []
      count = blanks_owed(tray, flag.at)
      places[source + 1..flag.at + 1].map(at => Insertion { at, vial: :blank, count })
    }
    :no_blank_before => places[..flag.at + 1].map(at => Insertion { at, vial: :blank })
    :no_standard_before =>
      standards[..flag.at + 1].filter(it => vials_from(tray, it.at, flag.at) < reach)
    :no_standard_after =>
      standards[flag.at + 1..].filter(it => vials_from(tray, flag.at, it.at) <= reach)
    :degraded => []
  }
}

// A flag by its sample's place among the samples, which an insertion doesn't change.
data Trouble { rank: Int, problem: Problem }

fn troubles(tray: Tray) -> List<Trouble> {
  flags_of(tray).map(flag => Trouble {
    rank: tray.slots[..flag.at].count(slot => slot is :sample(_)),
    problem: flag.problem,
  })
}

fn without(these: [Trouble], those: [Trouble]) -> List<Trouble> {
  these.filter(trouble => not those.has(trouble))
}

fn positions_changed(before: Tray, after: Tray) -> Int {
  var changed = 0
  for at, slot in before.slots {
    if after.slots[at] != slot { changed += 1 }
  }

  changed
}
