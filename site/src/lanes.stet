// The timeline's lanes. Each shows, for one rule, the stretches of the run where a sample is safe.
import ./rules/flags {
  blank_before, blanks_owed, is_covered_after, is_covered_before, minutes_until,
}
import ./rules/run { Run }
import ./rules/tray { Tray }
import ./rules/vials { Letter }
import ./words

// A guard is the blank or the standard that makes a stretch safe.
pub type Ground = safe | unsafe | guard

// `has_sample` says that the vial here is a sample which this lane's rule is about.
pub data Cell { ground: Ground, has_sample: Bool }

// There's a cell for each vial, and none for an empty position.
pub data Lane { title: Text, cells: List<Cell> }

pub fn filled_positions(tray: Tray) -> List<Int> {
  tray.positions().filter(at => tray.slots[at] != :empty)
}

pub fn lanes_of(run: Run) -> List<Lane> {
  tray = run.tray
  filled = filled_positions(tray)
  var lanes: List<Lane> = [
    Lane { title: "Free of residue", cells: filled.map(at => residue_cell(tray, at)) },
  ]
  for letter in run.letters_in_use() {
    cells = filled.map(at => standard_cell(tray, at, letter))
    lanes.push(Lane { title: words.standard_name(run, letter), cells })
  }

  for id, sample in tray.samples {
    limit = sample.keeps_for else continue
    if tray.loaded(id) == 0 { continue }
    cells = filled.map(at => cell(minutes_until(tray, at) <= limit, tray.slots[at] == :sample(id)))
    lanes.push(Lane { title: "S{id} keeps for {words.duration(limit)}", cells })
  }

  lanes
}

const guard = Cell { ground: :guard, has_sample: false }

fn cell(is_safe: Bool, has_sample: Bool) -> Cell {
  Cell { ground: if is_safe { :safe } else { :unsafe }, has_sample }
}

fn residue_cell(tray: Tray, at: Int) -> Cell {
  if tray.slots[at] == :blank { return guard }
  is_washed = blank_before(tray, at) is not none and blanks_owed(tray, at) == 0
  cell(is_washed, tray.sample_at(at)?.signal == :faint)
}

fn standard_cell(tray: Tray, at: Int, letter: Letter) -> Cell {
  if tray.slots[at] == :standard(letter) { return guard }
  is_covered = is_covered_before(tray, at, letter) and is_covered_after(tray, at, letter)
  cell(is_covered, tray.sample_at(at)?.standard == letter)
}
