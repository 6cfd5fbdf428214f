// Helpers that let a test write a tray as a line of characters.
//
//     .  an empty position        s  a strong sample        t  an ordinary sample that needs B
//     o  a blank                  f  a faint sample         p  a sample that keeps for 30 minutes
//     A  standard A, and so on    m  an ordinary sample     g  a faint sample that needs B
//
// The samples need standard A unless it says otherwise. A vial takes 10 minutes.
import ./job { Job }
import ./results { Readings }
import ./run { Run }
import ./tray { Tray }
import ./vials { BlankCount, Method, Portions, Reach, Sample, Slot, TraySize }

const symbols = ".oABsfmtpg"

const meanings: List<Slot> = [
  :empty, :blank, :standard(:a), :standard(:b),
  :sample(1), :sample(2), :sample(3), :sample(4), :sample(5), :sample(6),
]

pub fn tray_of(
  sketch: Str,
  size: TraySize = 16,
  reach: Reach = 3,
  blanks_needed: BlankCount = 1,
  portions: Portions = 99,
) -> Tray {
  var tray = Tray(size)
  tray.method = Method { minutes_per_vial: 10, reach, blanks_needed }
  tray.set_sample(1, Sample { name: "Strong", signal: :strong, portions })
  tray.set_sample(2, Sample { name: "Faint", signal: :faint, portions })
  tray.set_sample(3, Sample { name: "Middling", portions })
  tray.set_sample(4, Sample { name: "Tempera", standard: :b, portions })
  tray.set_sample(5, Sample { name: "Perishable", keeps_for: 30, portions })
  tray.set_sample(6, Sample { name: "Glaze", signal: :faint, standard: :b, portions })
  for at, symbol in sketch.bytes {
    slot = meanings[symbols.bytes.find(symbol) else panic("unknown symbol")]
    if slot != :empty { tray.insert(at, slot) }
  }

  tray
}

// An empty tray, on which a vial takes 20 minutes and the count is 3. The samples are S1, S2 and so
// on.
pub fn empty_tray_for(samples: [Sample], size: TraySize) -> Tray {
  var tray = Tray(size)
  tray.method.reach = 3
  for index, sample in samples { tray.set_sample(index + 1, sample) }
  tray
}

// The empty positions at the end are left off.
pub fn sketch_of(slots: [Slot]) -> Text {
  last = slots.find_last_where(slot => slot != :empty) else return ""
  spell(slots[..last + 1].map(slot => meanings.find(slot) else panic("unknown slot")))
}

fn spell(indexes: [Int]) -> Text { indexes.map(index => "{Char(symbols[index])}").join("") }

type SymbolIndex = Int where 0 <= it < 10
type ShortReach = Int where 1 <= it <= 6
type Spare = Int where 0 <= it <= 30

// A tray for a test to generate. `spare` is how many empty positions follow the sketch.
pub data AnyTray {
  sketch: List<SymbolIndex>,
  spare: Spare,
  reach: ShortReach,
  blanks_needed: BlankCount,
} where sketch.size <= 12

pub fn AnyTray.build(self, size: TraySize? = none) -> Tray {
  tray_of(
    spell(@sketch.map(index => Int(index))),
    size else max(@sketch.size + @spare, 8),
    @reach,
    @blanks_needed,
  )
}

// Lines up under a sketch, with "+" for a vial that passed, "x" for one that failed, and "?" for
// one whose reading is lost.
pub fn readings_of(marks: Str) -> Readings {
  var readings: Readings = Map()
  for at, mark in marks.bytes {
    if mark == '+' { readings[at] = :passed }
    if mark == 'x' { readings[at] = :failed }
    if mark == '?' { readings[at] = :lost }
  }

  readings
}

// Each tray is a sketch, followed by "|" and its readings if it has been run. Every sample starts
// with three portions.
pub fn job_of(trays: [Str]) -> Job {
  var job = Job(Run("Altarpiece", tray_of("", portions: 3)))
  for index, line in trays {
    (sketch, marks) = line.cut('|')
    if index > 0 { job = job.with_next_tray() }
    var tray = copy job.current().tray
    tray.refill(tray_of(sketch).slots)
    job.set_tray(tray)
    if marks is not none { job.mark_as_run() }
    for at, reading in readings_of(marks else "") { job.record(index, at, reading) }
  }

  job
}
