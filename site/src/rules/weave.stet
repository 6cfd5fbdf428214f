// Threads blanks and standards through a sequence of vials, wherever its samples need them.
import ./tray { Tray }
import ./vials { Letter, Slot }

// When to run the standard that follows a sample. `tidy` runs it before a sample of another kind,
// which is easy to read. `thrifty` waits as long as it may, which can save vials.
pub type Style = tidy | thrifty

pub fn weave(tray: Tray, sequence: [Slot], style: Style) -> List<Slot> {
  claim every id: Int { count_of(result, id) == count_of(sequence, id) }

  var weaver = Weaver {}
  for vial in sequence {
    weaver.prepare_for(tray, vial, style)
    weaver.push(tray, vial)
  }

  while weaver.debts.first() is some(debt) { weaver.push(tray, :standard(debt.letter)) }
  weaver.vials
}

pub spec fn count_of(vials: [Slot], id: Int) -> Int { vials.count(slot => slot == :sample(id)) }

// A standard that some sample still needs after it, and the last index at which it may run.
data Debt { letter: Letter, due: Int }

// The debts are in the order that they fall due, and there's always time left to pay them all.
data Weaver { vials: List<Slot> = [], debts: List<Debt> = [], blanks_owed: Int = 0 }

fn Weaver.push(edit self, tray: Tray, vial: Slot) {
  claim @vials == old @vials + [vial]

  if vial == :blank { @blanks_owed = max(@blanks_owed - 1, 0) }
  if vial is :standard(letter) { @debts.retain(debt => debt.letter != letter) }
  if tray.sample_in(vial) is some(sample) {
    if sample.signal == :strong { @blanks_owed = tray.method.blanks_needed }
    if @debts.all(debt => debt.letter != sample.standard) {
      @debts.push(Debt { letter: sample.standard, due: @vials.size + tray.method.reach })
    }
  }

  @vials.push(vial)
}

// Adds the blanks and standards that have to run before this vial.
fn Weaver.prepare_for(edit self, tray: Tray, vial: Slot, style: Style) {
  claim every id: Int { count_of(@vials, id) == count_of(old @vials, id) }

  sample = tray.sample_in(vial) else return @make_time_for(tray, [vial])
  while style == :tidy and @debts.first() is some(debt) and debt.letter != sample.standard {
    @push(tray, :standard(debt.letter))
  }

  while sample.signal == :faint and @blanks_owed > 0 {
    @make_time_for(tray, [:blank])
    @push(tray, :blank)
  }

  @make_time_for(tray, [vial])
  standard = Slot.standard(sample.standard)
  while not @vials[max(@vials.size - tray.method.reach, 0)..].has(standard) {
    letter = if @can_wait_for([standard, vial]) { sample.standard } else { @debts[0].letter }
    @push(tray, :standard(letter))
  }
}

// Pays the oldest debts, until the rest can wait for these vials to run.
fn Weaver.make_time_for(edit self, tray: Tray, coming: [Slot]) {
  claim every id: Int { count_of(@vials, id) == count_of(old @vials, id) }

  while not @can_wait_for(coming) { @push(tray, :standard(@debts[0].letter)) }
}

fn Weaver.can_wait_for(self, coming: [Slot]) -> Bool {
  var turn = @vials.size + coming.size
  for debt in @debts {
    if coming.has(:standard(debt.letter)) { continue }
    if turn > debt.due { return false }
    turn += 1
  }

  true
}
