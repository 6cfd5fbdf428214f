// Threads blanks and standards through a sequence of vials, wherever its samples need them.
import ./definitions {
  distance, has_blank_before, has_standard_after, has_standard_before, is_washed_before,
  only_adds_controls,
}
import ./flags { has_every_control }
import ./tray { Tray }
import ./vials { Letter, Slot }

part proofs/weave

// When to run the standard that follows a sample. `tidy` runs it before a sample of another kind,
// which is easy to read. `thrifty` waits as long as it may, which can save vials.
// `blank_first` is thrifty too, but opens with the blank that a faint sample needs, where it parts
// no sample from its standard.
pub type Style = tidy | thrifty | blank_first

pub fn weave(tray: Tray, sequence: [Slot], style: Style) -> List<Slot> {
  claim every id: Int { count_of(result, id) == count_of(sequence, id) }
  claim only_adds_controls(sequence, result)
  claim lacks_no_control(tray, result)
  claim result.size <= ample_room(tray, sequence)
  claim terminates

  var weaver = Weaver {}
  if style == :blank_first and sequence.any(vial => tray.sample_in(vial)?.signal == :faint) {
    weaver.push(tray, :blank)
  }

  for index, vial in sequence {
    // The run so far lacks only what's owed, so paying the last debts completes it.
    invariant weaver.is_on_course(tray) and only_adds_controls(sequence[..index], weaver.vials)
    invariant weaver.room_taken() <= own_room(tray, sequence[..index]) + 1

    // With no faint sample, the blanks that are owed are never run.
    invariant has_faint(tray, sequence)
      or weaver.room_taken() - weaver.blanks_owed <= own_room(tray, sequence[..index])

    weaver.prepare_for(tray, vial, style)
    weaver.push(tray, vial)
  }

  while not weaver.debts.is_empty() {
    invariant weaver.is_on_course(tray) and only_adds_controls(sequence, weaver.vials)
    decreases weaver.debts.size

    weaver.pay_oldest(tray)
  }

  weaver.vials
}

pub spec fn count_of(vials: [Slot], id: Int) -> Int { vials.count(slot => slot == :sample(id)) }

// Positions for these vials, with two standards for each sample, blanks for each strong one, and
// one more blank if any is faint.
pub spec fn ample_room(tray: Tray, vials: [Slot]) -> Int {
  own_room(tray, vials) + Int(has_faint(tray, vials))
}

spec fn own_room(tray: Tray, vials: [Slot]) -> Int { vials.sum(vial => room_for(tray, vial)) }

pub spec fn has_faint(tray: Tray, vials: [Slot]) -> Bool {
  vials.any(vial => tray.sample_in(vial)?.signal == :faint)
}

pub spec fn room_for(tray: Tray, vial: Slot) -> Int {
  sample = tray.sample_in(vial) else return 1
  if sample.signal == :strong { 3 + tray.method.blanks_needed } else { 3 }
}

// The rules on standards and blanks, for a list of vials that may be too long for any tray.
pub spec fn lacks_no_control(tray: Tray, vials: [Slot]) -> Bool {
  are_led(tray, vials) and are_followed(tray, vials, []) and are_washed(tray, vials)
}

spec fn are_led(tray: Tray, vials: [Slot]) -> Bool {
  every at in 0..vials.size {
    if tray.sample_in(vials[at]) is some(sample) {
      any other in 0..at {
        vials[other] == :standard(sample.standard) and at - other <= tray.method.reach
      }
    }
  }
}

// Each sample has its standard after it, or else is owed one that falls due in time.
spec fn are_followed(tray: Tray, vials: [Slot], debts: [Debt]) -> Bool {
  every at in 0..vials.size {
    if tray.sample_in(vials[at]) is some(sample) {
      (any other in at + 1..vials.size {
        vials[other] == :standard(sample.standard) and other - at <= tray.method.reach
      })
        or any debt in debts {
          debt.letter == sample.standard and debt.due - at <= tray.method.reach
        }
    }
  }
}

spec fn are_washed(tray: Tray, vials: [Slot]) -> Bool {
  have_a_blank = every faint in 0..vials.size {
    if tray.sample_in(vials[faint])?.signal == :faint { vials[..faint].has(:blank) }
  }

  have_a_blank and every faint in 0..vials.size {
    every strong in 0..faint {
      if tray.sample_in(vials[strong])?.signal == :strong
          and tray.sample_in(vials[faint])?.signal == :faint {
        vials[strong..faint].count(slot => slot == :blank) >= tray.method.blanks_needed
      }
    }
  }
}

// A standard that some sample still needs after it, and the last index at which it may run.
data Debt { letter: Letter, due: Int }

// The debts are in the order that they fall due, and there's always time left to pay them all.
// The blanks are owed to the next faint sample, and the first needs one even with no strong one.
data Weaver { vials: List<Slot> = [], debts: List<Debt> = [], blanks_owed: Int = 1 }

fn Weaver.push(edit self, tray: Tray, vial: Slot) {
  proved require @is_on_course(tray) and @is_ready_for(tray, vial)
  claim @vials == old @vials + [vial]
  claim if vial is :standard(_) {
    @debts == unpaid(old @debts, [vial]) and @blanks_owed == old @blanks_owed
  }

  claim @is_on_course(tray)
  claim if vial == :blank {
    @debts == old @debts and @blanks_owed == max(old @blanks_owed - 1, 0)
  }

  claim @room_taken() + leading_room(tray, vial) <= old @room_taken() + room_for(tray, vial)
  claim @debts.size <= old @debts.size + leading_room(tray, vial)

  if vial == :blank { @blanks_owed = max(@blanks_owed - 1, 0) }
  if vial is :standard(letter) { @debts.retain(debt => debt.letter != letter) }
  if tray.sample_in(vial) is some(sample) {
    if sample.signal == :strong { @blanks_owed = tray.method.blanks_needed }
    if @debts.all(debt => debt.letter != sample.standard) {
      // The last debt falls due before the new one, which leaves a turn for that.
      prove @debts.is_empty() or @vials.size + @debts.size <= @debts[@debts.size - 1].due
      @debts.push(Debt { letter: sample.standard, due: @vials.size + tray.method.reach })
    }
  }

  @vials.push(vial)
}

fn Weaver.pay_oldest(edit self, tray: Tray) {
  proved require @is_on_course(tray) and not @debts.is_empty()
  claim @is_on_course(tray) and @blanks_owed == old @blanks_owed
  claim @vials == old @vials + [:standard(old @debts[0].letter)] and @debts.size < old @debts.size
  claim if can_pay(old @debts, old @vials.size + 1) { can_pay(@debts, @vials.size + 1) }

  standard = Slot.standard(@debts[0].letter)
  proof fewer_debts_are_no_harder(@debts[1..], @vials.size + 1, [standard])
  prove if can_pay(@debts, @vials.size + 1) {
    can_pay(unpaid(@debts, [standard]), @vials.size + 2)
  } by {
    fewer_debts_are_no_harder(@debts[1..], @vials.size + 2, [standard])
  }

  @push(tray, standard)
}

// Adds the blanks and standards that have to run before this vial.
fn Weaver.prepare_for(edit self, tray: Tray, vial: Slot, style: Style) {
  proved require @is_on_course(tray)
  claim every id: Int { count_of(@vials, id) == count_of(old @vials, id) }
  claim gains_only_controls(old @vials, @vials)
  claim @is_on_course(tray) and @is_ready_for(tray, vial)
  claim @room_taken() <= old @room_taken() + leading_room(tray, vial)
  claim tray.sample_in(vial)?.signal == :faint or @blanks_owed == old @blanks_owed

  sample = tray.sample_in(vial) else return @make_time_for(tray, [vial])
  while style == :tidy and @debts.first() is some(debt) and debt.letter != sample.standard {
    decreases @debts.size

    @pay_oldest(tray)
  }

  while sample.signal == :faint and @blanks_owed > 0 {
    invariant @room_taken() <= old @room_taken()
    decreases @blanks_owed

    @make_time_for(tray, [:blank])
    @push(tray, :blank)
  }

  @make_time_for(tray, [vial])
  prove unpaid(@debts, [vial]) == @debts
  standard = Slot.standard(sample.standard)
  while not @vials[max(@vials.size - tray.method.reach, 0)..].has(standard) {
    invariant @is_on_course(tray) and can_pay(@debts, @vials.size + 1)
    invariant @room_taken() <= old @room_taken() + Int(@vials.last() == standard)
    decreases @debts.size + Int(@vials.last() != standard)

    prove unpaid(@debts, [standard, vial]) == unpaid(@debts, [standard]) by {
      only_a_standard_pays(@debts, standard, vial)
    }

    if @can_wait_for([standard, vial]) { @push(tray, standard) } else { @pay_oldest(tray) }
  }

  prove unpaid(@debts, [vial]) == @debts
}

// Pays the oldest debts, until the rest can wait for these vials to run.
fn Weaver.make_time_for(edit self, tray: Tray, coming: [Slot]) {
  proved require @is_on_course(tray)
  claim every id: Int { count_of(@vials, id) == count_of(old @vials, id) }
  claim gains_only_controls(old @vials, @vials)
  claim @is_on_course(tray) and @blanks_owed == old @blanks_owed
  claim @room_taken() <= old @room_taken()
  claim can_pay(unpaid(@debts, coming), @vials.size + coming.size)

  while not @can_wait_for(coming) {
    decreases @debts.size

    @pay_oldest(tray)
  }
}

fn Weaver.can_wait_for(self, coming: [Slot]) -> Bool {
  claim result == can_pay(unpaid(@debts, coming), @vials.size + coming.size)

  var turn = @vials.size + coming.size
  for rank, debt in @debts {
    invariant turn == @vials.size + coming.size + unpaid(@debts[..rank], coming).size

    if coming.has(:standard(debt.letter)) { continue }
    if turn > debt.due { return false }
    turn += 1
  }

  true
}
