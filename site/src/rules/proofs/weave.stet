// What the weaver keeps true from one vial to the next. None of this is built.
part of weave

// What's woven so far lacks only what's owed, and it isn't too late for any of that.
spec fn Weaver.is_on_course(self, tray: Tray) -> Bool {
  are_led(tray, @vials)
    and are_followed(tray, @vials, @debts)
    and are_washed(tray, @vials)
    and would_wash(tray, @vials, @blanks_owed)
    and @blanks_owed >= 0
    and can_pay(@debts, @vials.size)
    and every debt in @debts { debt.due < @vials.size + tray.method.reach }
}

// This many more blanks would make a faint sample safe.
spec fn would_wash(tray: Tray, vials: [Slot], blanks: Int) -> Bool {
  (vials.has(:blank) or blanks > 0) and every strong in 0..vials.size {
    if tray.sample_in(vials[strong])?.signal == :strong {
      vials[strong..].count(slot => slot == :blank) + blanks >= tray.method.blanks_needed
    }
  }
}

// None is late if they're paid one after another, starting at this index.
spec fn can_pay(debts: [Debt], start: Int) -> Bool {
  every rank in 0..debts.size { start + rank <= debts[rank].due }
}

spec fn unpaid(debts: [Debt], coming: [Slot]) -> [Debt] {
  debts.filter(debt => not coming.has(:standard(debt.letter)))
}

proof fn fewer_debts_are_no_harder(debts: [Debt], start: Int, coming: [Slot]) {
  require can_pay(debts, start)
  claim can_pay(unpaid(debts, coming), start)

  if debts.size > 0 {
    fewer_debts_are_no_harder(debts[..debts.size - 1], start, coming)
  }
}

// This vial can run next without breaking a rule, or making a debt late.
spec fn Weaver.is_ready_for(self, tray: Tray, vial: Slot) -> Bool {
  can_pay(unpaid(@debts, [vial]), @vials.size + 1)
    and if tray.sample_in(vial) is some(sample) {
      (sample.signal != :faint or @blanks_owed == 0) and any other in 0..@vials.size {
        @vials[other] == :standard(sample.standard) and @vials.size - other <= tray.method.reach
      }
    }
}

proof fn only_a_standard_pays(debts: [Debt], first: Slot, second: Slot) {
  require second is not :standard(_)
  claim unpaid(debts, [first, second]) == unpaid(debts, [first])

  if debts.size > 0 { only_a_standard_pays(debts[..debts.size - 1], first, second) }
}

// Whatever sequence `before` was woven from, so was `after`.
spec fn gains_only_controls(before: [Slot], after: [Slot]) -> Bool {
  every sequence: List<Slot> {
    if only_adds_controls(sequence, before) { only_adds_controls(sequence, after) }
  }
}

// The positions that are filled or spoken for. Paying a debt never adds to them.
spec fn Weaver.room_taken(self) -> Int { @vials.size + @debts.size + @blanks_owed }

// A sample may need a standard before it that nobody was owed.
spec fn leading_room(tray: Tray, vial: Slot) -> Int { Int(tray.sample_in(vial) is not none) }

// What holds of a list of vials holds of a tray that begins with them, as the flags judge it.
pub proof fn keeps_its_controls(tray: Tray, vials: [Slot], plan: Tray) {
  require lacks_no_control(tray, vials)
  require identical(plan.samples, tray.samples) and plan.method == tray.method
  require vials.size <= plan.slots.size and plan.slots[..vials.size] == vials
  require every at in vials.size..plan.slots.size { plan.slots[at] == :empty }
  claim has_every_control(plan)

  prove every at in 0..vials.size { plan.slots[at] == vials[at] }
  prove every at in 0..vials.size {
    if plan.sample_at(at) is some(sample) { has_standard_before(plan, at, sample.standard) }
  }

  prove every at in 0..vials.size {
    if plan.sample_at(at) is some(sample) { has_standard_after(plan, at, sample.standard) }
  }

  prove every at in 0..vials.size {
    if plan.sample_at(at)?.signal == :faint {
      is_washed_before(plan, at) and has_blank_before(plan, at)
    }
  }
}
