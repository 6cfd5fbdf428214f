// Why a sample that doesn't fit straight after a plan can't follow it at all. None of this is
// built.
part of fill

proof fn no_shorter_lead_will_do(plan: Tray, longer: Tray, id: Int, at: Int) {
  claim if goes_on_to(plan, longer, id, at) {
    plan.samples.get(id) is some(sample) and fits_after(plan, sample)
  }

  if not goes_on_to(plan, longer, id, at) { return }
  sample = plan.samples.get(id) else return
  (end, standard) = (plan.end(), Slot.standard(sample.standard))
  lead = longer.slots[end..at]
  prove every other in 0..end { longer.slots[other] == plan.slots[other] }
  prove not breaks_rule(longer, at, :carryover) and not breaks_rule(longer, at, :no_blank_before)
  prove not breaks_rule(longer, at, :no_standard_before)
    and not breaks_rule(longer, at, :no_standard_after)
  prove not breaks_rule(longer, at, :degraded)
  prove lead.count(slot => slot == :blank) >= blanks_to_follow(plan, sample)
  prove lead.count(slot => slot != :empty)
    >= lead.count(slot => slot == :blank) + Int(lead.has(standard))
  prove if not lead.has(standard) {
    standard_before(plan, end, sample.standard) is some(nearest)
      and vials_from(plan, nearest, end) + lead.count(slot => slot != :empty) <= plan.method.reach
  } by {
    if not lead.has(standard) {
      a_standard_in_reach_is_the_plans(plan, longer, sample.standard, at)
    }
  }

  spec least = blanks_to_follow(plan, sample) + standards_to_follow(plan, sample)
  prove lead.count(slot => slot != :empty) >= least
  prove end + least + 2 <= plan.slots.size
  prove distance(longer, 0, at) >= vials_from(plan, 0, end) + least
}

proof fn a_standard_in_reach_is_the_plans(plan: Tray, longer: Tray, letter: Letter, at: Int) {
  require is_layout_of(longer, plan) and plan.end() <= at < longer.slots.size
  require longer.slots[..plan.end()] == plan.slots[..plan.end()]
  require has_standard_before(longer, at, letter)
    and not longer.slots[plan.end()..at].has(:standard(letter))
  claim standard_before(plan, plan.end(), letter) is some(nearest)
    and vials_from(plan, nearest, plan.end()) + distance(longer, plan.end(), at)
      <= plan.method.reach

  end = plan.end()
  nearest = standard_before(plan, end, letter) else return
  prove distance(longer, nearest, at) <= plan.method.reach
}

proof fn what_is_late_alone_cannot_follow(tray: Tray, plan: Tray, id: Int) {
  require is_late_even_alone(tray, id) and is_layout_of(plan, tray)
  claim not could_follow(plan, id)

  prove every longer: Tray {
    every at: Int { not goes_on_to(plan, longer, id, at) }
  } by {
    if goes_on_to(plan, longer, id, at) { no_layout_reaches_it_in_time(tray, longer, id, at) }
  }
}
