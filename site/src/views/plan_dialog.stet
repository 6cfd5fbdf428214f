import widgets/dialog { Dialog }
import ../bench
import ../rules/fill { filling_for }
import ../rules/flags { flags_of, minutes_until }
import ../rules/plans { Approach, plan_for }
import ../rules/standing { due_samples }
import ../rules/tray { Tray }
import ../rules/vials { Slot }
import ../words
import ./disc { Disc }
import ./vial { Vial }

// Shows two ways to mend the whole tray, and one to fill it. Nothing changes until one is chosen.
pub view PlanDialog(on.close) {
  var seen = bench.snapshot()
  var loads_due = bench.tray.sample_vials().is_empty()
  live due = due_samples(bench.job)
  live extra: List<Slot> = if @loads_due { @due.map(id => Slot.sample(id)) } else { [] }

  fn use_plan(plan: Tray) {
    bench.adopt(plan, @seen)
    on.close()
  }

  <Dialog class="plans" aria-label="Suggested plans" on.close={on.close()}>
    <h2>"Suggested plans"</h2>
    <p class="hint">
      "Now: {words.makeup(bench.tray)}. A plan keeps every sample vial, and closes any gaps."
    </p>
    if not @due.is_empty() {
      <label>
        <input type="checkbox" checked={edit @loads_due}/>
        "Also load one portion of the {@due.size.with_noun("Due sample", "Due samples")} still on the shelf"
      </label>
    }
    <div class="choices">
      <Choice approach={:keep_order} extra={@extra} title="Keep my order" on.use={use_plan(value)}>
        "Only inserts blanks and standards."
      </Choice>
      <Choice approach={:reorder} extra={@extra} title="Reorder" on.use={use_plan(value)}>
        "Moves samples, and lays out blanks and standards afresh, unless your order does better."
      </Choice>
      <FillChoice is_any_due={not @due.is_empty()} on.use={use_plan(value)}/>
    </div>
    <footer><button autofocus on.click={on.close()}>"Cancel"</button></footer>
  </Dialog>
}

view Choice(approach: Approach, extra: [Slot], title: Str, children: view(), on.use: Tray) {
  live found = plan_for(bench.tray, approach, extra)

  <article class="choice {approach.name}">
    <h3>{title}</h3>
    <p class="hint">children()</p>
    if @found is some(plan) {
      <Offer plan={plan} title={title} on.use={on.use(value)}/>
    } else {
      <p class="no-plan">
        "No layout was found that fits {bench.tray.slots.size} positions. Use a larger tray, or choose “Fill the tray” to leave some samples for a later one."
      </p>
    }
  </article>
}

view FillChoice(is_any_due: Bool, on.use: Tray) {
  <article class="choice fill">
    <h3>"Fill the tray"</h3>
    <p class="hint">"Adds the Due samples that fit with no flag, preferring lower numbers."</p>
    if bench.run.has_been_run() {
      <p class="no-plan">"This tray has been run. Start the next tray, and fill that."</p>
    } else if not is_any_due {
      <p class="no-plan">"Nothing is due."</p>
    } else if filling_for(bench.job) is some(found) {
      <Offer plan={found.plan} title="Fill the tray" on.use={on.use(value)}/>
      <LeftOut ids={found.late_even_alone} reason="Late even alone on a tray"/>
      <LeftOut ids={found.left_for_later} reason="Left for a later tray"/>
    } else {
      <p class="no-plan">
        "No flag-free layout of the loaded vials was found. Take some samples out, and try again."
      </p>
    }
  </article>
}

view LeftOut(ids: [Int], reason: Str) {
  if ids.is_empty() { return }
  <p class="left-out"><b>"{reason}:"</b>" {words.sample_names(bench.run, ids)}."</p>
}

view Offer(plan: Tray, title: Str, on.use: Tray) {
  <Preview plan={plan}/>
  <p class="makeup">{words.makeup(plan)}</p>
  <button
    class.primary={flags_of(plan).is_empty()}
    aria-label="Use this plan: {title}"
    disabled={plan == bench.tray}
    on.click={on.use(plan)}
  >
    if plan == bench.tray { "This is the tray as it stands" } else { "Use this plan" }
  </button>
}

view Preview(plan: Tray) {
  left = flags_of(plan)

  <Disc tray={plan}>
    view well(at) { <Vial tray={plan} slot={plan.slots[at]}/> }
    <strong>{words.duration(minutes_until(plan, plan.slots.size))}</strong>
    if left.is_empty() { <b class="left success">"No flags"</b> }
    for flag in left[..min(left.size, 3)] key (flag.at, flag.problem) {
      <b class="left danger">{words.flag_title(flag)}</b>
    }
    if left.size > 3 { <b class="left danger">"and {left.size - 3} more"</b> }
  </Disc>
}
