import icons { Icon }
import ../bench
import ../rules/fixes { fix_for }
import ../rules/flags { Flag }
import ../words
import ./plan_dialog { PlanDialog }
import ./vial { Vial }

pub view FlagList() {
  var is_planning = false

  <section class="stack" aria-label="Flags" tabindex="-1">
    <div class="row">
      <h2>
        if bench.flags.is_empty() { "Flags" } else { {bench.flags.size.with_noun("flag", "flags")} }
      </h2>
      <button
        class="primary end"
        disabled={bench.tray.samples.is_empty()}
        on.click={@is_planning = true}
      >
        <Icon name={icons.wand_sparkles}/>"Suggest a plan"
      </button>
    </div>
    if @is_planning { <PlanDialog on.close={@is_planning = false}/> }
    if not bench.flags.is_empty() {
      <ul>
        for flag in bench.flags key (flag.at, flag.problem) {
          <FlagCard flag={flag} on.plan={@is_planning = true}/>
        }
      </ul>
    } else if bench.tray.slots.any(slot => slot is :sample(_)) {
      <div class="all-clear">
        <Icon name={icons.shield_check}/>
        <strong>"Nothing is flagged"</strong>
        "Every loaded sample has its standards, is safe from carryover, and is reached in time."
      </div>
    } else {
      <p class="muted">"Once a sample is loaded, anything that could spoil it shows here."</p>
    }
  </section>
}

view FlagCard(flag: Flag, on.plan) {
  slot = bench.tray.slots[flag.at]

  <li class="flag">
    <header>
      <Vial tray={bench.tray} slot={slot}/>
      <div>
        <h3>{words.flag_title(flag)}</h3>
        <small class="muted">{words.slot_name(bench.run, slot)}</small>
      </div>
    </header>
    <p>{words.explain(bench.run, flag)}</p>
    if flag.problem == :degraded {
      <footer><button class="small" on.click={on.plan()}>"Find a better order"</button></footer>
    } else {
      <Remedy flag={flag}/>
    }
  </li>
}

view Remedy(flag: Flag) {
  live found = fix_for(bench.tray, flag)

  <footer>
    if @found is some(fix) {
      // The next flag's button slides under the pointer, so a double click's second half is
      // ignored.
      <button class="small" on.click={if event.click_count < 2 { bench.insert(fix.insertion) }}>
        {words.instruction(bench.tray, fix.insertion)}
      </button>
      <small class="effect muted">{words.effect(fix)}</small>
    } else {
      <small class="muted">"There's no room on the tray to mend this."</small>
    }
  </footer>
}
