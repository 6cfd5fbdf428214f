import icons { Icon }
import ../bench
import ../rules/flags
import ../words
import ./disc { Disc }
import ./hand { Grip }
import ./keys { KeyHelp, press_on_tray }
import ./vial { Vial }

// The tray as it's being loaded, with a button at each position.
pub view Carousel() {
  at = bench.cursor
  is_empty = bench.tray.slots[at] == :empty

  <section class="carousel" aria-label="Positions" on.keydown={press_on_tray(event)}>
    <Disc tray={bench.tray}>
      view well(position) { <Well at={position}/> }
      <Details at={at}/>
    </Disc>
    <div class="tools">
      <button class="ghost small" disabled={is_empty or at == 0} on.click={bench.move(at, at - 1)}>
        <Icon name={icons.rotate_ccw}/>"Earlier"
      </button>
      <button
        class="ghost small"
        disabled={is_empty or at + 1 == bench.tray.slots.size}
        on.click={bench.move(at, at + 1)}
      >
        <Icon name={icons.rotate_cw}/>"Later"
      </button>
      <button class="ghost small" disabled={is_empty} on.click={bench.take_out(at)}>
        <Icon name={icons.arrow_up_from_line}/>"Take out"
      </button>
      <button class="ghost small" disabled={bench.tray.end() == 0} on.click={bench.unload()}>
        <Icon name={icons.circle_dashed}/>"Unload all"
      </button>
      <KeyHelp/>
    </div>
    <p class="hint">
      "▲ is a strong sample and ▽ a faint one. A smear is residue, until a blank washes it out."
    </p>
  </section>
}

view Well(at: Int) {
  slot = bench.tray.slots.get(at) else return
  is_flagged = bench.flags.any(flag => flag.at == at)
  warning = if is_flagged { ", flagged" } else { "" }

  <button
    id="well-{at}"
    class="plain well marked"
    class.flagged={is_flagged}
    class.target={hand.target == at}
    class.lifted={hand.held?.from == at}
    tabindex={if at == bench.cursor { 0 } else { -1 }}
    aria-pressed={at == bench.cursor}
    aria-label="Position {at + 1}: {words.slot_name(bench.run, slot)}{warning}"
    on.click={bench.select(at)}
    on.pointerdown={hand.grab(Grip { vial: slot, from: at }, event)}
  >
    <Vial tray={bench.tray} slot={slot}/>
  </button>
}

view Details(at: Int) {
  slot = bench.tray.slots[at]

  <span class="eyebrow">"Position {at + 1}"</span>
  <strong>{words.slot_name(bench.run, slot)}</strong>
  <span class="muted">
    if bench.tray.sample_at(at) is some(sample) {
      "{sample.signal.label} signal, checked against {words.standard_name(bench.run, sample.standard)}."
    } else {
      match slot {
        :blank => "Washes out residue, and shows any that's left."
        :standard(_) => "Shows whether the instrument has drifted."
        else => "The instrument skips it, so it's not a blank. Pick a vial from the shelf to fill it."
      }
    }
  </span>
  if slot != :empty {
    <span>
      "Reached after {words.duration(flags.minutes_until(bench.tray, at))}"
      if bench.tray.sample_at(at)?.keeps_for is some(limit) {
        ", and keeps for {words.duration(limit)}"
      }
    </span>
  }
}
