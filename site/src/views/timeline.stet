import ../bench
import ../lanes { Lane, filled_positions, lanes_of }
import ../rules/flags { minutes_until }
import ./vial { Vial }

// The tray, unrolled into the order in which it runs.
pub view Timeline() {
  filled = filled_positions(bench.tray)

  if filled.is_empty() { return }
  <section class="timeline card stack" aria-label="Timeline">
    <div class="row">
      <h2>"The run, unrolled"</h2>
      <p class="hint">
        "A green band is where a sample is safe. Each ✕ is a sample that's outside its band."
      </p>
    </div>
    <div
      class="scroller"
      tabindex="0"
      role="img"
      aria-label="A chart of where the flags fall in the run"
    >
      <div class="line">
        <span class="title"></span>
        for at in filled {
          <span class="cell head" class.current={at == bench.cursor}>
            "{at + 1}"<Vial tray={bench.tray} slot={bench.tray.slots[at]}/>
          </span>
        }
      </div>
      for lane in lanes_of(bench.run) key lane.title { <Band lane={lane}/> }
      <div class="line clock">
        <span class="title">"Hours from the start"</span>
        for at in filled {
          minutes = minutes_until(bench.tray, at)
          <span class="cell">"{minutes / 60}:{(minutes % 60).zero_pad(2)}"</span>
        }
      </div>
    </div>
  </section>
}

view Band(lane: Lane) {
  <div class="line lane">
    <span class="title">{lane.title}</span>
    for turn, cell in lane.cells key turn {
      <span class="cell" data-ground={cell.ground}>
        if cell.has_sample {
          <b>
            if cell.ground == :safe { "✓" } else { "✕" }
          </b>
        }
      </span>
    }
  </div>
}
