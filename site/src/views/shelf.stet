import ../bench
import ../rules/standing { shelf_of }
import ../rules/vials { Slot }
import ../words
import ./hand { Grip }
import ./standing_badge { StandingBadge }
import ./vial { Vial }

// Everything that can be loaded.
pub view Shelf() {
  place = if bench.is_next_place_taken { "ahead of the one at" } else { "at" }

  <section class="shelf stack" aria-label="Shelf">
    <h2>"Shelf"</h2>
    <p class="hint">
      "Click a vial to load it {place} position {bench.cursor + 1}, or drag it to any other."
    </p>
    <div class="controls">
      <Control vial={:blank} caption="Blank"/>
      for letter in bench.run.letters_in_use() {
        <Control
          vial={:standard(letter)}
          caption={bench.run.standard_names.get(letter) else "Standard"}
        />
      }
    </div>
    if bench.tray.samples.is_empty() {
      <p class="hint">"Add your paint samples under Samples, and they'll be here."</p>
    }
    <div class="samples">
      for item in shelf_of(bench.job) {
        sample = bench.tray.samples.get(item.id) else continue
        left = bench.tray.portions_left(item.id)
        <Source vial={:sample(item.id)} class="sample" disabled={left == 0}>
          <span class="details">
            <span class="title">
              {sample.name}<StandingBadge standing={item.standing}/>
            </span>
            <small>
              "{sample.signal.label} · needs {sample.standard.label} · {left} of {sample.portions} left"
            </small>
          </span>
        </Source>
      }
    </div>
  </section>
}

view Control(vial: Slot, caption: Str) {
  <Source vial={vial} class="control"><small>{caption}</small></Source>
}

view Source(vial: Slot, children: view(), ...button) {
  <button
    class="plain"
    aria-label="Load {words.slot_name(bench.run, vial)}"
    on.click={if not hand.is_end_of_drag(event) { bench.load_next(vial) }}
    on.pointerdown={hand.grab(Grip { vial }, event)}
    ...
  >
    <Vial tray={bench.tray} slot={vial}/>
    children()
  </button>
}
