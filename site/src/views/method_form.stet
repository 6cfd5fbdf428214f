import unicode
import ../bench
import ../rules/vials { Letter, Method, TraySize }
import ./vial { Vial }

fn set_method(method: Method) { bench.change_tray(it => it.method = method) }

fn resize(size: TraySize) { bench.change_tray(it => it.resize(size)) }

fn set_title(typed: Str) {
  title = unicode.trim(typed)
  if title.is_empty() { return }
  bench.change(it => it.set_title(title))
}

fn name_standard(letter: Letter, typed: Str) {
  bench.change(it => it.name_standard(letter, unicode.trim(typed)))
}

// Each field takes effect as she leaves it.
pub view MethodForm() {
  method = bench.tray.method
  size: TraySize = bench.tray.slots.size

  <section class="card stack">
    <h2>"Method"</h2>
    <label>
      "Name of the job" <input maxlength="80" value={bench.run.title} on.change={set_title(value)}/>
    </label>
    <label class="count">
      "Positions in the tray"
      <input inputmode="numeric" value={size} on.change={resize(value)}/>
    </label>
    <label class="count">
      "Minutes for each vial"
      <input
        inputmode="numeric"
        value={method.minutes_per_vial}
        on.change={set_method(Method { ..method, minutes_per_vial: value })}
      />
    </label>
    <label class="count">
      "A standard within this many vials"
      <input
        inputmode="numeric"
        value={method.reach}
        on.change={set_method(Method { ..method, reach: value })}
      />
    </label>
    <label class="count">
      "Blanks between strong and faint"
      <input
        inputmode="numeric"
        value={method.blanks_needed}
        on.change={set_method(Method { ..method, blanks_needed: value })}
      />
    </label>
    <h2>"Reference standards"</h2>
    <div class="standards">
      for letter in Letter.all {
        <div class="named">
          <Vial tray={bench.tray} slot={:standard(letter)}/>
          <input
            aria-label="Name of standard {letter.label}"
            placeholder="No name"
            maxlength="30"
            value={bench.run.standard_names.get(letter) else ""}
            on.change={name_standard(letter, value)}
          />
        </div>
      }
    </div>
  </section>
}
