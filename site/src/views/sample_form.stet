import unicode
import widgets/dialog { AlertDialog }
import ../bench
import ../rules/vials { Letter, Minutes, Portions, Sample, Signal }
import ../words

// Edits the sample that has this id, or adds one if it's none.
pub view SampleForm(id: Int?, sample: Sample, on.close) {
  var seen = bench.snapshot()
  var name: Text = sample.name
  var color = sample.color
  var signal = sample.signal
  var standard = sample.standard
  var portions: Portions? = sample.portions
  var keeps_for: Minutes? = sample.keeps_for
  var problem = ""

  // Like the fields, this stays as it was when the form opened.
  var used = if id is some(number) { bench.job.portions_used_earlier(number) } else { 0 }

  fn save() {
    bench.check_unchanged(@seen) catch refusal { return complain(words.refusal_reason(refusal)) }
    trimmed = unicode.trim(@name)
    if trimmed.is_empty() { return complain("Give the sample a name.") }
    count = @portions else return complain("Say how many portions there are.")
    edited = Sample {
      name: trimmed,
      color: @color,
      signal: @signal,
      standard: @standard,
      portions: count,
      keeps_for: @keeps_for,
    }

    bench.change_tray_or_fail(
      it => it.set_sample(id else it.next_sample_id(), edited)
    ) catch refusal {
      return complain(words.refusal_reason(refusal))
    }

    on.close()
  }

  fn complain(message: Str) { @problem = message }

  <AlertDialog aria-label="Sample" on.close={on.close()}>
    <form on.submit={save()}>
      <h2>
        if id is some(number) { "Edit S{number}" } else { "New sample" }
      </h2>
      <div class="fields">
        <label class="name">
          "Name"
          <input
            autofocus
            maxlength="60"
            placeholder="Pigment, and where it's from"
            value={edit @name}
          />
        </label>
        <label>"Color" <input type="color" value={edit @color}/></label>
        <label>
          if @used > 0 { "Portions left" } else { "Portions" }
          <input
            inputmode="numeric"
            aria-describedby={if @used > 0 { "portions-used" } else { none }}
            value={edit @portions}
          />
        </label>
        if @used > 0 {
          <p id="portions-used" class="hint used">"Earlier trays used {@used}."</p>
        }
        <label>
          "Expected signal"
          <select value={edit @signal}>
            for choice in Signal.all { <option value={choice.name}>{choice.label}</option> }
          </select>
        </label>
        <label>
          "Matching standard"
          <select value={edit @standard}>
            for letter in Letter.all {
              <option value={letter.name}>{words.standard_name(bench.run, letter)}</option>
            }
          </select>
        </label>
      </div>
      <label>"Keeps for, in minutes" <input inputmode="numeric" value={edit @keeps_for}/></label>
      <p class="hint">"Count from the start of the run, and leave it empty for a stable sample."</p>
      if not @problem.is_empty() { <p class="alert danger" role="alert">{@problem}</p> }
      <footer>
        <button type="button" on.click={on.close()}>"Cancel"</button>
        <button class="primary">"Save sample"</button>
      </footer>
    </form>
  </AlertDialog>
}
