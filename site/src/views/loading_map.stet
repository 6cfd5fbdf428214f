import browser
import icons { Icon }
import extra/data_table { column }
import ../bench
import ../listing { as_csv, lines_of }
import ../rules/standing { due_samples, repeated_samples, spared_by }
import ../words
import ./disc { Disc }
import ./vial { Vial }

fn download_table() {
  Files.download(File([as_csv(bench.run)], "{bench.run.title}, tray {bench.tray_number}.csv"))
}

// The sheet that she prints and takes to the instrument.
pub view LoadingMap() {
  <div class="actions no-print">
    <button on.click={download_table()}><Icon name={icons.download}/>"Download as CSV"</button>
    <button class="primary" on.click={Window.print()}><Icon name={icons.printer}/>"Print"</button>
  </div>
  <article class="paper">
    <div class="top">
      <Disc tray={bench.tray} shows_residue={false}>
        view well(at) { <Vial tray={bench.tray} slot={bench.tray.slots[at]}/> }
        <span class="eyebrow">"Tray {bench.tray_number}"</span>
        <strong>"Loading map"</strong>
        <span class="muted">"Clockwise from 1"</span>
      </Disc>
      <Summary/>
    </div>
    <Checklist/>
  </article>
}

view Summary() {
  (tray, method) = (bench.tray, bench.tray.method)
  left_off = due_samples(bench.job)
  repeated = repeated_samples(bench.job)
  trusted = repeated.filter(id => spared_by(bench.job.earlier(), id) == :trusted)
  waiting = repeated.filter(id => not trusted.has(id))

  <div class="summary">
    if not bench.flags.is_empty() {
      <p class="danger">
        <b>"Not ready to run: {bench.flags.size.with_noun("flag", "flags")}."</b>
      </p>
    } else if not tray.sample_vials().is_empty() {
      <p class="success"><b>"Nothing is flagged."</b></p>
    }
    if not trusted.is_empty() {
      <p class="repeated">
        "Already trusted from an earlier tray: {words.sample_names(bench.run, trusted)}."
      </p>
    }
    if not waiting.is_empty() {
      <p class="repeated">
        "Still waiting for an earlier tray's readings: {words.sample_names(bench.run, waiting)}."
      </p>
    }
    <p>"Prepare {words.makeup(tray)}."</p>
    <p>
      "Each vial takes {words.duration(method.minutes_per_vial)}. "
      "A sample needs its standard within {method.reach.with_noun("vial", "vials")} on each side, "
      "and a faint one needs {method.blanks_needed.with_noun("blank", "blanks")} after a strong one. "
      "Every faint one needs a blank somewhere before it."
    </p>
    if not left_off.is_empty() {
      <p>"Not on this tray: {words.sample_names(bench.run, left_off)}."</p>
    }
    if tray.end() < tray.slots.size {
      <p>"Leave the tray empty from position {tray.end() + 1} on."</p>
    }
    <div class="signatures">
      <span>"Loaded by"</span><span>"Checked by"</span><span>"Date"</span>
    </div>
  </div>
}

view Checklist() {
  live columns = [
    column("position", "No.", sortable: false),
    column("contents", "Vial", sortable: false, cell_class: "wrap"),
    column("minutes", "Reached after", sortable: false),
    column("flagged", "Flags", sortable: false, cell_class: "wrap"),
    column("tick", "Loaded", width: 72, has_data: false),
  ]
  live table = data_table.table(
    lines_of(bench.run),
    line => "{line.position}",
    @columns,
    data_table.Query { page_size: 100 },
  )

  <data_table.Table
    table={@table}
    label="Loading map"
    class="lines"
    cards={false}
    empty="Nothing is loaded yet."
  >
    view cell(line, field) {
      slot = bench.tray.slots.get(line.position - 1) else return
      match field {
        "position" => "{line.position}"
        "contents" => <span class="named">
          <Vial tray={bench.tray} slot={slot}/>{line.contents}
        </span>
        "minutes" => if line.minutes is some(minutes) { "{words.duration(minutes)}" }
        "flagged" => <b class="danger">{line.flagged}</b>
        else => if slot != :empty { <span class="tick"></span> }
      }
    }
  </data_table.Table>
}
