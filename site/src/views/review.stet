import extra/data_table { column }
import ../bench
import ../listing { Line, lines_of, reading_label }
import ../rules/results { Reading, Verdict }
import ./disc { Disc }
import ./run_status { RunStatus }
import ./second_chance { SecondChance }
import ./vial { Vial }

live tray = bench.reviewed.tray
live verdicts = @tray.positions().map(at => bench.reviewed.verdict_at(at))

table tone(verdict: Verdict) -> Literal {
  :doubtful => "danger"
  :waiting  => "waiting"
  :trusted  => "success"
}

// The screen on which she enters the readings after the run.
pub view Review(on.next_tray) {
  <div class="review">
    <section class="overview stack" aria-label="Overview">
      <Disc tray={@tray} shows_residue={false}>
        view well(at) { <Marked at={at}/> }
        <span class="eyebrow">"Results"</span>
        if bench.reviewed.has_been_run() {
          <strong>"{@verdicts.count(it => it == :doubtful)} in doubt"</strong>
          <span class="muted">
            "{@verdicts.count(it => it == :trusted)} trusted, {@verdicts.count(it => it == :waiting)} waiting"
          </span>
        } else {
          <strong>"Not run yet"</strong>
        }
      </Disc>
      if not bench.is_reviewing_earlier { <SecondChance on.rerun={on.next_tray()}/> }
    </section>
    <section class="stack">
      if bench.tray_count > 1 { <TrayChooser/> }
      if bench.is_reviewing_earlier {
        <p class="card hint no-print">
          "This is an earlier tray, so only its readings can change. "
          "It's judged by the method and the samples that it ran with."
        </p>
      } else {
        <RunStatus on.next_tray={on.next_tray()}/>
      }
      <div class="row">
        <h2>"Readings"</h2>
        <button
          class="small end no-print"
          disabled={bench.reviewed.unread().is_empty()}
          on.click={bench.pass_the_rest()}
        >
          "Mark the rest as passed"
        </button>
        <button
          class="ghost small no-print"
          disabled={bench.reviewed.readings.is_empty()}
          on.click={bench.clear_readings()}
        >
          "Clear the readings"
        </button>
      </div>
      <p class="hint no-print">
        "After the run, mark each standard and blank. Choose “Lost” if its data can't be read. "
        "Press a mark again to take it back."
      </p>
      <Readings/>
    </section>
  </div>
}

view TrayChooser() {
  <label class="chooser no-print">
    "Results of"
    <select value={bench.reviewed_index} on.change={bench.review(value)}>
      for index in 0..bench.job.last() { <option value={index}>"Tray {index + 1}"</option> }
      <option value={bench.job.last()}>"Tray {bench.tray_number} (current)"</option>
    </select>
  </label>
}

view Marked(at: Int) {
  slot = @tray.slots.get(at) else return
  (verdict, reading) = (@verdicts[at], bench.reviewed.readings.get(at))

  <span
    class="marked"
    class.good={verdict == :trusted or reading == :passed}
    class.failed={reading == :failed}
    class.lost={reading == :lost}
    class.doubtful={verdict == :doubtful}
  >
    <Vial tray={@tray} slot={slot}/>
  </span>
}

view Readings() {
  live columns = [
    column("position", "No.", sortable: false, cell_class: "card-top"),
    column("contents", "Vial", sortable: false, cell_class: "wrap card-top"),
    column("result", "Result", sortable: false, cell_class: "wrap"),
  ]
  live lines = lines_of(bench.reviewed).filter(line => @tray.slots[line.position - 1] != :empty)
  live table = data_table.table(@lines, line => "{line.position}", @columns, data_table.Query {
    page_size: 100,
  })

  <data_table.Table
    table={@table}
    label="Readings"
    class="lines"
    cards={false}
    empty="Nothing is loaded yet."
  >
    view cell(line, field) {
      slot = @tray.slots.get(line.position - 1) else return
      match field {
        "position" => "{line.position}"
        "contents" => <span class="named">
          <Vial tray={@tray} slot={slot}/>{line.contents}
        </span>
        else => <ResultCell line={line}/>
      }
    }
  </data_table.Table>
}

view ResultCell(line: Line) {
  at = line.position - 1

  if @verdicts[at] is some(verdict) {
    <span class="verdict badge {tone(verdict)}">{line.result}</span>
    if verdict == :doubtful { <small class="reasons">{line.reasons}</small> }
  } else if @tray.slots[at] is :sample(_) {
    <span class="verdict badge">"Not run yet"</span>
  } else {
    <div class="segmented">
      for reading in Reading.all {
        label = reading_label(@tray.slots[at], reading)
        is_chosen = bench.reviewed.readings.get(at) == reading
        <button
          class="small mark-{reading.name}"
          aria-label="{label} at {line.position}"
          aria-pressed={is_chosen}
          on.click={
            if event.click_count < 2 {
              bench.record(at, if is_chosen { none } else { reading })
            }
          }
        >
          {label}
        </button>
      }
    </div>
  }
}
