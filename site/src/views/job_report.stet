import browser
import icons { Icon }
import extra/data_table { column }
import ../bench
import ../report { Entry, Finding, as_csv, entries_of }
import ../rules/standing { Standing }
import ./standing_badge { StandingBadge }
import ./vial { Vial }

// Where the whole job stands, to print or download.
pub view JobReport() {
  live entries = entries_of(bench.job)

  fn download_table() {
    Files.download(File([as_csv(@entries)], "{bench.run.title}, report.csv"))
  }

  <section class="report stack">
    <div class="row">
      <h2>"The job's report"</h2>
      <div class="row end no-print">
        <button on.click={download_table()}><Icon name={icons.download}/>"Download as CSV"</button>
        <button class="primary" on.click={Window.print()}>
          <Icon name={icons.printer}/>"Print"
        </button>
      </div>
    </div>
    <dl class="stats">
      for standing in Standing.all {
        <div>
          <dt>{standing.label}</dt>
          <dd>"{@entries.count(entry => entry.standing == standing)}"</dd>
        </div>
      }
    </dl>
    <Entries entries={@entries}/>
  </section>
}

view Entries(entries: List<Entry>) {
  live columns = [
    column("name", "Sample", sortable: false, cell_class: "wrap"),
    column("standing", "Standing", sortable: false),
    column("unused", "Unused portions", sortable: false),
    column("results", "Results", cell_class: "wrap", has_data: false),
  ]
  live table = data_table.table(entries, entry => "{entry.id}", @columns, data_table.Query {
    page_size: max(entries.size, 1),
  })

  <data_table.Table table={@table} label="The job's samples" empty="There are no samples yet.">
    view cell(entry, field) {
      match field {
        "name" => <span class="named">
          <Vial tray={bench.tray} slot={:sample(entry.id)}/>"S{entry.id} {entry.name}"
        </span>
        "standing" => <StandingBadge standing={entry.standing}/>
        "unused" => "{entry.unused}"
        else => <Findings findings={entry.findings}/>
      }
    }
  </data_table.Table>
}

view Findings(findings: [Finding]) {
  <div>
    if findings.is_empty() { <span class="muted">"None"</span> }
    for it in findings key (it.tray, it.position) {
      <p class="finding">
        "Tray {it.tray}, position {it.position}: "
        <b class.danger={it.verdict == :doubtful}>"{it.verdict.label}."</b>
        if not it.reasons.is_empty() { " {it.reasons}" }
      </p>
    }
  </div>
}
