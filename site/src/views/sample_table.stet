import fields
import icons { Icon }
import extra/data_table { actions_column, column }
import ../bench
import ../rules/standing { Standing, standing_of }
import ../rules/vials { Sample, Signal }
import ../words
import ./sample_form { SampleForm }
import ./standing_badge { StandingBadge }
import ./vial { Vial }

pub data SampleRow {
  id: Int,
  name: Text,
  signal: Signal,
  standard: Text,
  loaded: Int,
  portions: Int,
  keeps_for: Int?,
  standing: Standing,
}

pub SampleRow is fields.Fields

fn row_of(id: Int, sample: Sample) -> SampleRow {
  SampleRow {
    id,
    name: sample.name,
    signal: sample.signal,
    standard: words.standard_name(bench.run, sample.standard),
    loaded: bench.tray.loaded(id),
    portions: sample.portions,
    keeps_for: sample.keeps_for.map(minutes => Int(minutes)),
    standing: standing_of(bench.job, id),
  }
}

action remove(row: SampleRow) {
  skip if running

  if bench.job.is_on_an_earlier_tray(row.id) { return bench.tell(:on_an_earlier_tray) }
  vials = row.loaded.with_noun("vial", "vials")
  detail = if row.loaded == 0 { "" } else { "This also takes {vials} out of the tray." }
  if await bench.confirm("Remove {row.name}?", detail, "Remove", is_destructive: true) {
    bench.change_tray(it => it.remove_sample(row.id))
  }
}

pub view SampleTable() {
  var is_adding = false

  // The sample is kept as it was when its form opened.
  var editing: (Int, Sample)? = none
  live columns = [
    column("name", "Sample", cell_class: "wrap"),
    column("signal", "Signal"),
    column("standard", "Checked against", cell_class: "wrap"),
    column("loaded", "Portions loaded"),
    column("keeps_for", "Keeps for"),
    column("standing", "Standing"),
    actions_column("Actions", width: 96),
  ]
  live rows = bench.tray.samples.map((id, sample) => row_of(id, sample))
  live table = data_table.table(@rows, row => "{row.id}", @columns, is_paged: false)

  <section class="samples stack" tabindex="-1">
    <div class="row">
      <h2>"Paint samples"</h2>
      <button class="primary end" on.click={@is_adding = true}>
        <Icon name={icons.plus}/>"Add a sample"
      </button>
    </div>
    <data_table.Table
      table={@table}
      label="Paint samples"
      empty="There are no samples yet. Add one to begin."
    >
      view cell(row, field) {
        match field {
          "name" => <span class="named">
            <Vial tray={bench.tray} slot={:sample(row.id)}/>{row.name}
          </span>
          "signal" => "{row.signal.label}"
          "loaded" => "{row.loaded} of {row.portions}"
          "keeps_for" => if row.keeps_for is some(minutes) {
            {words.duration(minutes)}
          } else {
            "Stable"
          }
          "standing" => <StandingBadge standing={row.standing}/>
          "actions" => <RowButtons
            row={row}
            on.edit={@editing = bench.tray.samples.get(row.id).map(it => (row.id, it))}
          />
          else => "{row.standard}"
        }
      }
    </data_table.Table>
    if @is_adding {
      <SampleForm id={none} sample={Sample { name: "" }} on.close={@is_adding = false}/>
    }
    if @editing is some((id, sample)) {
      <SampleForm key={id} id={id} sample={sample} on.close={@editing = none}/>
    }
  </section>
}

view RowButtons(row: SampleRow, on.edit) {
  <span class="row-buttons">
    <button
      class="ghost icon small"
      aria-label="Edit S{row.id}"
      data-tip="Edit"
      on.click={on.edit()}
    >
      <Icon name={icons.pencil}/>
    </button>
    <button
      class="ghost icon small"
      aria-label="Remove S{row.id}"
      data-tip="Remove"
      on.click={remove(row)}
    >
      <Icon name={icons.trash_2}/>
    </button>
  </span>
}
