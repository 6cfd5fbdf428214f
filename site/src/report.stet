// The job as a list of its samples, each with its results from every tray.
import csv
import fields
import ./listing { for_excel, reasons_for_doubt }
import ./rules/job { Job }
import ./rules/results { Verdict }
import ./rules/standing { Standing, results_of, standing_of, unused_portions }

// `tray` and `position` count from 1.
pub data Finding { tray: Int, position: Int, verdict: Verdict, reasons: Text }

pub data Entry { id: Int, name: Text, standing: Standing, unused: Int, findings: List<Finding> }

pub Entry is fields.Fields

// The samples are by number, and their findings in run order.
pub fn entries_of(job: Job) -> List<Entry> {
  entries = job.current().tray.samples.map((id, sample) => Entry {
    id,
    name: sample.name,
    standing: standing_of(job, id),
    unused: unused_portions(job, id),
    findings: results_of(job.runs, id).map(outcome => Finding {
      tray: outcome.index + 1,
      position: outcome.at + 1,
      verdict: outcome.verdict,
      reasons: reasons_for_doubt(job.runs[outcome.index], outcome.at).join(" "),
    }),
  })

  entries.sorted_by(entry => entry.id)
}

// There's a row for each result, and one for each sample that has none.
pub fn as_csv(entries: [Entry]) -> Text {
  var sheet = csv.Writer.for_people(',')
  sheet.write_row([
    "Sample", "Name", "Standing", "Unused portions", "Tray", "Position", "Verdict", "Reasons",
  ])

  for entry in entries {
    if entry.findings.is_empty() { sheet.write_row(cells_of(entry) + ["", "", "", ""]) }
    for it in entry.findings {
      result: List<Text> = ["{it.tray}", "{it.position}", it.verdict.label, it.reasons]
      sheet.write_row(cells_of(entry) + result)
    }
  }

  for_excel(sheet.take_text())
}

fn cells_of(entry: Entry) -> List<Text> {
  ["S{entry.id}", entry.name, entry.standing.label, "{entry.unused}"]
}
