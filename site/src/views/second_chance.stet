import widgets/toasts
import ../bench
import ../rules/rerun { unsettled_samples }
import ../words

// Once everything has been read, says which doubtful samples can be measured again.
pub view SecondChance(on.rerun) {
  live unsettled = unsettled_samples(bench.job)

  action start_rerun() {
    skip if running

    next = bench.job.with_rerun() else return toasts.show(
      "No layout was found that fits all of those samples on one tray. Start the next tray, and choose “Fill the tray” under “Suggest a plan”."
    )
    detail = "Tray {bench.tray_number} stays in the job, under Results. Each time limit starts again, so prepare fresh vials, and don't reuse the old ones."
    if await bench.confirm("Start the rerun?", detail, "Start") {
      bench.replace_job(next)
      await on.rerun()
    }
  }

  (repeatable, late, spent) = (@unsettled.repeatable, @unsettled.late_even_alone, @unsettled.spent)
  is_all_settled = repeatable.is_empty() and late.is_empty() and spent.is_empty()

  if is_all_settled or not bench.run.unread().is_empty() { return }
  <div class="second-chance card stack">
    <h2>"A second chance"</h2>
    if not repeatable.is_empty() {
      <p>"Can be measured again: {words.sample_names(bench.run, repeatable)}."</p>
    }
    if not late.is_empty() {
      <p class="danger">"Late even alone on a tray: {words.sample_names(bench.run, late)}."</p>
    }
    if not spent.is_empty() {
      <p class="danger">"No portion is left of: {words.sample_names(bench.run, spent)}."</p>
    }
    <button class="primary no-print" disabled={repeatable.is_empty()} on.click={start_rerun()}>
      "Plan the rerun"
    </button>
  </div>
}
