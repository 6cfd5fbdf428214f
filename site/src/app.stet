// A tray loader that puts paint samples, blanks and reference standards in a safe run order.
import widgets/dialog
import widgets/tabs
import widgets/toasts
import widgets/tooltips
import ./bench
import ./rules/results
import ./rules/run { Run }
import ./views/hand
import ./views/job_report { JobReport }
import ./views/keys { press_anywhere }
import ./views/loading { Loading }
import ./views/loading_map { LoadingMap }
import ./views/masthead { Masthead }
import ./views/method_form { MethodForm }
import ./views/review { Review }
import ./views/sample_table { SampleTable }
import ./views/unreadable { UnreadableNotice }
import ./words

// Any other question could be answered after the job that it's about has gone.
claim never uses dialog.confirm except [bench.confirm]

// Paint that was measured never counts as unmeasured unless she has said yes.
claim before Run.mark_as_not_run(_) { bench.confirm returned true }

// A verdict reaches the screen, a printout or a file only by way of `Run.verdict_at`, which gives
// none for a tray that hasn't been run.
claim never uses results.verdict_if_run except [Run.verdict_at]

table Stage | label: Str {
  samples   | "Samples"
  tray      | "Tray"
  map       | "Loading map"
  results   | "Results"
  report    | "Report"
}

var stage = Stage.tray

// Only Results shows an earlier tray.
fn go_to_stage(next: Stage) {
  if next != :results { bench.review_current() }
  @stage = next
}

view Page() {
  <div class="page" on.keydown={press_anywhere(event)} on.keydown.escape={hand.cancel()}>
    <Masthead on.open={go_to_stage(if bench.tray.samples.is_empty() { :samples } else { :tray })}/>
    if bench.is_unreadable { <UnreadableNotice/> }
    <tabs.Tabs
      id="stages"
      class="no-print"
      aria-label="Stages"
      items={Stage.all}
      selected={@stage}
      on.select={go_to_stage(value)}
    >
      view label(item) { {item.label} }
    </tabs.Tabs>
    <main>
      <tabs.Panel id="stages">
        if bench.run.has_been_run() and @stage is :samples | :tray {
          <p class="locked alert warning">{words.refusal_reason(:locked)}</p>
        }
        match @stage {
          :samples => <div class="setup"><SampleTable/><MethodForm/></div>
          :tray => <Loading/>
          :map => <LoadingMap/>
          :results => <Review on.next_tray={go_to_stage(:tray)}/>
          :report => <JobReport/>
        }
      </tabs.Panel>
    </main>
    <dialog.ConfirmDialog/>
    <toasts.ToastList/>
    <tooltips.Tooltips/>
  </div>
}
