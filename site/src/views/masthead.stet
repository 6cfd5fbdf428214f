import icons { Icon }
import ../bench
import ../words
import ./job_menu { JobMenu }

pub view Masthead(on.open) {
  out_of = if bench.is_reviewing_earlier { " of {bench.tray_count}" } else { "" }

  <header>
    <hgroup>
      <p class="eyebrow">"Pigment Sample Tray"</p>
      <h1>
        {bench.run.title}
        <span class="tray-number">" · Tray {bench.reviewed_index + 1}{out_of}"</span>
      </h1>
      <p class="totals muted">{words.totals(bench.reviewed.tray)}</p>
    </hgroup>
    <div class="buttons no-print">
      <button
        class="ghost icon"
        aria-label="Undo"
        data-tip="Undo"
        disabled={not bench.can_undo}
        on.click={bench.step_back()}
      >
        <Icon name={icons.undo_2}/>
      </button>
      <button
        class="ghost icon"
        aria-label="Redo"
        data-tip="Redo"
        disabled={not bench.can_redo}
        on.click={bench.step_forward()}
      >
        <Icon name={icons.redo_2}/>
      </button>
      <JobMenu on.open={on.open()}/>
    </div>
  </header>
}
