import ../bench

// Says whether the tray has been run, and how to go on once it has.
pub view RunStatus(on.next_tray) {
  action start_next_tray() {
    skip if running

    detail = "Tray {bench.tray_number} stays in the job, under Results. The next starts empty, with the portions that this one didn't use."
    if await bench.confirm("Start the next tray?", detail, "Start") {
      bench.replace_job(bench.job.with_next_tray())
      await on.next_tray()
    }
  }

  action take_back() {
    skip if running

    detail = "The loaded portions will count as unmeasured. This clears the readings, and unlocks the tray."
    if await bench.confirm("Was this tray never run?", detail, "Unlock", is_destructive: true) {
      bench.mark_as_not_run()
    }
  }

  <div class="card stack no-print" tabindex="-1">
    if bench.run.has_been_run() {
      <p class="hint">
        "The loaded portions count as used, so this tray can no longer be changed."
      </p>
      <div class="row">
        <button on.click={start_next_tray()}>"Start the next tray"</button>
        <button class="ghost" on.click={take_back()}>"It wasn't run"</button>
      </div>
    } else {
      <p class="hint">"The loaded portions count as used once you say so, or enter a reading."</p>
      <div class="row">
        <button disabled={bench.tray.end() == 0} on.click={bench.mark_as_run()}>
          "This tray has been run"
        </button>
      </div>
    }
  </div>
}
