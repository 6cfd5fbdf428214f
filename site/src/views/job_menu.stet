import browser
import icons { Icon }
import json
import uploads { FileButton }
import widgets/menus { Menu, MenuItem }
import widgets/toasts
import ../bench
import ../example { example_run }
import ../rules/job { Job }
import ../rules/tray { Tray }

// A new job keeps the lab's tray, method and standards.
fn empty_job() -> Job {
  var tray = Tray(bench.tray.slots.size)
  tray.method = bench.tray.method
  Job(bench.run.with_the_same_standards("Untitled job", tray))
}

fn save_file() {
  Files.download(File([json.encode(bench.job)], "{bench.run.title}.json"))
}

// The buttons that start, open and save a job.
pub view JobMenu(on.open) {
  action switch_to(other: Job) {
    skip if running

    detail = "It takes the place of “{bench.run.title}”, so save that first if you want to keep it."
    is_untouched = bench.job == Job(example_run())
    if is_untouched or await bench.confirm("Open “{other.current().title}”?", detail, "Replace") {
      bench.replace_job(other)
      await on.open()
    }
  }

  action open_file(file: File) {
    queue if running

    if await Files.read_text(file) is some(text) and json.try_decode<Job>(text) is some(opened) {
      switch_to(opened)
    } else {
      toasts.show("That file isn't a job that this page can open.", kind: :error)
    }
  }

  <Menu class="ghost" aria-label="New">
    view label() {
      <Icon name={icons.file_plus}/><span class="wide-only">"New"</span>
    }
    <MenuItem on.click={switch_to(empty_job())}>"An empty job"</MenuItem>
    <MenuItem on.click={switch_to(Job(example_run()))}>"The example"</MenuItem>
  </Menu>
  <FileButton
    class="ghost"
    aria-label="Open"
    accept=".json"
    multiple={false}
    on.files={for file in value { open_file(file) }}
  >
    <Icon name={icons.folder_open}/><span class="wide-only">"Open"</span>
  </FileButton>
  <button class="ghost" aria-label="Save" on.click={save_file()}>
    <Icon name={icons.save}/><span class="wide-only">"Save"</span>
  </button>
}
