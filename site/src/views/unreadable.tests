import json
import test_tabs { open_tab, role }
import ../example { example_run }
import ../rules/job { Job }
import ../steps { example_order, order }

with test_tabs

test "she's told if the saved job can't be read" {
  stray_reading = json.encode(example_run()).replace(`"readings":[]`, `"readings":[[99,"failed"]]`)
  tab = open_tab("/")
  tab.store(:unsent, "run", each("nonsense", stray_reading))
  tab.reload()
  expect tab.has_text(role(:alert), "The saved job couldn't be read, so this is the example.")
}

test "she can download the saved job that can't be read, and is told to do that first" {
  tab = open_tab("/")
  tab.store(:unsent, "run", "not a run")
  tab.reload()
  expect order(tab) == example_order
  tab.click("Download the saved text")
  expect tab.downloads().map(file => file.text()) == ["not a run"]
  expect tab.downloads()[0].name == "Unreadable job.json"
  expect tab.has_text(role(:alert), "before you change anything")
  expect tab.stored(:unsent, "run") == "not a run"
  tab.click("Unload all")
  expect not tab.is_visible("Download the saved text")
  expect tab.stored(:unsent, "run.unread") == "not a run"
}

// What another tab does while the notice is showing.
type LaterWrite = nothing | damages_it_again | saves_unheard

test "whatever can't be read, the download is that text, byte for byte" (
  junk: Text,
  cut: u16,
  later: LaterWrite,
) {
  set_time_limit(5m)
  sound = json.encode(Job(example_run()))
  damaged = "{sound.first_bytes(cut % sound.size)}{junk}"
  if json.try_decode<Job>(damaged) is not none { return }
  tab = open_tab("/")
  tab.store(:unsent, "run", if later == :damages_it_again { "earlier" } else { damaged })
  tab.reload()
  match later {
    :nothing => {}
    :damages_it_again => tab.store(:unsent, "run", damaged)
    :saves_unheard => {
      // A save sets aside the text that it replaces.
      tab.store(:unsent, "run.unread", damaged, is_heard: false)
      tab.store(:unsent, "run", sound, is_heard: false)
    }
  }

  tab.click("Download the saved text")
  expect tab.downloads().map(file => file.body) == [damaged.into_bytes()]
}
