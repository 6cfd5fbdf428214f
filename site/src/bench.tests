import json
import test_tabs { css, open_tab, role, wait }
import ./rules/run { Run }
import ./rules/sketches { tray_of }
import ./steps { example_order, go_to, order, store_job }

with test_tabs

test "the tray and its readings outlast a reload" {
  tab = open_tab("/")
  tab.click("Load Blank")
  go_to(tab, "Results")
  tab.click("Residue at 18")
  tab.reload()
  expect order(tab) == "{example_order} o"
  go_to(tab, "Results")
  expect tab.attribute("Residue at 18", "aria-pressed") == "true"
}

test "two tabs share the last portion, and neither can undo the other's work" {
  (first, second) = (open_tab("/"), open_tab("/"))
  first.click("Load Blank")
  second.click("Load S8 Brazilwood, cheek")
  wait(1s)
  expect order(first) == "{example_order} o S8" and order(second) == order(first)
  expect first.is_disabled("Load S8 Brazilwood, cheek") and first.is_disabled("Undo")
}

test "she's told if the saved job can't be read" {
  stray_reading = json.encode(example_run()).replace(`"readings":[]`, `"readings":[[99,"failed"]]`)
  tab = open_tab("/")
  tab.store(:unsent, "run", each("nonsense", stray_reading))
  tab.reload()
  expect tab.has_text(role(:alert), "The saved job couldn't be read, so this is the example.")
}

test "she can download the saved job that can't be read, and is told to do that first" {
  tab = open_tab("/")
  tab.store(:unsent, "run", "not a run")
  tab.reload()
  expect order(tab) == example_order
  tab.click("Download the saved text")
  expect tab.downloads().map(file => file.text()) == ["not a run"]
  expect tab.downloads()[0].name == "Unreadable job.json"
  expect tab.has_text(role(:alert), "before you change anything")
  expect tab.stored(:unsent, "run") == "not a run"
  tab.click("Unload all")
  expect not tab.is_visible("Download the saved text")
  expect tab.stored(:unsent, "run.unread") == "not a run"
}

// What another tab does while the notice is showing.
type Meanwhile = nothing | damages_it_again | saves_unheard

test "whatever can't be read, the download is that text, byte for byte" (
  junk: Text,
  cut: u16,
  meanwhile: Meanwhile,
) {
  set_time_limit(5m)
  sound = json.encode(Job(example_run()))
  damaged = "{sound.first_bytes(cut % sound.size)}{junk}"
  if json.try_decode<Job>(damaged) is not none { return }
  tab = open_tab("/")
  tab.store(:unsent, "run", if meanwhile == :damages_it_again { "earlier" } else { damaged })
  tab.reload()
  match meanwhile {
    :nothing => {}
    :damages_it_again => tab.store(:unsent, "run", damaged)
    :saves_unheard => {
      // A save sets aside the text that it replaces.
      tab.store(:unsent, "run.unread", damaged, is_heard: false)
      tab.store(:unsent, "run", sound, is_heard: false)
    }
  }

  tab.click("Download the saved text")
  expect tab.downloads().map(file => file.body) == [damaged.into_bytes()]
}

test "no dialog's answer is applied to a run that she wasn't asked about, and she's told so" {
  set_time_limit(5m)
  (stage, clicks, answer) = each(
    ("Samples", "Edit S2", "Save sample"),
    ("Samples", "Edit S8", "Save sample"),
    ("Samples", "Remove S2", "Remove"),
    ("Tray", "Unload all;New;An empty job", "Replace"),
    ("Results", "Mark the rest as passed;Plan the rerun", "Start"),
    ("Results", "Passed at 2;Start the next tray", "Start"),
    ("Results", "Passed at 2;It wasn't run", "Unlock"),
  )

  other = json.encode(Run("From another tab", tray_of("AfA")))
  tab = open_tab("/")
  go_to(tab, stage)
  for label in clicks.split(';') { tab.click(label) }
  tab.store(:unsent, "run", other)
  tab.click(answer)
  expect tab.stored(:unsent, "run") == other
  expect tab.screen().contains("Another tab has changed")
}

// A tab that's frozen in the background doesn't hear what another one saves.
test "a tab that slept through the readings doesn't erase them" {
  var measured = example_run()
  measured.record(1, :failed)
  tab = open_tab("/")
  tab.hide()
  store_job(tab, Job(measured), is_heard: false)
  tab.show()
  tab.click("Put a blank in 4")
  tab.reload()
  expect order(tab) == example_order
  go_to(tab, "Results")
  expect tab.attribute("Failed at 2", "aria-pressed") == "true"
}

test "no kind of change is saved over a run that this tab hasn't shown" {
  set_time_limit(5m)
  (stage, clicks, last) = each(
    ("Tray", "Put a blank in 4", "Unload all"),
    ("Tray", "Suggest a plan", "Use this plan: Reorder"),
    ("Tray", "Unload all", "Undo"),
    ("Tray", "Unload all;Undo", "Redo"),
    ("Tray", "New", "An empty job"),
    ("Samples", "Edit S2", "Save sample"),
    ("Results", "Passed at 2", "Failed at 7"),
    ("Results", "Passed at 2", "Clear the readings"),
    ("Results", "Passed at 2;Undo", "This tray has been run"),
    ("Results", "Passed at 2;Start the next tray", "Start"),
    ("Results", "Passed at 2;It wasn't run", "Unlock"),
    ("Results", "Mark the rest as passed;Plan the rerun", "Start"),
  )

  other = json.encode(Run("From another tab", tray_of("AfA")))
  tab = open_tab("/")
  go_to(tab, stage)
  for label in clicks.split(';') { tab.click(label) }
  tab.store(:unsent, "run", other, is_heard: false)
  tab.click(last)
  expect tab.stored(:unsent, "run") == other
    and tab.texts(css("h1")) == ["From another tab · Tray 1"]
  expect tab.screen().contains("Another tab has changed")
}

test "her changes still add up while the browser has no room to save them" {
  tab = open_tab("/")
  tab.click("Put a blank in 4")
  tab.set_storage_full(true)
  for key in ["a", "b", "c", "ctrl+z"] { tab.press_in(css(".well[tabindex='0']"), key) }
  expect order(tab).ends_with("S7 C A B")
  expect tab.has_text(role(:alert), "Your changes couldn't be saved on this device.")
  tab.set_storage_full(false)
  tab.click("Undo")
  tab.reload()
  expect order(tab).ends_with("S7 C A")
}
