import test_tabs { css, open_tab }
import ../steps { example_order, go_to, open_text, order }

with test_tabs

test "a saved file opens again, after asking about the work that it replaces" {
  tab = open_tab("/")
  tab.click("Load Blank")
  tab.click("Save")
  tab.click("Unload all")
  open_text(tab, tab.downloads()[0].text())
  tab.click("Cancel")
  expect order(tab) == ""
  open_text(tab, tab.downloads()[0].text())
  tab.click("Replace")
  expect order(tab) == "{example_order} o"
}

test "a file that loads more portions than exist is refused" {
  tab = open_tab("/")
  tab.click("Save")
  open_text(tab, tab.downloads()[0].text().replace(`"portions":3`, `"portions":1`))
  expect tab.is_visible("That file isn't a job that this page can open.")
  expect tab.is_disabled("Undo")
}

test "a file with a reading on a sample is refused, and locks nothing" {
  tab = open_tab("/")
  tab.click("Save")
  open_text(tab, tab.downloads()[0].text().replace(`"readings":[]`, `"readings":[[2,"passed"]]`))
  expect tab.is_visible("That file isn't a job that this page can open.")
  expect tab.count(css(".locked")) == 0
}

test "each stage of an empty job says what's missing" {
  tab = open_tab("/")
  tab.click("New")
  tab.click("An empty job")
  expect tab.is_visible("There are no samples yet. Add one to begin.")
  go_to(tab, "Tray")
  expect tab.is_visible("Add your paint samples under Samples, and they'll be here.")
  for stage in ["Loading map", "Results"] {
    go_to(tab, stage)
    expect tab.is_visible("Nothing is loaded yet.")
  }
}
