import test_tabs { css }
import ../steps { cells, go_to, one_tray, open_with, specks }

with test_tabs

test "a printout has the counts and every sample, and no buttons" {
  set_time_limit(120s)
  tab = open_with(one_tray(specks(List.filled(120, 1) + [0]), ""))
  go_to(tab, "Report")
  expect tab.is_visible("Print")
  tab.set_printing(true)
  expect tab.texts(css(".stats dt")) == ["Trusted", "Waiting", "Loaded", "Due", "No portion left"]
  expect tab.texts(css(".stats dd")) == ["0", "0", "0", "120", "1"]
  expect cells(tab, 4) == List.filled(121, "None") and not tab.is_visible("Print")
}

test "a job with no samples says so" {
  tab = open_with(one_tray([], ""))
  go_to(tab, "Report")
  expect tab.is_visible("There are no samples yet.")
}
