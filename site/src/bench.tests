import test_tabs { css, open_tab, role }
import ./steps { example_order, go_to, order }

with test_tabs

test "the tray and its readings outlast a reload" {
  tab = open_tab("/")
  tab.click("Load Blank")
  go_to(tab, "Results")
  tab.click("Residue at 18")
  tab.reload()
  expect order(tab) == "{example_order} o"
  go_to(tab, "Results")
  expect tab.attribute("Residue at 18", "aria-pressed") == "true"
}

test "her changes still add up while the browser has no room to save them" {
  tab = open_tab("/")
  tab.click("Put a blank in 4")
  tab.set_storage_full(true)
  for key in ["a", "b", "c", "ctrl+z"] { tab.press_in(css(".well[tabindex='0']"), key) }
  expect order(tab).ends_with("S7 C A B")
  expect tab.has_text(role(:alert), "Your changes couldn't be saved on this device.")
  tab.set_storage_full(false)
  tab.click("Undo")
  tab.reload()
  expect order(tab).ends_with("S7 C A")
}
