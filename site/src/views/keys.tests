import test_tabs { open_tab }
import ../steps { example_order, order, well }

with test_tabs

test "a tray can be edited from the keyboard" {
  tab = open_tab("/")
  tab.focus(well(18))
  for key in ["o", "b", "left", "shift+left"] { tab.press(key) }
  expect order(tab) == "{example_order} B o" and tab.is_focused(well(18))
  tab.press("backspace")
  expect order(tab) == "{example_order} . o"
  tab.press("ctrl+z")
  expect order(tab) == "{example_order} B o"
}

test "the selection goes round the ring, but a vial stops at its end" {
  tab = open_tab("/")
  tab.click(well(1))
  tab.press("shift+left")
  tab.press("left")
  expect order(tab) == example_order and tab.is_focused(well(24))
}
