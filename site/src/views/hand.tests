import test_tabs { BrowserTab, css, open_tab }
import ../steps { example_order, order, well }

with test_tabs

fn wide_tab() -> BrowserTab {
  tab = open_tab("/")
  tab.resize(1400, 1000)
  tab
}

fn carry(tab: BrowserTab, from: Str, to: Str) {
  tab.point_at(from, 20.0, 20.0)
  tab.pointer_down()
  tab.point_at(to, 20.0, 20.0)
}

test "vials can be dragged from the shelf, and round the tray" {
  tab = wide_tab()
  tab.drag("Load Blank", well(4))
  tab.drag(well(16), well(2))
  tab.drag(well(17), well(19))
  expect order(tab) == "o S7 A S1 o S2 S3 A o B S5 S4 S4 o C S6 . . C"
}

test "a drag that ends off the ring, or by Escape, changes nothing" {
  tab = wide_tab()
  tab.drag(well(3), css(".hub strong"))
  carry(tab, well(3), well(20))
  expect tab.count(css(".held")) == 1 and tab.count(css("#well-19.target")) == 1
  tab.press("escape")
  tab.pointer_up()
  expect order(tab) == example_order and tab.count(css(".held")) == 0
}

test "a vial that's put back on the shelf isn't loaded" {
  tab = wide_tab()
  carry(tab, "Load Blank", well(20))
  tab.point_at("Load Blank", 20.0, 20.0)
  tab.pointer_up()
  expect order(tab) == example_order
}
