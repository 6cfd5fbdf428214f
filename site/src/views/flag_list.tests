import test_tabs { css, open_tab }
import ../rules/vials { Sample }
import ../steps { cells, flag_titles, go_to, one_tray, open_with, order }

with test_tabs

test "each suggested insertion does what it says" {
  tab = open_tab("/")
  expect tab.texts(css(".effect"))
    == ["Clears 1 flag", "Clears 3 flags", "Clears 3 flags", "Clears 3 flags"]
  tab.click("Put a blank in 4")
  expect flag_titles(tab).size == 4
  tab.click(css(".flag:first-child button", text: "Insert B before 14"))
  expect order(tab) == "o A S1 o S2 S3 A o B S5 S4 S4 o B C S6 S7 C"
  expect flag_titles(tab) == ["Reached too late at 17"]
}

test "on a full tray, nothing is suggested in place of a sample" {
  tab = open_tab("/")
  for _ in 0..8 { tab.click("Load Blank") }
  expect tab.count(css(".effect")) == 0
  expect tab.count(css(".flag small", text: "There's no room on the tray to mend this.")) == 4
}

test "a double click makes one insertion, and not the next flag's too" {
  tab = open_tab("/")
  tab.click("Unload all")
  tab.click("Load S3 Lac, curtain")
  tab.double_click("Insert A before 1")
  expect order(tab) == "A S3"
}

test "a faint sample with no blank is flagged, on the map too, and the insertion clears that" {
  glaze = Sample { name: "Glaze", signal: :faint }
  tab = open_with(one_tray([glaze], ". A S1 A"))
  expect flag_titles(tab) == ["Needs a blank before 3"]
  go_to(tab, "Loading map")
  expect tab.is_visible("Not ready to run: 1 flag.")
  expect cells(tab, 4) == ["", "", "Needs a blank before 3", ""]
  go_to(tab, "Tray")
  tab.click("Put a blank in 1")
  expect order(tab) == "o A S1 A" and flag_titles(tab) == []
}
