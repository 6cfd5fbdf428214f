import test_tabs { BrowserTab, css, open_tab }
import ../steps { cells, click_each, go_to, one_tray, open_with, pass_and_go_on, specks }

with test_tabs

test "the map lists each position, and owns up to its flags and to what's left off" {
  tab = open_tab("/")
  go_to(tab, "Loading map")
  expect tab.texts(css(".summary p")) == [
    "Not ready to run: 5 flags.",
    "Prepare 8 sample vials, 5 standards, 3 blanks.",
    "Each vial takes 20 min. A sample needs its standard within 4 vials on each side, and a faint one needs 1 blank after a strong one. Every faint one needs a blank somewhere before it.",
    "Not on this tray: S8 Brazilwood, cheek.",
    "Leave the tray empty from position 18 on.",
  ]
  expect cells(tab, 1) == List.filled_by(17, at => "{at + 1}")
  expect cells(tab, 2)[3] == "Empty" and cells(tab, 2)[4].ends_with("S2 Cochineal, lips")
  expect cells(tab, 3)[..6] == ["0 min", "20 min", "40 min", "", "1 h", "1 h 20 min"]
  expect cells(tab, 4)[3..6] == ["", "Carryover at 5", ""]
  expect tab.texts(css(".seat")).join(",") == ",A,S1,,S2,S3,A,,B,S5,S4,S4,,C,S6,S7,C,,,,,,,"
}

test "a printout has the title and the map, and no buttons" {
  tab = open_tab("/")
  go_to(tab, "Loading map")
  expect tab.is_visible("Print")
  tab.set_printing(true)
  expect tab.is_visible("Lady in a Blue Gown · Tray 1") and tab.count(css(".tick")) == 16
  expect not tab.is_visible("Print") and not tab.is_visible("Undo")
}

test "the map's download has the order and the results" {
  tab = open_tab("/")
  go_to(tab, "Results")
  tab.click("Failed at 2")
  go_to(tab, "Loading map")
  tab.click("Download as CSV")
  expect tab.downloads()[0].text().lines()[1..5] == [
    "1,Blank,0,,,",
    "2,Standard A (Alizarin),20,,Failed,",
    `3,"S1 Madder, sleeve",40,,In doubt,Standard A failed at 2.`,
    "4,Empty,,,,",
  ]
}

fn left_off(tab: BrowserTab) -> List<Text> {
  go_to(tab, "Loading map")
  tab.texts(css(".summary p")).filter(line => line.starts_with("Not on this tray"))
}

test "the map names just the Due samples that are left off, and has no such line if there's none" {
  tab = open_with(one_tray(specks([1, 1, 1, 1]), "A S1 A"))
  pass_and_go_on(tab)
  click_each(tab, "Tray", ["Load Standard A", "Load S3 Speck", "Load Standard A"])
  expect left_off(tab) == ["Not on this tray: S2 Speck; S4 Speck."]
  click_each(tab, "Tray", ["Load S2 Speck", "Load S4 Speck"])
  expect left_off(tab) == []
}

test "the map doesn't call a sample left off if it's waiting, has no portion or ran on this tray" {
  tab = open_with(one_tray(specks([2, 2, 0, 1]), "A S1 A"))
  click_each(tab, "Results", ["This tray has been run", "Start the next tray", "Start"])
  click_each(tab, "Tray", ["Load S2 Speck"])
  click_each(tab, "Results", ["This tray has been run"])
  expect left_off(tab) == ["Not on this tray: S4 Speck."]
}
