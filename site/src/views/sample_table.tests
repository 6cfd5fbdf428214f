import test_tabs { css, open_tab }
import ../steps { cells, click_each, enter, flag_titles, go_to, one_tray, open_with, order, specks }

with test_tabs

test "the table gives each sample's signal, portions and life" {
  tab = open_tab("/")
  go_to(tab, "Samples")
  expect cells(tab, 2)[..3] == ["Strong", "Faint", "Ordinary"]
  expect cells(tab, 3)[3] == "Standard B (Indigotin)"
  expect cells(tab, 4)
    == ["1 of 3", "1 of 1", "1 of 2", "2 of 3", "1 of 1", "1 of 2", "1 of 1", "0 of 1"]
  expect cells(tab, 5)[5..] == ["Stable", "3 h", "Stable"]
}

test "a new sample needs a name and its portions, and then goes on the shelf" {
  tab = open_tab("/")
  go_to(tab, "Samples")
  tab.click("Add a sample")
  tab.click("Save sample")
  expect tab.is_visible("Give the sample a name.")
  tab.type("Name", " Smalt, cloak ")
  tab.type("Portions", "")
  tab.click("Save sample")
  expect tab.is_visible("Say how many portions there are.")
  tab.type("Portions", "2")
  tab.type("Expected signal", "Faint")
  tab.type("Matching standard", "Standard D")
  tab.type("Keeps for, in minutes", "90")
  tab.click("Save sample")
  expect cells(tab, 5).last() == "1 h 30 min"
  go_to(tab, "Tray")
  expect tab.texts(css(".shelf .samples small")).last() == "Faint · needs D · 2 of 2 left"
  expect tab.is_enabled("Load S9 Smalt, cloak") and tab.is_enabled("Load Standard D")
}

test "an edit changes the flags, but can't leave too few portions" {
  tab = open_tab("/")
  go_to(tab, "Samples")
  tab.click("Edit S4")
  tab.type("Portions", "1")
  tab.click("Save sample")
  expect tab.is_visible("More portions than that are loaded. Take some out of the tray first.")
  tab.click("Cancel")
  expect cells(tab, 4)[3] == "2 of 3"
  tab.click("Edit S7")
  tab.type("Keeps for, in minutes", "")
  tab.click("Save sample")
  go_to(tab, "Tray")
  expect flag_titles(tab).last() == "Needs a standard after 12"
}

test "a time that can't be read doesn't turn a perishable sample into a stable one" {
  tab = open_tab("/")
  go_to(tab, "Samples")
  tab.click("Edit S7")
  tab.type("Keeps for, in minutes", "3 hours")
  tab.click("Save sample")
  tab.click("Cancel")
  expect cells(tab, 5)[6] == "3 h"
}

test "removing a loaded sample asks first" {
  tab = open_tab("/")
  go_to(tab, "Samples")
  tab.click("Remove S4")
  expect tab.is_visible("This also takes 2 vials out of the tray.")
  tab.click("Cancel")
  expect cells(tab, 2).size == 8
  tab.click("Remove S4")
  tab.click("Remove")
  go_to(tab, "Tray")
  expect order(tab) == "o A S1 . S2 S3 A o B S5 . . o C S6 S7 C"
}

test "names and headings are shown whole, however wide the screen" {
  set_time_limit(120s)
  tab = open_tab("/")
  click_each(tab, "Samples", ["Edit S8"])
  tab.type("Name", "Brazilwood, from the highlight on the cheek of the top angel")
  tab.type("Portions", "0")
  tab.type("Keeps for, in minutes", "750")
  tab.click("Save sample")
  enter(tab, "Name of standard B", "NG1234_x7_".repeat(3))
  cut_off = [700, 770, 800, 1024, 1120, 1280, 1440, 1920].filter(width => {
    tab.resize(width, 900)

    // The last heading is only for screen readers.
    tab.overflows_horizontally(css(".samples :is(div, td, th, th:not(:last-child) *)"))
  })

  expect cut_off == []
}

test "a new sample takes the number after the highest, even if a removed sample had it" {
  (removed, numbers) = each(("S3", "S1 S2 S3"), ("S2", "S1 S3 S4"))
  tab = open_with(one_tray(specks([2, 2, 2]), ""))
  click_each(tab, "Samples", ["Remove {removed}", "Remove", "Add a sample"])
  tab.type("Name", "Woad")
  tab.click("Save sample")
  expect tab.texts(css("tbody .vial")).join(" ") == numbers and cells(tab, 1)[2].ends_with("Woad")
}
