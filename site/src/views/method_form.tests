import test_tabs { css, open_tab }
import ../steps { enter, example_order, flag_titles, go_to, order }

with test_tabs

test "the flags follow the lab's method" {
  tab = open_tab("/")
  go_to(tab, "Samples")
  enter(tab, "Minutes for each vial", "10")
  enter(tab, "A standard within this many vials", "2")
  enter(tab, "Blanks between strong and faint", "2")
  go_to(tab, "Tray")
  expect flag_titles(tab) == [
    "Needs a standard after 3", "Carryover at 5", "Needs a standard before 6", "Carryover at 10",
    "Needs a standard after 10", "Needs a standard after 11", "Needs a standard before 12",
    "Needs a standard after 12",
  ]
}

test "a tray can grow, but can't shrink past its vials" {
  tab = open_tab("/")
  go_to(tab, "Samples")
  enter(tab, "Positions in the tray", "16")
  expect tab.value("Positions in the tray") == "24"
  expect tab.is_visible("There are vials beyond that position. Move them or take them out first.")
  enter(tab, "Positions in the tray", "72")
  go_to(tab, "Tray")
  expect tab.count(css(".well")) == 72 and order(tab) == example_order
}

test "a name is kept even if she goes straight to another stage" {
  tab = open_tab("/")
  go_to(tab, "Samples")
  tab.type("Name of the job", "Altarpiece")
  tab.type("Name of standard E", "Orpiment")
  go_to(tab, "Tray")
  expect tab.texts(css("h1")) == ["Altarpiece · Tray 1"]
    and tab.is_enabled("Load Standard E (Orpiment)")
}
