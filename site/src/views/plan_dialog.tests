import test_tabs { css, open_tab }
import ../rules/vials { Minutes, Sample }
import ../steps { click_each, example_order, flag_titles, one_tray, open_with, order, specks }

with test_tabs

test "keeping the order mends all but the late sample, as its preview says" {
  tab = open_tab("/")
  tab.click("Suggest a plan")
  expect tab.texts(css(".keep_order .left")) == ["Reached too late at 17"]
  expect tab.texts(css(".keep_order .makeup")) == ["8 sample vials, 6 standards, 4 blanks"]
  expect tab.texts(css(".keep_order strong")) == ["6 h"]
  tab.click("Use this plan: Keep my order")
  expect order(tab) == "o A S1 o S2 S3 A o B S5 S4 S4 o B C S6 S7 C"
  expect flag_titles(tab) == ["Reached too late at 17"]
}

test "reordering clears every flag, can load the rest of the shelf, and is one step to undo" {
  tab = open_tab("/")
  tab.click("Find a better order")
  tab.click("Also load one portion of the 1 Due sample still on the shelf")
  expect tab.texts(css(".reorder .makeup")) == ["9 sample vials, 6 standards, 2 blanks"]
  tab.click("Use this plan: Reorder")
  expect tab.is_visible("Nothing is flagged")
  expect tab.texts(css(".well .sample")).sorted().join(" ") == "S1 S2 S3 S4 S4 S5 S6 S7 S8"
  tab.click("Undo")
  expect order(tab) == example_order
}

test "a plan that won't fit isn't offered, and cancelling changes nothing" {
  tab = open_tab("/")
  for _ in 0..7 { tab.click("Load Blank") }
  tab.click("Suggest a plan")
  expect tab.count(css(".keep_order .no-plan")) == 1
  expect tab.texts(css(".choice:has(button) h3")) == ["Reorder", "Fill the tray"]
  expect tab.has_text(css(".keep_order .no-plan"), "choose “Fill the tray”")
  tab.click("Cancel")
  expect order(tab) == "{example_order} o o o o o o o"
}

test "the tray that she gets is the one that was previewed" {
  tab = open_tab("/")
  tab.click("Suggest a plan")
  previewed = tab.texts(css(".reorder .seat"))
  tab.click("Use this plan: Reorder")
  expect tab.texts(css(".well")) == previewed and order(tab) != example_order
}

test "filling names what's left for later, and apart from that what would be late even alone" {
  limits: List<Minutes?> = [40, 40, 40, 10, none]
  tab = open_with(one_tray(limits.map(keeps_for => Sample { name: "Speck", keeps_for }), ""))
  tab.click("Suggest a plan")
  expect tab.texts(css(".fill .left")) == ["No flags"]
  expect tab.texts(css(".left-out"))
    == ["Late even alone on a tray: S4 Speck.", "Left for a later tray: S3 Speck."]
  previewed = tab.texts(css(".fill .seat"))
  tab.click("Use this plan: Fill the tray")
  expect order(tab) == "A S1 S2 S5 A" and tab.texts(css(".well")) == previewed
}

test "filling keeps both vials of a loaded sample" {
  tab = open_with(one_tray(specks([1, 1, 1, 1, 1, 1, 2]), "S7 S7", size: 8))
  tab.click("Suggest a plan")
  expect tab.texts(css(".left-out")) == ["Left for a later tray: S4 Speck; S5 Speck; S6 Speck."]
  tab.click("Use this plan: Fill the tray")
  expect order(tab) == "A S7 S7 S1 A S2 S3 A" and flag_titles(tab) == []
}

test "filling offers nothing if the loaded vials have no layout, or if the tray has been run" {
  tab = open_with(one_tray(specks([1, 1, 1, 1, 1, 1, 2]), "S1 S2 S3 S4 S5 S6", size: 8))
  tab.click("Suggest a plan")
  expect tab.has_text(css(".fill"), "No flag-free layout of the loaded vials was found.")
  expect tab.count(css(".choice button")) == 0
  tab.click("Cancel")
  click_each(tab, "Results", ["This tray has been run"])
  click_each(tab, "Tray", ["Suggest a plan"])
  expect tab.has_text(css(".fill"), "This tray has been run.")
}

test "“Keep my order” and “Reorder” load a sample that's late even alone, and filling names it" {
  (title, choice, layout, preview) = each(
    ("Keep my order", ".keep_order", "A S1 S2 A", "Reached too late at 2"),
    ("Reorder", ".reorder", "A S1 S2 A", "Reached too late at 2"),
    ("Fill the tray", ".fill", "A S2 A", "No flags"),
  )

  tab = open_with(one_tray([Sample { name: "Lake", portions: 2, keeps_for: 10 }] + specks([2]), ""))
  tab.click("Suggest a plan")
  expect tab.texts(css("{choice} .left")) == [preview]
  expect tab.texts(css(".fill .left-out")) == ["Late even alone on a tray: S1 Lake."]
  tab.click("Use this plan: {title}")
  expect order(tab) == layout
}

test "filling lays out her own blanks and standards afresh, and one Undo brings them back" {
  tab = open_with(one_tray(specks([2, 2]), "o o A S1 A A"))
  click_each(tab, "Tray", ["Suggest a plan", "Use this plan: Fill the tray"])
  expect order(tab) == "A S1 S2 A"
  tab.click("Undo")
  expect order(tab) == "o o A S1 A A"
}
