import test_tabs { css, open_tab }
import ../steps { example_order, flag_titles, order }

with test_tabs

test "keeping the order mends all but the late sample, as its preview says" {
  tab = open_tab("/")
  tab.click("Suggest a plan")
  expect tab.texts(css(".keep_order .left")) == ["Reached too late at 17"]
  expect tab.texts(css(".keep_order .makeup")) == ["8 sample vials, 6 standards, 4 blanks"]
  expect tab.texts(css(".keep_order strong")) == ["6 h"]
  tab.click("Use this plan: Keep my order")
  expect order(tab) == "o A S1 o S2 S3 A o B S5 S4 S4 o B C S6 S7 C"
  expect flag_titles(tab) == ["Reached too late at 17"]
}

test "reordering clears every flag, can load the rest of the shelf, and is one step to undo" {
  tab = open_tab("/")
  tab.click("Find a better order")
  tab.click("Also load one portion of the 1 Due sample still on the shelf")
  expect tab.texts(css(".reorder .makeup")) == ["9 sample vials, 6 standards, 2 blanks"]
  tab.click("Use this plan: Reorder")
  expect tab.is_visible("Nothing is flagged")
  expect tab.texts(css(".well .sample")).sorted().join(" ") == "S1 S2 S3 S4 S4 S5 S6 S7 S8"
  tab.click("Undo")
  expect order(tab) == example_order
}

test "a plan that won't fit isn't offered, and cancelling changes nothing" {
  tab = open_tab("/")
  for _ in 0..7 { tab.click("Load Blank") }
  tab.click("Suggest a plan")
  expect tab.count(css(".keep_order .no-plan")) == 1 and tab.count(css(".choice button")) == 1
  tab.click("Cancel")
  expect order(tab) == "{example_order} o o o o o o o"
}

test "the tray that she gets is the one that was previewed" {
  tab = open_tab("/")
  tab.click("Suggest a plan")
  previewed = tab.texts(css(".reorder .seat"))
  tab.click("Use this plan: Reorder")
  expect tab.texts(css(".well")) == previewed and order(tab) != example_order
}
