import test_tabs { css, open_tab }

with test_tabs

test "the example's mistakes are flagged and explained" {
  tab = open_tab("/")
  expect tab.texts(css(".flag h3")) == [
    "Carryover at 5",
    "Needs a standard after 10",
    "Needs a standard after 11",
    "Needs a standard after 12",
    "Reached too late at 16",
  ]
  reasons = tab.texts(css(".flag p"))
  expect reasons[0]
    == "It's faint, and follows the strong S1 Madder, sleeve with no blank between. An empty position isn't a blank."
  expect reasons[1] == "Standard B (Indigotin) never runs after it."
  expect reasons[4] == "It keeps for 3 h, but is reached after 4 h 40 min."
}

test "residue is drawn from each strong sample as far as the next blank" {
  tab = open_tab("/")
  positions = List.filled_by(24, at => at + 1)
  smeared = positions.filter(number => tab.count(css(".residue[data-reaches='{number}']")) == 1)
  expect smeared == [4, 5, 6, 7, 8, 12, 13]
}
