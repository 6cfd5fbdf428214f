import test_tabs { css, open_tab }
import ../rules/job { Job }
import ../rules/run { Run }
import ../rules/sketches { tray_of }
import ../steps { example_order, flag_titles, order, store_job, well }

with test_tabs

test "clicking along the shelf fills the tray in order" {
  tab = open_tab("/")
  expect order(tab) == example_order
  expect tab.texts(css(".totals")) == ["16 of 24 positions · 7 of 8 samples · 5 h 20 min"]
  tab.click("Unload all")
  expect not tab.is_visible("Nothing is flagged")
  tab.click("Load Blank")
  tab.click("Load Standard A (Alizarin)")
  tab.click("Load S2 Cochineal, lips")
  expect flag_titles(tab) == ["Needs a standard after 3"]
  tab.click("Load Standard A (Alizarin)")
  expect order(tab) == "o A S2 A" and tab.is_visible("Nothing is flagged")
  expect tab.texts(css(".totals")) == ["4 of 24 positions · 1 of 8 samples · 1 h 20 min"]
}

test "a blank in the gap clears the carryover that the gap didn't" {
  tab = open_tab("/")
  expect tab.texts(css(".well.flagged")) == ["S2", "S5", "S4", "S4", "S7"]
  tab.click(well(4))
  tab.click("Load Blank")
  expect tab.texts(css(".well.flagged")) == ["S5", "S4", "S4", "S7"]
}

test "a sample's last portion can't be loaded twice, and comes back when it's taken out" {
  tab = open_tab("/")
  tab.double_click("Load S8 Brazilwood, cheek")
  expect order(tab) == "{example_order} S8" and tab.is_disabled("Load S8 Brazilwood, cheek")
  tab.click(well(18))
  tab.click("Take out")
  stock = tab.texts(css(".shelf .samples small"))
  expect stock[3] == "Strong · needs B · 1 of 3 left"
    and stock[7] == "Faint · needs A · 1 of 1 left"
}

test "a full tray refuses another vial, and pushes none off its end" {
  tab = open_tab("/")
  tab.click(well(1))
  for _ in 0..9 { tab.click("Load Blank") }
  expect order(tab) == "o o o o o o o o o A S1 S2 S3 A o B S5 S4 S4 o C S6 S7 C"
  expect tab.is_visible("The tray is full. Take a vial out, or use a larger tray.")
}

test "the hub describes the selected vial, and follows it as it moves" {
  tab = open_tab("/")
  tab.click(well(16))
  tab.click("Earlier")
  tab.click("Earlier")
  tab.click("Later")
  expect tab.texts(css(".hub > *")) == [
    "Position 15",
    "S7 Buckthorn, ribbon",
    "Ordinary signal, checked against Standard C (Luteolin).",
    "Reached after 4 h 20 min, and keeps for 3 h",
  ]
}

test "a change can be undone and redone" {
  tab = open_tab("/")
  expect tab.is_disabled("Undo")
  tab.click("Unload all")
  tab.click("Undo")
  expect order(tab) == example_order
  tab.click("Redo")
  expect order(tab) == "" and tab.is_disabled("Redo")
}

test "strong and faint samples are marked as such" {
  tab = open_tab("/")
  expect tab.texts(css(".well .strong")) == ["S1", "S4", "S4"]
  expect tab.texts(css(".well .faint")) == ["S2", "S5"]
}

test "a standard that's clicked after a sample runs after it, even at the end of the tray" {
  tab = open_tab("/")
  tab.click(well(24))
  tab.click("Load S8 Brazilwood, cheek")
  expect tab.is_visible("Click a vial to load it at position 24, or drag it to any other.")
  tab.click("Load Standard A (Alizarin)")
  expect order(tab) == "{example_order} . . . . . S8 A"
  tab.click(well(24))
  expect tab.has_text(css(".shelf .hint"), "load it ahead of the one at position 24,")
}

test "from any position, vials run in the order that she loads them, by click or by key" {
  set_time_limit(5m)
  (sketch, uses_keys) = (each("..s.f...", "s...m..f"), each(false, true))
  tab = open_tab("/")

  // 0 stands for no position chosen, which loads after the last vial.
  for number in 0..=8 {
    store_job(tab, Job(Run("Small", tray_of(sketch, size: 8))))
    labels = tab.texts(css(".well"))
    at = if number == 0 { 8 } else { number - 1 }
    if number > 0 { tab.click(well(number)) }
    for (key, vial) in [("a", "Standard A"), ("b", "Standard B"), ("b", "Standard B")] {
      if uses_keys {
        tab.press_in(css(".well[tabindex='0']"), key)
      } else {
        tab.click("Load {vial}")
      }
    }

    expect tab.texts(css(".well")).join("") == "{labels[..at].join("")}ABB{labels[at..].join("")}"
  }
}
