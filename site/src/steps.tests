// Steps and questions that the page tests share. Positions count from 1, as they do on the page.
import test_tabs { BrowserTab, css, role }

pub const example_order = "o A S1 . S2 S3 A o B S5 S4 S4 o C S6 S7 C"

pub fn well(number: Int) -> Text { css("#well-{number - 1}") }

// Reads the tray off the page, with "o" for a blank and "." for a gap before the last vial.
pub fn order(tab: BrowserTab) -> Text {
  var marks = tab.texts(css(".well"))
  for at in 0..marks.size {
    if marks[at].is_empty() {
      marks[at] = if tab.count(css("#well-{at} .blank")) == 1 { "o" } else { "." }
    }
  }

  while marks.last() == "." { _ = marks.pop() }
  marks.join(" ")
}

pub fn flag_titles(tab: BrowserTab) -> List<Text> { tab.texts(css(".flag h3")) }

pub fn go_to(tab: BrowserTab, stage: Str) { tab.click(role(:tab, stage)) }

pub fn enter(tab: BrowserTab, field: Str, text: Str) {
  tab.type(field, text)
  tab.press("enter")
}

// One column of the table that's showing, counting from 1.
pub fn cells(tab: BrowserTab, column: Int) -> List<Text> {
  tab.texts(css("tbody tr > :nth-child({column})"))
}
