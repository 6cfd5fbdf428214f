import test_tabs { BrowserTab, css, open_tab }
import ../rules/job { Job }
import ../rules/run { Run }
import ../rules/sketches { tray_of }
import ../steps { open_with }

with test_tabs

// Reads one lane, with "#" for a guard, "=" for a band, "-" for a gap, and a sample's own mark.
fn lane(tab: BrowserTab, number: Int) -> Text {
  line = ".lane:nth-child({number + 1})"
  var drawn = ""
  for turn, mark in tab.texts(css("{line} .cell")) {
    ground = tab.attribute(css("{line} .cell:nth-child({turn + 2})"), "data-ground") else ""
    drawn += match ground {
      _ if not mark.is_empty() => mark
      "guard" => "#"
      "safe" => "="
      else => "-"
    }
  }

  drawn
}

test "the lanes show where each rule is kept" {
  tab = open_tab("/")
  expect tab.texts(css(".lane .title"))[3..] == ["Standard C (Luteolin)", "S7 keeps for 3 h"]
  expect lane(tab, 1) == "#==✕--#=✓=-#===="
  expect lane(tab, 2) == "-#✓✓✓#----------"
  expect lane(tab, 3) == "-------#✕✕✕-----"
  expect lane(tab, 4) == "------------#✓✓#"
  expect lane(tab, 5) == "==========----✕-"
  expect tab.texts(css(".clock .cell"))[2..5] == ["0:40", "1:00", "1:20"]
}

test "no stretch is free of residue until a blank has run" {
  expect lane(open_with(Job(Run("", tray_of("AfAofA")))), 1) == "-✕-#✓="
}
