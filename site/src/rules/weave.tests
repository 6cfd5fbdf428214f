import ./flags { flags_of }
import ./sketches { AnyTray, sketch_of, tray_of }

fn woven(tray: Tray, style: Style) -> Text { sketch_of(weave(tray, tray.vials(), style)) }

test "bare samples get their standards and blanks" {
  expect woven(tray_of("sf"), :tidy) == "AsofA"
  expect woven(tray_of("mmmmmm"), :tidy) == "AmmmAmmmA"
  expect woven(tray_of("sf", reach: 1, blanks_needed: 2), :tidy) == "AsAooAfA"
}

test "the thrifty style lets brackets overlap" {
  expect woven(tray_of("mtm", reach: 4), :tidy) == "AmABtBmA"
  expect woven(tray_of("mtm", reach: 4), :thrifty) == "AmBtmAB"
}

test "a woven run lacks no blank or standard, and needs no more" (drawn: AnyTray, style: Style) {
  var tray = drawn.build(size: 72)
  samples = tray.sample_vials()
  tray.refill(weave(tray, tray.vials(), style))
  expect flags_of(tray).all(flag => flag.problem == :degraded)
  expect tray.sample_vials() == samples
  expect weave(tray, tray.vials(), :thrifty) == tray.vials()
}
