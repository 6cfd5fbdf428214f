import ./sketches { tray_of }

test "a reading locks the tray until it's taken back" {
  var run = Run("", tray_of("AmA"))
  run.record(0, :passed)
  expect run.set_tray(tray_of("oAmA")) fails Refusal.locked
  run.record(0, none)
  run.set_tray(tray_of("oAmA"))
  expect run.unread() == [0, 1, 3]
}
