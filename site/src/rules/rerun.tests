import ./sketches { readings_of, sketch_of, tray_of }

test "a rerun repeats what's in doubt, out of the portions that are left" {
  tray = tray_of("AmffABtB", portions: 2)
  readings = readings_of("+   x+ +")
  expect unsettled(tray, readings) == [2, 3]
  next = rerun_of(tray, readings) else panic("it fits")
  expect sketch_of(next.slots) == "AmA" and next.method == tray.method
  expect next.samples.values().map(sample => Int(sample.portions)) == [2, 0, 1, 1, 2, 2]
}

test "a sample with one trusted result isn't run again" {
  expect unsettled(tray_of("AmAmA"), readings_of("+ + x")).is_empty()
}
