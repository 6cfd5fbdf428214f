import ./flags { flags_of }
import ./run { Run }
import ./sketches { readings_of, sketch_of, tray_of }
import ./vials { Sample, Signal }

const all_settled = Unsettled { repeatable: [], late_even_alone: [], spent: [] }

// A job of just this tray, which has been run.
fn having_run(tray: Tray, marks: Str) -> Job {
  var run = Run("", tray)
  run.mark_as_run()
  for at, reading in readings_of(marks) { run.record(at, reading) }
  Job(run)
}

test "a rerun repeats what's in doubt, out of the portions that are left" {
  tray = tray_of("AmffABtB", portions: 2)
  job = having_run(tray, "+   x+ +")
  expect unsettled_samples(job) == Unsettled { repeatable: [3], late_even_alone: [], spent: [2] }
  next = rerun_of(job) else panic("it fits")
  expect sketch_of(next.slots) == "AmA" and next.method == tray.method
  expect next.samples.values().map(sample => Int(sample.portions)) == [2, 0, 1, 1, 2, 2]
}

test "a sample with one trusted result isn't run again" {
  expect unsettled_samples(having_run(tray_of("AmAmA"), "+ + x")) == all_settled
}

test "a sample whose result is still waiting isn't run again" {
  expect unsettled_samples(having_run(tray_of("AmAmA"), "  + x")) == all_settled
}

test "each rerun spends one more portion, until there's none" {
  var tray = tray_of("AmA", portions: 3)
  for (sketch, portions) in [("AmA", 2), ("AmA", 1), ("", 0)] {
    tray = rerun_of(having_run(tray, "+ x")) else panic("it fits")
    expect sketch_of(tray.slots) == sketch and tray.samples.get(3)?.portions == portions
  }
}

test "there's no rerun, rather than one that leaves a doubtful sample out" {
  expect rerun_of(having_run(tray_of("sfmtpg", size: 8), "")) is none
}

test "a perishable sample that the first run reached in time isn't late in the rerun" {
  var tray = tray_of("BsogBAmA", size: 8, reach: 4)
  tray.set_sample(1, Sample {
    name: "Strong",
    signal: :strong,
    standard: :b,
    portions: 2,
    keeps_for: 10,
  })

  expect flags_of(tray).is_empty()
  next = rerun_of(having_run(tray, "+ + x+ x")) else panic("it fits")
  expect flags_of(next).is_empty() and next.sample_vials().size == 3
}

test "samples that shared a full tray still fit on it for their rerun" {
  var tray = tray_of("oBgtBAsmA", size: 9, reach: 6, blanks_needed: 2)
  tray.set_sample(3, Sample { name: "Middling", signal: :strong, portions: 2 })
  tray.set_sample(4, Sample { name: "Tempera", signal: :faint, standard: :b, portions: 2 })
  expect flags_of(tray).is_empty()
  expect rerun_of(having_run(tray, "++  x+  x")) is not none
}

test "a rerun that keeps the first run's order mends its flags, and drops its duplicates" {
  var tray = tray_of("BssgBAmA", reach: 4)
  tray.set_sample(1, Sample {
    name: "Strong",
    signal: :strong,
    standard: :b,
    portions: 4,
    keeps_for: 10,
  })

  next = rerun_of(having_run(tray, "+   x+ x")) else panic("it fits")
  expect sketch_of(next.slots) == "BsogBAmA"
}

test "a faint sample that ran with no blank gets one in its rerun" {
  next = rerun_of(having_run(tray_of("AfA"), "+ +")) else panic("it fits")
  expect sketch_of(next.slots) == "oAfA"
}

test "a sample is rerun if it keeps just long enough alone, and a faint one waits for a blank too" {
  (signal, minutes, rerun) = each(
    (Signal.ordinary, 9, ""),
    (Signal.ordinary, 10, "ApA"),
    (Signal.faint, 19, ""),
    (Signal.faint, 20, "oApA"),
  )

  var tray = tray_of("ooApA")
  tray.set_sample(5, Sample { name: "Perishable", signal, portions: 2, keeps_for: minutes })
  next = rerun_of(having_run(tray, "+++ +")) else panic("it fits")
  expect sketch_of(next.slots) == rerun and flags_of(next).is_empty()
}
