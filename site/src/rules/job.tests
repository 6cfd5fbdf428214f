import json
import ./sketches { job_of, sketch_of }

test "a sample can be removed unless it's loaded on an earlier tray" {
  var job = job_of(["AmA|+ +", ""])
  var tray = copy job.current().tray
  tray.remove_sample(4)
  job.set_tray(tray)
  tray.remove_sample(3)
  expect job.set_tray(tray) fails Refusal.on_an_earlier_tray
}

test "a job reads back as it was saved, and an older run reads as a job of one tray" {
  job = job_of(["AmA|+ x", ""])
  expect json.try_decode<Job>(json.encode(job)) == job
  expect json.try_decode<Job>(json.encode(job.runs[0])) == Job(job.runs[0])
}

fn file_of(runs: [Text]) -> Text { "\{\"stet_version\":2,\"runs\":[{runs.join(",")}]}" }

test "a file is refused whole if any of its trays would be" {
  var runs = job_of(["AmA|+ x", ""]).runs.map(run => json.encode(run))
  expect json.try_decode<Job>(file_of(runs)) is not none
  (written, damaged) = each(
    (`"readings":[`, `"readings":[[1,"passed"],`),
    (`"empty"`, `{"sample":77}`),
    (`"empty"`, `{"sample":1}`),
    (`"reach":3`, `"reach":0`),
  )

  index = each(0, 1)
  runs[index] = runs[index].replace(written, damaged).replace(",]", "]")
  expect json.try_decode<Job>(file_of(runs)) is none
}

test "a file is refused if it has no tray, an earlier one not run, or a result without its sample" {
  job = job_of(["AmA|+ x", ""])
  (first, second) = (json.encode(job.runs[0]), json.encode(job.runs[1]))
  expect json.try_decode<Job>(file_of([])) is none
  expect json.try_decode<Job>(file_of([second, second])) is none
  expect json.try_decode<Job>(file_of([first, json.encode(Run("", Tray(8)))])) is none
}

test "a rerun leaves out a sample that's trusted or waiting from another tray" {
  (first, rerun) = each(("AmA|+ +", "AsA"), ("AmA|", "AsA"), ("AmA|+ x", "AmsA"))
  job = job_of([first, "AmsA|+  x"]).with_rerun() else panic("it fits")
  expect sketch_of(job.current().tray.slots) == rerun
}
