import ./rules/sketches { job_of }
import ./rules/vials { Sample }

test "the CSV has a row for each result in run order, and one for a sample that has none" {
  job = job_of(["AmAmA|+ + x", "AfmA|+", "AsA"])
  text = as_csv(entries_of(job))
  expect text.starts_with("\u{feff}")
    and text.lines() == [
      "Sample,Name,Standing,Unused portions,Tray,Position,Verdict,Reasons",
      "S1,Strong,Loaded,3,,,,",
      `S2,Faint,Due,2,2,2,In doubt,"It's faint, and no blank runs before it to show that there's no residue."`,
      "S3,Middling,Trusted,0,1,2,Trusted,",
      "S3,Middling,Trusted,0,1,4,In doubt,Standard A failed at 5.",
      "S3,Middling,Trusted,0,2,3,Waiting,",
      "S4,Tempera,Due,3,,,,",
      "S5,Perishable,Due,3,,,,",
      "S6,Glaze,Due,3,,,,",
    ]
}

test "a result's reasons are those of the tray that it ran on, and the samples are by number" {
  var job = job_of(["AmmmpA|+    +", ""])
  var tray = copy job.current().tray
  tray.method.reach = 9
  tray.set_sample(5, Sample { name: "Stable after all" })
  tray.remove_sample(1)
  tray.set_sample(1, Sample { name: "Added last" })
  job.set_tray(tray)
  entries = entries_of(job)
  expect entries.map(entry => entry.id) == [1, 2, 3, 4, 5, 6]
  expect entries[4].name == "Stable after all"
    and entries[4].findings[0].reasons
      == "Standard A is 4 vials earlier, and the limit is 3. It keeps for 30 min, but is reached after 40 min."
}
