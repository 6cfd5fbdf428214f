import ./tray { Tray }
import ./vials { Sample }
import ./sketches { job_of, tray_of }

// The standing of the ordinary sample "m", which starts with three portions.
fn standing_after(trays: [Str]) -> Standing { standing_of(job_of(trays), 3) }

test "a sample has the first standing that fits" {
  expect standing_after(["AmA|+ x", "AmA|", "AmA|+ +"]) == :trusted
  expect standing_after(["AmA|+ +", "AmA|+ x", "AmA"]) == :trusted
  expect standing_after(["AmA|+ x", "AmA|+", "AmA"]) == :waiting
  expect standing_after(["AmA|+ x", "AmmA"]) == :loaded
  expect standing_after(["AmA|+ x", "AmA|x"]) == :due
  expect standing_after(["AmA|+ x", "AmmA|x"]) == :spent
}

test "a tray that hasn't been run gives no result, whether it would wait or be in doubt" {
  expect standing_after([each("AmA", "m")]) == :loaded and standing_after(["AA"]) == :due
  expect standing_after(["AmA|"]) == :waiting and standing_after(["m|"]) == :due
}

test "results are in run order" {
  expect results_of(job_of(["AmAmA|x + +", "AtA|", "oAmA|"]).runs, 3) == [
    Outcome { index: 0, at: 1, verdict: :doubtful },
    Outcome { index: 0, at: 3, verdict: :trusted },
    Outcome { index: 2, at: 2, verdict: :waiting },
  ]
}

test "the shelf offers a sample only if it has a portion and isn't loaded" {
  expect due_samples(job_of(["sfm"])) == [4, 5, 6]
  expect due_samples(Job(Run("", tray_of("", portions: 0)))).is_empty()
}

test "the shelf offers no sample that's trusted or waiting" {
  expect due_samples(job_of(["AmABtBoAfA|+ +   x+ +", "p"])) == [1, 2, 6]
}

test "the shelf offers the Due samples by number, whatever their order in a file" {
  var tray = Tray(8)
  for id in [10, 2, 7] { tray.set_sample(id, Sample { name: "Speck" }) }
  expect due_samples(Job(Run("", tray))) == [2, 7, 10]
}

test "the shelf lists the Due and Loaded samples together by number, and then the rest" {
  shelf = shelf_of(job_of(["AsABtBfff|+ +", "p"]))
  expect shelf.map(it => "{it.id} {it.standing.name}").join(", ")
    == "3 due, 5 loaded, 6 due, 1 trusted, 2 spent, 4 waiting"
}

test "the shelf's order doesn't depend on the samples' order in a file" {
  var tray = Tray(8)
  for id in [10, 3, 2, 1] {
    tray.set_sample(id, Sample { name: "Speck", portions: 1 - id % 2 })
  }

  expect shelf_of(Job(Run("", tray))).map(it => it.id) == [2, 10, 1, 3]
}
