// Where each sample stands, over all of a job's trays.
import ./job { Job }
import ./plans { Approach, plan_for }
import ./result_definitions { is_continued_by, is_in_doubt, verdict_on }
import ./results { Readings, Verdict, only_a_waiting_result_can_change }
import ./run { Run }
import ./vials { Slot }
import ./weave { count_of }

pub table Standing | label: Str {
  trusted          | "Trusted"
  waiting          | "Waiting"
  loaded           | "Loaded"
  due              | "Due"
  spent            | "No portion left"
}

// What became of one vial of a sample. `index` is its tray's.
pub data Outcome { index: Int, at: Int, verdict: Verdict }

// Only a tray that has been run gives results.
spec fn is_result(runs: [Run], id: Int, index: Int, at: Int) -> Bool {
  run = runs.get(index) else return false
  run.has_been_run() and run.tray.slots.get(at) == Slot.sample(id)
}

spec fn is_outcome(runs: [Run], id: Int, it: Outcome) -> Bool {
  is_result(runs, id, it.index, it.at)
    and verdict_on(runs[it.index].tray, runs[it.index].readings, it.at) == it.verdict
}

spec fn has_result(runs: [Run], id: Int, verdict: Verdict) -> Bool {
  any it: Outcome { it.verdict == verdict and is_outcome(runs, id, it) }
}

spec fn ran_before(it: Outcome, index: Int, at: Int) -> Bool {
  it.index < index or (it.index == index and it.at < at)
}

spec fn are_in_run_order(results: [Outcome]) -> Bool {
  every later in 1..results.size {
    ran_before(results[later - 1], results[later].index, results[later].at)
  }
}

// These trays give the sample no result that's trusted, or that may yet be.
pub spec fn has_only_doubt(runs: [Run], id: Int) -> Bool {
  every index in 0..runs.size {
    every at in 0..runs[index].tray.slots.size {
      if is_result(runs, id, index, at) { is_in_doubt(runs[index].tray, runs[index].readings, at) }
    }
  }
}

// Every suggestion asks for that before it adds a vial. So none spends paint on a sample that the
// unread vials could still make trusted.
pub proof fn no_reading_to_come_lifts_the_doubt(
  runs: [Run],
  id: Int,
  index: Int,
  at: Int,
  later: Readings,
) {
  require has_only_doubt(runs, id) and is_result(runs, id, index, at)
  require is_continued_by(runs[index].readings, later)
  claim verdict_on(runs[index].tray, later, at) == :doubtful

  only_a_waiting_result_can_change(runs[index].tray, runs[index].readings, later, at)
}

// Every result that these trays give a sample, in run order.
pub fn results_of(runs: [Run], id: Int) -> List<Outcome> {
  claim every it: Outcome { result.has(it) == is_outcome(runs, id, it) }
  claim are_in_run_order(result)

  var found = List<Outcome>()
  for index, run in runs {
    // What's been found is just the results of the trays so far.
    invariant every it: Outcome {
      found.has(it) == (it.index < index and is_outcome(runs, id, it))
    }

    if not run.has_been_run() { continue }
    for at, slot in run.tray.slots {
      invariant every it: Outcome {
        found.has(it) == (ran_before(it, index, at) and is_outcome(runs, id, it))
      }

      if slot is :sample(other) and other == id {
        verdict = run.verdict_at(at) else panic("a sample has a verdict")
        found.push(Outcome { index, at, verdict })
      }
    }
  }

  found
}

// What spares a sample's other portions: a result that's trusted, or else one that's waiting.
pub fn spared_by(runs: [Run], id: Int) -> Standing? {
  claim result
    == if has_result(runs, id, :trusted) {
      some(Standing.trusted)
    } else if has_result(runs, id, :waiting) {
      some(Standing.waiting)
    } else {
      none
    }

  claim (result is none) == has_only_doubt(runs, id)

  results = results_of(runs, id)
  prove every index in 0..runs.size {
    every at in 0..runs[index].tray.slots.size {
      if is_result(runs, id, index, at) {
        results.has(Outcome {
          index,
          at,
          verdict: verdict_on(runs[index].tray, runs[index].readings, at),
        })
      }
    }
  }

  if results.any(it => it.verdict == :trusted) { return :trusted }
  if results.any(it => it.verdict == :waiting) { return :waiting }
  none
}

spec fn is_due(job: Job, id: Int) -> Bool {
  run = job.current()
  is_about_to_run = run.tray.loaded(id) > 0 and not run.has_been_run()
  has_only_doubt(job.runs, id) and run.tray.portions_left(id) > 0 and not is_about_to_run
}

pub fn standing_of(job: Job, id: Int) -> Standing {
  spec run = job.current()
  claim result
    == if has_result(job.runs, id, :trusted) {
      Standing.trusted
    } else if has_result(job.runs, id, :waiting) {
      Standing.waiting
    } else if run.tray.slots.has(:sample(id)) and not run.has_been_run() {
      Standing.loaded
    } else if run.tray.loaded(id) < (run.tray.samples.get(id)?.portions else 0) {
      Standing.due
    } else {
      Standing.spent
    }

  // The harm would be to ask for more of a sample that's been measured well, or to overlook one
  // that hasn't.
  claim (result == :due) == is_due(job, id)

  if spared_by(job.runs, id) is some(standing) { return standing }
  current = job.current()
  if current.tray.loaded(id) > 0 and not current.has_been_run() { return :loaded }
  if current.tray.portions_left(id) > 0 { :due } else { :spent }
}

pub data Shelved { key id: Int, standing: Standing }

spec fn is_shelved_before(first: Shelved, second: Shelved) -> Bool {
  is_needed = first.standing == :due or first.standing == :loaded
  is_next_needed = second.standing == :due or second.standing == :loaded
  if is_needed == is_next_needed { first.id <= second.id } else { is_needed }
}

// The samples that she still needs come first, by number, and then the rest by number.
pub fn shelf_of(job: Job) -> List<Shelved> {
  claim is_permutation(result.map(it => it.id), job.current().tray.samples.keys())
  claim every it in result { standing_of(job, it.id) == it.standing }
  claim every later in 1..result.size { is_shelved_before(result[later - 1], result[later]) }

  listed =
    job.current().tray.samples.keys().map(id => Shelved { id, standing: standing_of(job, id) })
  listed.sorted_by(it => (it.standing is not :due | :loaded, it.id))
}

// A portion that's loaded is unused until its tray has been run.
pub fn unused_portions(job: Job, id: Int) -> Int {
  spec used = job.runs.sum(run => if run.has_been_run() { run.tray.loaded(id) } else { 0 })
  claim result >= 0 and used + result == job.stock(id)

  current = job.current()
  current.tray.portions_left(id) + if current.has_been_run() { 0 } else { current.tray.loaded(id) }
}

// The Due samples that are on the shelf, by number. They're all that a plan may take from there.
pub fn due_samples(job: Job) -> List<Int> {
  claim every later in 1..result.size { result[later - 1] <= result[later] }
  claim every id: Int {
    result.count_of(id) == Int(job.current().tray.loaded(id) == 0 and is_due(job, id))
  }

  ids = job.current().tray.samples.keys()
  prove every id: Int { ids.count_of(id) == Int(job.current().tray.samples.has(id)) }
  ids.filter(id => is_due_on_the_shelf(job, id)).sorted()
}

fn is_due_on_the_shelf(job: Job, id: Int) -> Bool {
  claim result == (job.current().tray.loaded(id) == 0 and is_due(job, id))

  job.current().tray.loaded(id) == 0 and standing_of(job, id) == :due
}

// The harm would be for a plan to spend paint on a sample that's been measured well, or may have.
pub proof fn a_plan_adds_only_what_is_needed(job: Job, approach: Approach, id: Int) {
  require not has_only_doubt(job.runs, id)

  spec tray = job.current().tray
  claim if due_samples(job) returns due {
    if plan_for(tray, approach, due.map(it => Slot.sample(it))) returns some(plan) {
      plan.loaded(id) == tray.loaded(id)
    }
  }

  prove if due_samples(job) returns due { count_of(due.map(it => Slot.sample(it)), id) == 0 }
}

// The samples on the current tray that an earlier one has given a trusted or a waiting result.
pub fn repeated_samples(job: Job) -> List<Int> {
  claim every id: Int {
    result.has(id) == (job.current().tray.loaded(id) > 0 and not has_only_doubt(job.earlier(), id))
  }

  tray = job.current().tray
  tray.samples.keys().filter(id => tray.loaded(id) > 0 and spared_by(job.earlier(), id) is not none)
}
