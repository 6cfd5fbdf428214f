// One job, which may take several trays.
import json { Json }
import ./rerun { is_repeatable, rerun_of }
import ./results { Reading }
import ./run { Run }
import ./tray { Refusal, Tray }
import ./vials { Letter }

// The last run is the current tray's, and has the job's title and its samples as they are now. Each
// earlier one keeps the method and the samples that it ran with. Trays count from 0 here, and from
// 1 on the page.
pub type Job { pub readonly runs: List<Run> }
  claim not @runs.is_empty()
  claim every index in 0..@runs.size - 1 { @runs[index].has_been_run() }
  // No result is left without its sample.
  claim every index in 0..@runs.size - 1 {
    has_each_sample_on(@runs[@runs.size - 1].tray, @runs[index].tray)
  }
  claim every method { keeps_earlier_trays(old self, self) }

// A job that's read from a file is tested against its claims, and so is each of its trays.
pub Job is Json {
  is_saved = true
  version = 2
  fn upgrade(take old: Run) -> Job { Job { runs: [old] } }
}

fn has_each_sample_on(tray: Tray, earlier: Tray) -> Bool {
  earlier.slots.all(slot => slot is not :sample(_) or tray.sample_in(slot) is not none)
}

// Every earlier tray is still there, with the vials, the samples and the method that it ran with.
spec fn keeps_earlier_trays(before: Job, after: Job) -> Bool {
  after.runs.size >= before.runs.size and every index in 0..before.runs.size - 1 {
    identical(after.runs[index].tray, before.runs[index].tray)
  }
}

pub fn Job.new(take run: Run) -> Job { Job { runs: [run] } }

pub fn Job.last(self) -> Int { @runs.size - 1 }

pub fn Job.current(self) -> read Run { @runs[@last()] }

pub fn Job.earlier(self) -> [Run] { @runs[..@last()] }

pub fn Job.is_on_an_earlier_tray(self, id: Int) -> Bool {
  @earlier().any(run => run.tray.slots.has(:sample(id)))
}

pub fn Job.set_tray(edit self, take tray: Tray) {
  claim if fails { identical(self, old self) }
  claim identical(@earlier(), (old self).earlier())
  claim if succeeds { identical(@current().tray, old tray) }

  // However she edits a tray, a sample's stock grows only if she raises its portions.
  claim every id: Int {
    @stock(id) - (old self).stock(id) == @portions(id) - (old self).portions(id)
  }

  spec drops_a_used_sample = any id: Int {
    (old self).is_on_an_earlier_tray(id) and not (old tray).samples.has(id)
  }

  claim succeeds == not ((old self).current().has_been_run() or drops_a_used_sample)

  if not @earlier().all(run => has_each_sample_on(tray, run.tray)) {
    fail Refusal.on_an_earlier_tray
  }

  @runs[@last()].set_tray(tray)
}

pub fn Job.set_title(edit self, title: Str) {
  claim identical(@earlier(), (old self).earlier())

  @runs[@last()].title = title
}

pub fn Job.name_standard(edit self, letter: Letter, name: Str) {
  claim identical(@earlier(), (old self).earlier())

  @runs[@last()].name_standard(letter, name)
}

pub fn Job.mark_as_run(edit self) {
  claim identical(@earlier(), (old self).earlier())

  @runs[@last()].mark_as_run()
}

pub fn Job.mark_as_not_run(edit self) {
  claim identical(@earlier(), (old self).earlier())

  @runs[@last()].mark_as_not_run()
}

// A reading of none takes back the one that was there.
pub fn Job.record(edit self, index: Int, at: Int, reading: Reading?) {
  claim @runs[index].readings.get(at) == reading
  claim every other: Int {
    other == at or @runs[index].readings.get(other) == (old @runs)[index].readings.get(other)
  }

  // The flags depend on the tray alone, so no reading changes one.
  claim identical(@runs[index].tray, (old @runs)[index].tray)
  claim identical(@runs, (old @runs).with_item_at(index, @runs[index]))

  @runs[index].record(at, reading)
}

pub fn Job.clear_readings(edit self, index: Int) {
  claim @runs[index].readings.is_empty()
  claim identical(@runs, (old @runs).with_item_at(index, @runs[index]))

  @runs[index].clear_readings()
}

// The portions of a sample that the current tray began with.
spec fn Job.portions(self, id: Int) -> Int { @current().tray.samples.get(id)?.portions else 0 }

// Those, and the ones that the earlier trays used.
pub spec fn Job.stock(self, id: Int) -> Int {
  @earlier().sum(run => run.tray.loaded(id)) + @portions(id)
}

pub fn Job.portions_used_earlier(self, id: Int) -> Int {
  claim result + @portions(id) == @stock(id)

  @earlier().sum(run => run.tray.loaded(id))
}

// The harm would be to count on paint that's gone.
pub proof fn the_trays_together_use_no_more_than_the_stock(job: Job, id: Int) {
  claim job.runs.sum(run => run.tray.loaded(id)) <= job.stock(id)
}

// This job is that one, just as it was, with one more tray for the portions that it left.
spec fn Job.goes_on_from(self, before: Job) -> Bool {
  identical(@earlier(), before.runs[..])
    and @current().tray.holds_the_rest_of(before.current().tray)
    and @current().title == before.current().title
    and not @current().has_been_run()
    and every id: Int { @stock(id) == before.stock(id) }
}

pub fn Job.with_next_tray(self) -> Job {
  require @current().has_been_run()
  claim result.goes_on_from(self) and result.current().tray.vials().is_empty()

  Job { runs: @runs + [@current().next_tray()] }
}

// This is none if no layout is found.
pub fn Job.with_rerun(self) -> Job? {
  require @current().has_been_run()
  claim if result is some(next) { next.goes_on_from(self) }
  claim if result is some(next) {
    every id: Int {
      next.current().tray.loaded(id) == Int(is_repeatable(self, id))
    }
  }

  run = @current()
  rerun = try rerun_of(self)
  Job { runs: @runs + [run.with_the_same_standards(run.title, rerun)] }
}
