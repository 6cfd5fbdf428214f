// The job that's open, and the position and the tray that are selected in it. Every change goes
// through here, so that it's saved and can be undone.
import storage
import extra/undo
import widgets/dialog
import widgets/toasts
import ./example { example_run }
import ./rules/fixes { Insertion }
import ./rules/flags { flags_of }
import ./rules/job { Job }
import ./rules/results { Reading }
import ./rules/tray { Refusal, Tray }
import ./rules/vials { Slot }
import ./words

var history = undo.History<Job>.new(max_steps: 200)
var chosen: Int? = none
var chosen_tray: Int? = none
var outside_changes = 0

// This dates from when a job was one run. Every browser has its saved job under it, so under any
// other key the page would find nothing, and show the example.
const storage_key = "run"

live store = storage.slot(
  storage_key,
  Job(example_run()),
  area: :unsent,
  on.outside_change: note_outside_change(),
)

// Undo would erase another tab's work, so the history is forgotten when one makes a change.
fn note_outside_change() {
  @history.clear()
  @outside_changes += 1
}

pub live job = @store.value
pub live run = @job.current()
pub live tray_number = @job.last() + 1
pub live tray_count = @job.runs.size
pub live is_unreadable = @store.is_unreadable
pub live tray = @run.tray
pub live flags = flags_of(@tray)
pub live can_undo = @history.can_undo()
pub live can_redo = @history.can_redo()

// The next vial runs just before whatever is here. Until she picks a position, it's just after the
// last vial, which may be past the end of the tray.
live next_place = min(@chosen else @tray.end(), @tray.slots.size)
pub live is_next_place_taken = @tray.slots.get(@next_place) is some(slot) and slot != :empty

// The position that's shown as selected.
pub live cursor = min(@next_place, @tray.slots.size - 1)

pub fn select(at: Int) { @chosen = at.floor_mod(@tray.slots.size) }

// The tray whose results she's looking at. It's the current one, unless she picks an earlier.
pub live reviewed_index = min(@chosen_tray else @job.last(), @job.last())
pub live reviewed = @job.runs[@reviewed_index]
pub live is_reviewing_earlier = @reviewed_index < @job.last()

pub fn review(index: Int) {
  @chosen_tray = if index < @job.last() { index } else { none }
}

pub fn review_current() { @chosen_tray = none }

// The saved text that couldn't be read. If another tab has saved since, the slot has set it aside.
pub fn unreadable_text() -> Text? {
  @store.read_again()
  Storage.get(:unsent, if @is_unreadable { storage_key } else { "{storage_key}.unread" })
}

// A tab that was frozen hasn't heard what the others saved. This shows her the newer job, if there
// is one, and refuses what she meant for the older.
fn catch_up() fails Refusal {
  shown = copy @job
  @store.read_again()
  if @job != shown { fail Refusal.changed_elsewhere }
}

// The job as a dialog found it. The count tells of a change that was then changed back.
pub type Snapshot { job: Job, outside_changes: Int }

pub fn snapshot() -> Snapshot { Snapshot { job: @job, outside_changes: @outside_changes } }

// Every dialog takes a snapshot as it opens, and calls this before it changes anything.
pub fn check_unchanged(since: Snapshot) fails Refusal {
  catch_up()
  if snapshot() != since { fail Refusal.changed_elsewhere }
}

// Makes one step of the history. If the closure fails, nothing changes.
fn take_step(make: fn(edit Job) fails Refusal) fails Refusal {
  catch_up()
  var next = copy @job
  make(edit next)
  if next == @job { return }
  @history.record(@job)
  @store.set(next)
}

pub fn tell(refusal: Refusal) { toasts.show(words.refusal_reason(refusal)) }

// If the work is refused, this tells her why and returns false. So do the two that follow.
fn attempt(work: fn() fails Refusal) -> ignorable Bool {
  work() catch refusal {
    tell(refusal)
    return false
  }

  true
}

pub fn change(make: fn(edit Job) fails Refusal) -> ignorable Bool { attempt(() => take_step(make)) }

pub fn change_tray(make: fn(edit Tray) fails Refusal) -> ignorable Bool {
  attempt(() => change_tray_or_fail(make))
}

// This is for a form that shows the refusal itself.
pub fn change_tray_or_fail(make: fn(edit Tray) fails Refusal) fails Refusal {
  var next = copy @tray
  make(edit next)
  take_step(it => it.set_tray(next))
}

// Asks about the job as it stands, so a yes doesn't count if another tab has changed it meanwhile.
pub fn confirm(title: Str, detail: Str, accept: Str, is_destructive: Bool = false) -> Bool {
  seen = snapshot()
  is_accepted = await dialog.confirm(title, detail, accept, is_destructive: is_destructive)
  is_accepted and attempt(() => check_unchanged(seen))
}

pub fn load(vial: Slot, at: Int) {
  var landing = at
  if change_tray(it => landing = it.insert(at, vial)) { @chosen = landing + 1 }
}

pub fn load_next(vial: Slot) { load(vial, @next_place) }

pub fn move(from: Int, to: Int) {
  if @tray.slots[from] == :empty or not (0 <= to < @tray.slots.size) { return }
  if change_tray(it => it.move(from, to)) { @chosen = to }
}

pub fn take_out(at: Int) { change_tray(it => it.take_out(at)) }

pub fn insert(insertion: Insertion) { change_tray(it => insertion.apply(edit it)) }

pub fn adopt(plan: Tray, seen: Snapshot) {
  if attempt(() => check_unchanged(seen)) and change(it => it.set_tray(plan)) { @chosen = none }
}

pub fn unload() {
  if change_tray(it => it.unload()) { @chosen = none }
}

pub fn record(at: Int, reading: Reading?) { change(it => it.record(@reviewed_index, at, reading)) }

pub fn pass_the_rest() {
  change(it => for at in @reviewed.unread() { it.record(@reviewed_index, at, :passed) })
}

pub fn clear_readings() { change(it => it.clear_readings(@reviewed_index)) }

pub fn mark_as_run() { change(it => it.mark_as_run()) }

pub fn mark_as_not_run() { change(it => it.mark_as_not_run()) }

// The other may be an unrelated job, or this one with a further tray.
pub fn replace_job(other: Job) {
  if change(it => it = other) { (@chosen, @chosen_tray) = (none, none) }
}

pub fn step_back() {
  if not attempt(() => catch_up()) { return }
  var shown = copy @job
  if @history.undo(edit shown) { @store.set(shown) }
}

pub fn step_forward() {
  if not attempt(() => catch_up()) { return }
  var shown = copy @job
  if @history.redo(edit shown) { @store.set(shown) }
}
