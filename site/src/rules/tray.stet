// A tray with its samples, and every way in which it can be changed.
import json { Json }
import ./definitions { vials_in }
import ./vials { Method, Sample, Slot, TraySize, max_positions, min_positions }

pub type Refusal =
  | tray_full
  | no_portion_left
  | portions_in_use
  | positions_in_use
  | locked
  | on_an_earlier_tray
  | changed_elsewhere

// The instrument runs the slots in order, and passes over the empty ones. Positions count from 0
// here, and from 1 on the page.
pub type Tray {
  pub readonly slots: List<Slot>,
  pub readonly samples: Map<Int, Sample> = Map(),
  pub method: Method = Method {},
}
  claim min_positions <= @slots.size <= max_positions
  // No tray ever holds more portions of a sample than exist.
  // allow(slow-guard): The inner loop is over 72 slots at most.
  claim every id, sample in @samples {
    @slots.count(slot => slot == :sample(id)) <= sample.portions
  }
  claim every slot in @slots {
    if slot is :sample(id) { @samples.has(id) }
  }

// A tray that's read from a file is tested against those claims.
pub Tray is Json

pub fn Tray.new(size: TraySize) -> Tray { Tray { slots: List.filled(size, Slot.empty) } }

pub fn Tray.positions(self) -> List<Int> {
  claim every at: Int { result.has(at) == (0 <= at < @slots.size) }

  List.filled_by(@slots.size, at => at)
}

// What the instrument measures, in order.
pub fn Tray.vials(self) -> List<Slot> {
  claim result == vials_in(@slots)
  claim every id: Int { result.count(slot => slot == :sample(id)) == @loaded(id) }

  @slots.filter(slot => slot != :empty)
}

pub fn Tray.sample_vials(self) -> List<Slot> {
  claim result == @vials().filter(slot => slot is :sample(_))
  claim every id: Int { result.count(slot => slot == :sample(id)) == @loaded(id) }

  @slots.filter(slot => slot is :sample(_))
}

// The position just after the last vial.
pub fn Tray.end(self) -> Int {
  // The loading map stops here, so a vial beyond it would never be loaded.
  claim 0 <= result <= @slots.size and every at in result..@slots.size { @slots[at] == :empty }
  claim result == 0 or @slots[result - 1] != :empty

  last = @slots.find_last_where(slot => slot != :empty) else return 0
  last + 1
}

pub fn Tray.loaded(self, id: Int) -> Int {
  claim result == @slots.count_of(:sample(id))

  @slots.count(slot => slot == :sample(id))
}

pub fn Tray.portions_left(self, id: Int) -> Int {
  claim result >= 0 and @loaded(id) + result == (@samples.get(id)?.portions else 0)

  sample = @samples.get(id) else return 0
  sample.portions - @loaded(id)
}

pub fn Tray.sample_in(self, slot: Slot) -> read Sample? {
  :sample(id) = slot else return none
  @samples.get(id)
}

pub fn Tray.sample_at(self, at: Int) -> read Sample? {
  claim if @slots.get(at) is some(:sample(id)) {
    result is not none and result == @samples.get(id)
  } else {
    result is none
  }

  @sample_in(try @slots.get(at))
}

pub fn Tray.has_control_at(self, at: Int) -> Bool {
  claim result == (0 <= at < @slots.size and @slots[at] is not :empty | :sample(_))

  @slots.get(at) is some(:blank | :standard(_))
}

// Loads a vial so that it runs just before whatever is at this position, and returns where it is.
// Later vials shift along as far as the next gap. If there's none, earlier ones shift back.
pub fn Tray.insert(edit self, at: Int, vial: Slot) -> ignorable Int {
  require 0 <= at <= @slots.size and vial != :empty
  claim if fails { identical(self, old self) }
  claim identical(@samples, old @samples)
  claim @method == old @method and @slots.size == old @slots.size
  claim if succeeds { 0 <= result < @slots.size and @slots[result] == vial }
  claim if succeeds {
    every id: Int { @loaded(id) == old @loaded(id) + Int(vial == :sample(id)) }
  }

  // The other vials all stay, in the order that they had.
  claim if succeeds { vials_in(@slots[..result]) == vials_in((old @slots)[..at]) }
  claim if succeeds {
    vials_in(@slots[result + 1..]) == vials_in((old @slots)[at..])
  }

  spec lacks_portion = vial is :sample(id) and old @portions_left(id) == 0
  claim succeeds == ((old @slots).has(:empty) and not lacks_portion)

  if vial is :sample(id) and @portions_left(id) <= 0 { fail Refusal.no_portion_left }
  (gap, landing) = if @slots[at..].find(:empty) is some(distance) {
    (at + distance, at)
  } else {
    (@slots[..at].find_last_where(slot => slot == :empty) else fail Refusal.tray_full, at - 1)
  }

  @slots[gap] = vial
  slide(edit @slots, gap, landing)
  spec before = old @slots
  prove if gap >= at {
    @slots[..landing] == before[..at]
      and @slots[landing + 1..] == before[at..gap] + before[gap + 1..]
      and before[at..] == before[at..gap] + [:empty] + before[gap + 1..]
  }

  prove if gap < at {
    @slots[landing + 1..] == before[at..]
      and @slots[..landing] == before[..gap] + before[gap + 1..at]
      and before[..at] == before[..gap] + [:empty] + before[gap + 1..at]
  }

  landing
}

// Moves a vial. If its new position is taken, the vials between the two shift to make room.
pub fn Tray.move(edit self, from: Int, to: Int) {
  require 0 <= from < @slots.size and 0 <= to < @slots.size
  claim identical(self, Tray { ..old self, slots: @slots })
  claim is_permutation(@slots, old @slots) and @slots[to] == old @slots[from]
  claim if old @slots[to] == :empty {
    every at in 0..@slots.size { at == from or at == to or @slots[at] == old @slots[at] }
  } else {
    @slots[..to] + @slots[to + 1..] == (old @slots)[..from] + (old @slots)[from + 1..]
  }

  if @slots[to] == :empty { @slots.swap(from, to) } else { slide(edit @slots, from, to) }
}

pub fn slide(edit slots: List<Slot>, from: Int, to: Int) {
  require 0 <= from < slots.size and 0 <= to < slots.size
  claim is_permutation(slots, old slots) and slots[to] == old slots[from]

  moved = slots.remove(from)
  slots.insert(to, moved)
}

pub fn Tray.take_out(edit self, at: Int) {
  claim identical(self, Tray { ..old self, slots: @slots })
  claim @slots == (old @slots).with_item_at(at, :empty)

  @slots[at] = :empty
}

pub fn Tray.unload(edit self) {
  claim identical(self, Tray { ..old self, slots: @slots })
  claim @slots.size == old @slots.size and @vials().is_empty()

  @slots = List.filled(@slots.size, Slot.empty)
}

// What's left once the instrument has used up every vial.
pub fn Tray.after_run(self) -> Tray {
  claim every id, sample in @samples {
    result.samples.get(id) is some(rest) and rest.portions == sample.portions - @loaded(id)
  }

  claim result.holds_the_rest_of(self)
  claim every slot in result.slots { slot == :empty }

  var samples = copy @samples
  for id, sample in @samples {
    samples[id] = Sample { ..sample, portions: sample.portions - @loaded(id) }
  }

  Tray { slots: List.filled(@slots.size, Slot.empty), samples, method: @method }
}

// The same samples, method and size as the earlier tray, with the portions that it didn't use.
pub spec fn Tray.holds_the_rest_of(self, earlier: Tray) -> Bool {
  has_each = every id, sample in earlier.samples {
    @samples.get(id) is some(rest)
      and rest.portions == sample.portions - earlier.loaded(id)
      and rest == Sample { ..sample, portions: rest.portions }
  }

  has_no_other = every id, _ in @samples { earlier.samples.has(id) }
  has_each and has_no_other and @method == earlier.method and @slots.size == earlier.slots.size
}

// Puts these vials in the first positions, in place of all that was loaded.
pub fn Tray.refill(edit self, vials: [Slot]) {
  claim identical(@samples, old @samples)
  claim if succeeds {
    every id: Int { @loaded(id) == vials.count(slot => slot == :sample(id)) }
  }

  claim @method == old @method and @slots.size == old @slots.size
  claim if succeeds {
    vials.size <= @slots.size
      and @slots[..vials.size] == vials
      and every at in vials.size..@slots.size { @slots[at] == :empty }
  }

  spec is_in_stock = every id: Int {
    vials.count(slot => slot == :sample(id)) <= ((old @samples).get(id)?.portions else 0)
  }

  claim succeeds == (vials.size <= @slots.size and is_in_stock)
  claim if succeeds and not vials.has(:empty) { @vials() == vials }

  if vials.size > @slots.size { fail Refusal.tray_full }
  slots = vials + List.filled(@slots.size - vials.size, Slot.empty)
  are_known = slots.all(slot => slot is not :sample(_) or @sample_in(slot) is not none)
  are_in_stock = @samples.all((id, it) => slots.count(slot => slot == :sample(id)) <= it.portions)
  if not (are_known and are_in_stock) { fail Refusal.no_portion_left }
  @slots = slots
}

pub fn Tray.resize(edit self, size: TraySize) {
  claim identical(@samples, old @samples) and @vials() == old @vials()
  claim if succeeds { @slots.size == size }
  claim succeeds == (size >= old @end()) and @method == old @method

  if size >= @slots.size {
    @slots += List.filled(size - @slots.size, Slot.empty)
  } else if @slots[size..].all(slot => slot == :empty) {
    @slots.truncate(size)
  } else {
    fail Refusal.positions_in_use
  }
}

pub fn Tray.next_sample_id(self) -> Int {
  // Or else adding a sample would replace another.
  claim not @samples.has(result)

  // A file may hold the largest id that there is, and then the first free one will do.
  var id = (@samples.keys().max() else 0).checked_add(1) else 1
  while @samples.has(id) { id += 1 }
  id
}

// Adds a sample, or replaces the one that has this id.
pub fn Tray.set_sample(edit self, id: Int, sample: Sample) {
  claim @slots == old @slots and if succeeds { @samples.get(id) == sample }
  claim succeeds == (sample.portions >= @loaded(id)) and @method == old @method
  claim every other: Int {
    other == id or @samples.get(other) == (old @samples).get(other)
  }

  if sample.portions < @loaded(id) { fail Refusal.portions_in_use }
  @samples[id] = sample
}

pub fn Tray.remove_sample(edit self, id: Int) {
  claim not @samples.has(id) and @method == old @method
  claim every other: Int {
    if other != id {
      @samples.get(other) == (old @samples).get(other) and @loaded(other) == old @loaded(other)
    }
  }

  while @slots.find(:sample(id)) is some(at) { @take_out(at) }
  @samples.retain((other, _) => other != id)
}
