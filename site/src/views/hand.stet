// Dragging a vial to a position, from the shelf or from another position.
import page
import extra/sortable/dragging
import ../bench
import ../rules/vials { Slot }
import ./rings { Point, position_near }
import ./vial { Vial }

// `from` is none for a vial that comes from the shelf.
pub data Grip { vial: Slot, from: Int? = none }

pub var held: Grip? = none
pub var target: Int? = none
var has_dragged = false

live drag = dragging.drag<Grip>(
  on.lift: lift(value),
  on.follow: @target = position_under_pointer(),
  on.drop: put_down(),
  on.cancel: let_go(),
)

pub fn grab(grip: Grip, event: PointerEvent) {
  @has_dragged = false
  if grip.vial != :empty { @drag.begin(grip, event.handle) }
}

// The browser also sends a click when a drag ends where it began. A key's click has no count.
pub fn is_end_of_drag(click: PointerEvent) -> Bool { @has_dragged and click.click_count > 0 }

fn lift(grip: Grip) {
  @held = grip
  @target = position_under_pointer()
  @has_dragged = true
}

fn position_under_pointer() -> Int? {
  disc = try page.rect(".carousel .disc")
  point = Point {
    x: (@drag.pointer.x - disc.x) / disc.width * 100.0,
    y: (@drag.pointer.y - disc.y) / disc.height * 100.0,
  }

  position_near(point, bench.tray.slots.size)
}

fn put_down() {
  if @held is some(grip) and position_under_pointer() is some(to) {
    match grip.from {
      none => bench.load(grip.vial, to)
      // A key or another tab may have changed the tray during the drag.
      some(from) => if bench.tray.slots.get(from) == grip.vial { bench.move(from, to) }
    }
  }

  let_go()
}

pub fn cancel() {
  @drag.stop()
  let_go()
}

fn let_go() { (@held, @target) = (none, none) }

// The vial that follows the pointer.
pub view HeldVial() {
  grip = @held else return

  <div class="held" style.left="{@drag.pointer.x}px" style.top="{@drag.pointer.y}px">
    <Vial tray={bench.tray} slot={grip.vial}/>
  </div>
}
