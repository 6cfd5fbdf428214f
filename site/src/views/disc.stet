import ../rules/flags
import ../rules/tray { Tray }
import ./rings { number_point, seat_of, well_width }

// The round tray. `well` draws what's at each position, and the children go on the hub.
pub view Disc(tray: Tray, children: view(), well: view(Int), shows_residue: Bool = true) {
  size = tray.slots.size

  <div class="disc">
    <svg viewBox="0 0 100 100" aria-hidden="true">
      <circle class="plate" cx="50" cy="50" r="49.7"/>
      <circle class="groove" cx="50" cy="50" r="26.5"/>
      for at in 0..size {
        label = number_point(at, size)
        if shows_residue { <Residue tray={tray} at={at}/> }
        <text x={label.x} y={label.y}>"{at + 1}"</text>
      }
    </svg>
    <div class="hub">children()</div>
    for at in 0..size {
      seat = seat_of(at, size)
      center = seat.point()
      <div
        class="seat"
        style.left="{center.x}%"
        style.top="{center.y}%"
        style.--turn="{if seat.is_inner { seat.turn + 0.5 } else { seat.turn }}turn"
        style.--vial="{well_width(size)}cqw"
      >
        well(at)
      </div>
    }
  </div>
}

// A smear of a strong sample's color that leads up to this position, if no blank has washed it out.
view Residue(tray: Tray, at: Int) {
  if flags.blanks_owed(tray, at) == 0 or flags.vials_from(tray, at, tray.slots.size) == 0 { return }

  source = tray.sample_at(flags.last_strong_before(tray, at) else return) else return
  size = tray.slots.size
  seat = seat_of(at, size)
  (from, to) = (seat_of(at - 1, size).point(), seat.point())

  <path
    class="residue"
    data-reaches="{at + 1}"
    d="M {from.x} {from.y} A {seat.radius} {seat.radius} 0 0 1 {to.x} {to.y}"
    stroke="{source.color}"
    stroke-width={well_width(size) * 1.22}
  />
}
