import ../rules/vials { max_positions, min_positions }

test "no two wells overlap, on a tray of any size" {
  for size in min_positions..=max_positions {
    centers = List.filled_by(size, at => seat_of(at, size).point())
    for at, a in centers {
      expect centers[..at].all(b => (a.x - b.x).hypot(a.y - b.y) > well_width(size))
    }
  }
}

test "positions go clockwise from the top" {
  (first, seventh) = (seat_of(0, 24).point(), seat_of(6, 24).point())
  expect (first.x.round(), first.y.round()) == (50.0, 10.0)
  expect (seventh.x.round(), seventh.y.round()) == (90.0, 50.0)
}
