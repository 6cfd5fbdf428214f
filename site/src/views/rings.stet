// Where a round tray's positions are drawn. Lengths are in percent of the tray's width.
import math { pi }

// A larger tray goes on in a second ring, inside the first.
const most_in_one_ring = 36

pub data Point { x: F64, y: F64 }

// `turn` is the part of a full turn, clockwise from the top.
pub data Seat { turn: F64, radius: F64, is_inner: Bool = false }

pub fn seat_of(at: Int, size: Int) -> Seat {
  outer = if size <= most_in_one_ring { size } else { (size * 5).ceil_div(9) }
  if at < outer {
    Seat { turn: F64(at) / F64(outer), radius: 44.6 - well_width(size) / 2.0 }
  } else {
    Seat { turn: F64(at - outer) / F64(size - outer), radius: 34.3, is_inner: true }
  }
}

pub fn well_width(size: Int) -> F64 {
  if size <= most_in_one_ring { min(215.0 / F64(size), 11.0) } else { 5.7 }
}

pub fn Seat.point(self, outward: F64 = 0.0) -> Point {
  angle = @turn * 2.0 * pi
  Point { x: 50.0 + (@radius + outward) * angle.sin(), y: 50.0 - (@radius + outward) * angle.cos() }
}

// The inner ring is numbered on its inside, since a number between the rings could belong to
// either.
pub fn number_point(at: Int, size: Int) -> Point {
  seat = seat_of(at, size)
  offset = well_width(size) / 2.0 + 2.3
  seat.point(outward: if seat.is_inner { -offset } else { offset })
}

// This is none if the point is well clear of every position.
pub fn position_near(point: Point, size: Int) -> Int? {
  var nearest: Int? = none, least = well_width(size)
  for at in 0..size {
    center = seat_of(at, size).point()
    distance = (center.x - point.x).hypot(center.y - point.y)
    if distance < least { (nearest, least) = (at, distance) }
  }

  nearest
}
