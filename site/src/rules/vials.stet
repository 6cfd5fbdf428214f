// The things that go in a tray, and the method by which the lab runs it.
import colors { Color }

pub const min_positions = 8
pub const max_positions = 72

pub type TraySize = Int where min_positions <= it <= max_positions, "A tray has 8 to 72 positions."
pub type Portions = Int where 0 <= it <= 99, "A sample has 0 to 99 portions."
pub type Minutes = Int where 0 <= it <= 99_999, "Give 0 to 99,999 minutes."
pub type VialMinutes = Int where 1 <= it <= 600, "A vial takes 1 to 600 minutes."
pub type Reach = Int where 1 <= it <= max_positions, "Give a count from 1 to 72."
pub type BlankCount = Int where 1 <= it <= 3, "Give 1 to 3 blanks."

// A reference standard is known by its letter.
pub table Letter | label: Str {
  a              | "A"
  b              | "B"
  c              | "C"
  d              | "D"
  e              | "E"
  f              | "F"
}

// A strong sample leaves a residue in the instrument, which could be mistaken for a faint one.
pub table Signal | label: Str {
  faint          | "Faint"
  ordinary       | "Ordinary"
  strong         | "Strong"
}

pub data Sample {
  name: Text,
  color: Color = colors.rgb(176, 122, 60),
  signal: Signal = :ordinary,
  standard: Letter = :a,
  // Each vial of the sample uses up one portion.
  portions: Portions = 1,
  // This counts from the start of the run. A sample that doesn't degrade has none.
  keeps_for: Minutes? = none,
}

// What one position of the tray holds. Anything but `empty` is a vial.
pub type Slot = empty | blank | standard(Letter) | sample(Int)

// A vial that checks the instrument, and uses up no paint.
pub type Control = Slot where it is :blank | :standard(_)

pub data Method {
  minutes_per_vial: VialMinutes = 20,
  // How many vials away a sample's standard may be. The very next vial is 1 away.
  reach: Reach = 4,
  // How many blanks have to run between a strong sample and a faint one.
  blanks_needed: BlankCount = 1,
}
