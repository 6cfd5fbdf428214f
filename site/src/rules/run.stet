// Everything that the page knows about one run of the instrument.
import ./tray { Tray }
import ./vials { Letter }

pub type Run {
  pub title: Text,
  pub standard_names: Map<Letter, Text> = Map(),
  pub readonly tray: Tray,
}

pub fn Run.new(title: Str, take tray: Tray) -> Run { Run { title, tray } }
