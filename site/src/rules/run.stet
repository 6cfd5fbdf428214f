// Everything that the page knows about one run of the instrument.
import ./tray { Tray }
import ./vials { Letter }

pub type Run {
  pub title: Text,
  pub standard_names: Map<Letter, Text> = Map(),
  pub readonly tray: Tray,
}

pub fn Run.new(title: Str, take tray: Tray) -> Run { Run { title, tray } }

pub fn Run.set_tray(edit self, take tray: Tray) { @tray = tray }

pub fn Run.name_standard(edit self, letter: Letter, name: Str) {
  if name.is_empty() {
    _ = @standard_names.swap_remove(letter)
  } else {
    @standard_names[letter] = name
  }
}

// The standards that are worth offering: the first, and any that's named, needed or loaded.
pub fn Run.letters_in_use(self) -> List<Letter> {
  Letter.all.filter(letter => {
    is_needed = @tray.samples.any((_, sample) => sample.standard == letter)
    letter == :a or is_needed or @standard_names.has(letter) or @tray.slots.has(:standard(letter))
  })
}
