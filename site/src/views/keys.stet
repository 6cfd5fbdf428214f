// The keyboard's shortcuts.
import icons { Icon }
import widgets/menus { Popover }
import widgets/shortcuts { Command }
import ../bench
import ../rules/vials { Slot }
import ../words

type Deed = undo | redo | select(step: Int) | move(step: Int) | take_out | load(Slot)

var listener = shortcuts.Listener()

live anywhere: List<Command<Deed>> = [
  Command { id: Deed.undo, label: "Undo", keys: "mod+z" },
  Command { id: Deed.redo, label: "Redo", keys: "mod+shift+z" },
]

live on_the_tray = tray_commands()

fn tray_commands() -> List<Command<Deed>> {
  var commands: List<Command<Deed>> = [
    Command { id: Deed.select(-1), label: "Previous position", keys: "left" },
    Command { id: Deed.select(1), label: "Next position", keys: "right" },
    Command { id: Deed.move(-1), label: "Move earlier", keys: "shift+left" },
    Command { id: Deed.move(1), label: "Move later", keys: "shift+right" },
    Command { id: Deed.take_out, label: "Take the vial out", keys: "backspace" },
    Command { id: Deed.load(:blank), label: "Load a blank", keys: "o" },
  ]

  for letter in bench.run.letters_in_use() {
    label = "Load {words.standard_name(bench.run, letter)}"
    commands.push(Command { id: Deed.load(:standard(letter)), label, keys: letter.name })
  }

  commands
}

pub fn press_anywhere(event: KeyEvent) {
  if @listener.press(event, @anywhere) is some(deed) { perform(deed) }
}

pub fn press_on_tray(event: KeyEvent) {
  deed = @listener.press(event, @on_the_tray) else return
  perform(deed)
  Window.focus("well-{bench.cursor}")
}

fn perform(deed: Deed) {
  at = bench.cursor
  match deed {
    :undo => bench.step_back()
    :redo => bench.step_forward()
    :select(step) => bench.select(at + step)
    :move(step) => bench.move(at, at + step)
    :take_out => bench.take_out(at)
    :load(vial) => bench.load_next(vial)
  }
}

pub view KeyHelp() {
  <Popover class="ghost small wide-only" popup_label="Keyboard shortcuts">
    view label() { <Icon name={icons.keyboard}/>"Keys" }
    <p class="hint">"Select a position on the tray first."</p>
    <shortcuts.Sheet commands={@on_the_tray + @anywhere}/>
  </Popover>
}
