import colors { Color }
import icons { Icon }
import ../rules/tray { Tray }
import ../rules/vials { Slot }

// A vial, seen from above. It's as wide as the CSS variable --vial.
pub view Vial(tray: Tray, slot: Slot) {
  match slot {
    :empty => <span class="vial hole" aria-hidden="true"></span>
    :blank => <span class="vial blank" aria-hidden="true"><Icon name={icons.droplet}/></span>
    :standard(letter) => <span class="vial standard" aria-hidden="true">{letter.label}</span>
    :sample(id) => if tray.samples.get(id) is some(sample) {
      <span
        class="vial sample {sample.signal.name}"
        class.pale={is_pale(sample.color)}
        style.background-color="{sample.color}"
        aria-hidden="true"
      >
        "S{id}"
      </span>
    }
  }
}

fn is_pale(color: Color) -> Bool { color.to_oklab().0 > 0.6 }
