// A tray loader that puts paint samples, blanks and reference standards in a safe run order.
import ./bench
import ./views/disc { Disc }
import ./views/flag_list { FlagList }
import ./views/vial { Vial }

view Page() {
  <main class="flow">
    <h1>"Pigment Sample Tray"</h1>
    <div class="columns">
      <Disc tray={bench.tray}>
        view well(at) { <Vial tray={bench.tray} slot={bench.tray.slots[at]}/> }
        <strong>{bench.run.title}</strong>
      </Disc>
      <FlagList/>
    </div>
  </main>
}
