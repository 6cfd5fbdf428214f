// A tray loader that puts paint samples, blanks and reference standards in a safe run order.
import widgets/dialog
import widgets/tabs
import widgets/toasts
import widgets/tooltips
import ./views/loading { Loading }
import ./views/masthead { Masthead }
import ./views/method_form { MethodForm }
import ./views/sample_table { SampleTable }

table Stage | label: Str {
  samples   | "Samples"
  tray      | "Tray"
}

var stage = Stage.tray

view Page() {
  <div class="page">
    <Masthead/>
    <tabs.Tabs
      id="stages"
      class="no-print"
      aria-label="Stages"
      items={Stage.all}
      selected={@stage}
      on.select={@stage = value}
    >
      view label(item) { {item.label} }
    </tabs.Tabs>
    <main>
      <tabs.Panel id="stages">
        match @stage {
          :samples => <div class="setup"><SampleTable/><MethodForm/></div>
          :tray => <Loading/>
        }
      </tabs.Panel>
    </main>
    <dialog.ConfirmDialog/>
    <toasts.ToastList/>
    <tooltips.Tooltips/>
  </div>
}
