// A tray loader that puts paint samples, blanks and reference standards in a safe run order.
import widgets/toasts
import widgets/tooltips
import ./views/loading { Loading }
import ./views/masthead { Masthead }

view Page() {
  <div class="page">
    <Masthead/>
    <main><Loading/></main>
    <toasts.ToastList/>
    <tooltips.Tooltips/>
  </div>
}
