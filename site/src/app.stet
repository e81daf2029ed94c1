import widgets/toasts
import widgets/tooltips
import ./diagram/diagram { Diagram }
import ./toolbar { Toolbar }

view Page() {
  <div class="app">
    <main class="desk"><Toolbar/><Diagram/></main>
    <toasts.ToastList/>
    <tooltips.Tooltips/>
  </div>
}
