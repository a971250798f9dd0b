import widgets/tooltips
import ./views/workshop { Workshop }

view Page() {
  <div class="dark page">
    <Workshop/>
    <tooltips.Tooltips/>
  </div>
}
