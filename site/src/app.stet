import site
import unicode
import widgets/toasts
import widgets/tooltips
import ./device { BrowserDevice, Device }
import ./showing
import ./studio
import ./undo/keys
import ./views/homecoming { Homecoming, LostLink }
import ./views/workshop { Workshop }

// The page has no other addresses, so it can be served from any folder.
const config = site.Config { base: "./" }

with Device = BrowserDevice {}

// A greeting and a draft stay in the browser.
claim never uses network

view Page() {
  <div class="dark page" on.keydown={keys.press_on_page(event)}>
    if not studio.is_at_link {
      <Workshop/>
    } else if showing.received is some(greeting) and showing.flight is some(flight) {
      <Homecoming key={studio.link_code} flight={flight} sender={unicode.trim(greeting.sender)}/>
    } else {
      <LostLink/>
    }
    <toasts.ToastList/>
    <tooltips.Tooltips/>
  </div>
}
