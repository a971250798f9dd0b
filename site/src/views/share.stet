// The dialog that gives a greeting's link.
import browser
import icons { Icon }
import router
import widgets/dialog
import ../device { Device }
import ../draft
import ../greeting { longest_name }
import ../link

pub view Share(on.close) {
  var origin = window.origin

  // The link that was last copied, and whether the browser allowed that.
  var copied: (Text, Bool)? = none

  live code = link.encode(draft.value)
  live address = "{@origin}{router.url.cut('#').0}#{@code}"

  action copy_link() {
    skip if running

    wanted = @address
    @copied = (wanted, await Device.copy_text(wanted) is :done)
  }

  <dialog.Dialog class="share" aria-label="Send your greeting" on.close={on.close()}>
    <h2>"Send your greeting"</h2>
    <p class="muted">
      "The whole flight is in the link. Your friend won't see the words until the plane writes them."
    </p>
    <label>
      "Who's it from?"
      <input
        placeholder="Your name, if you like"
        maxlength={longest_name}
        value={draft.value.sender}
        on.input={draft.set_sender(value)}
      />
    </label>
    <label>"Link" <input readonly value={@address}/></label>
    <p role="status">
      if @copied is some((copied_address, was_allowed)) and copied_address == @address {
        if was_allowed {
          "Copied. Paste it into a message."
        } else {
          "This browser wouldn't copy it. Select the link, and copy it yourself."
        }
      }
    </p>
    <footer>
      <a href="#{@code}">"See what they'll see"</a>
      <button type="button" on.click={on.close()}>"Close"</button>
      <button type="button" class="primary" on.click={copy_link()}>
        <Icon name={icons.link}/>"Copy link"
      </button>
    </footer>
  </dialog.Dialog>
}
