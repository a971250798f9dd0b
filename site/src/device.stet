// What the page asks of the browser that the browser may refuse. It's a port so that tests can
// have it refuse.
import browser

pub port Device {
  copy_text(text: Str) within forever -> done | refused
  save_sky(name: Str) within forever -> done | refused
}

pub data BrowserDevice {}

pub BrowserDevice is Device {
  fn copy_text(self, text: Str) -> Device.copy_text {
    if await Clipboard.write(text) { :done } else { :refused }
  }

  fn save_sky(self, name: Str) -> Device.save_sky {
    picture = await document.element("canvas#sky").blob("image/png") else return :refused
    Files.download(File([picture], name, type: "image/png"))
    :done
  }
}
