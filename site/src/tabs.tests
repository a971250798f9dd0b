// What the page tests share.
import test_tabs { BrowserTab, css, open_blank_tab, wait }

// Painting is slow without a graphics card, so the window is small and has few frames.
pub fn open(address: Str, browser: Str = "tab") -> BrowserTab {
  tab = open_blank_tab(browser: browser)
  tab.resize(1000, 700)
  tab.set_frame_rate(4)
  tab.visit(address)
  wait(10ms)
  tab
}

pub fn caption(tab: BrowserTab) -> Text { tab.texts(css(".caption")).join("") }
pub fn clock(tab: BrowserTab) -> Text { tab.texts(css(".clock")).join("").cut(' ').0 }
