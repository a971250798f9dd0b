// The keys for Undo and Redo, which the browser would also use for its own.
import test_tabs { BrowserTab, wait }
import ../tabs { clock, draw, figures, open }

with test_tabs

fn shows(tab: BrowserTab, message: Str, passes: Str) -> Bool {
  tab.value("Message") == message and figures(tab)[0] == passes
}

test "during a flight, the keys undo and redo a stroke, and leave the words" {
  tab = open("/")
  tab.type("Message", "we missed you")
  draw(tab, [(100.0, 560.0), (300.0, 560.0)])
  for (key, passes) in [("ctrl+z", "26"), ("ctrl+shift+z", "27")] {
    tab.click("Fly it")
    tab.press(key)
    expect shows(tab, "we missed you", passes) and tab.is_visible("Undo")
  }

  tab.reload()
  expect shows(tab, "we missed you", "27")
}

test "with nothing to undo or redo, the flight goes on" {
  tab = open("/")
  tab.type("Message", "we missed you")
  tab.click("Fly it")
  for key in ["ctrl+z", "ctrl+shift+z"] { tab.press(key) }
  wait(2500ms)
  expect shows(tab, "we missed you", "26") and tab.is_visible("Pause") and clock(tab) == "0:02"
}
