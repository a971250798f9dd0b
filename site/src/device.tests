import test_tabs
import ./tabs { open }

type RefusingDevice {}

RefusingDevice is Device {
  fn copy_text(self, _text: Str) -> Device.copy_text { :refused }
  fn save_sky(self, _name: Str) -> Device.save_sky { :refused }
}

test "the page says so if the link can't be copied" with test_tabs, Device = RefusingDevice {} {
  tab = open("/")
  tab.click("Send it")
  tab.click("Copy link")
  expect tab.is_visible("This browser wouldn't copy it. Select the link, and copy it yourself.")
}

test "the page says so if the picture can't be made" with test_tabs, Device = RefusingDevice {} {
  tab = open("/")
  tab.click("Save a picture")
  expect tab.is_visible("This browser couldn't make the picture.")
}
