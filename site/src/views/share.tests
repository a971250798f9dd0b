// The dialog that gives a greeting's link.
import test_tabs { role }
import ../tabs { clock, color_on_board, draw, figures, is_marked, open, skip, sky_says }

with test_tabs

test "a friend who opens the copied link sees the same flight" {
  author = open("/")
  author.type("Message", "T")
  draw(author, [(200.0, 200.0), (200.0, 400.0)])
  author.click("Night")
  author.click("Send it")
  author.type("Who's it from?", "Ana")
  author.click("Copy link")
  expect author.is_visible("Copied. Paste it into a message.")
  copied = author.copied() else ""
  expect copied == author.value("Link") and copied.starts_with("http")

  friend = open("/#{copied.cut('#').1 else ""}", browser: "phone")
  expect friend.is_visible("Ana sent you a little plane")
  friend.click("Look up")
  skip(friend)
  expect clock(friend) == figures(author)[1] and friend.is_visible("from Ana")
  expect is_marked(friend, 600.0, 300.0) and is_marked(friend, 200.0, 300.0)
  expect color_on_board(friend, 400.0, 100.0).b < 90
  expect sky_says(friend) == "Written in the sky: T, and a drawing"
}

test "the author can see what the friend will, and go back" {
  tab = open("/")
  tab.click("Send it")
  tab.click("See what they'll see")
  expect tab.is_visible("Look up") and not tab.is_visible(role(:dialog))
  tab.back()
  expect tab.value("Message") == "Welcome home ♥"
}

test "the dialog only says Copied of the link that it shows" {
  tab = open("/")
  tab.click("Send it")
  tab.click("Copy link")
  tab.type("Who's it from?", "Ana")
  expect not tab.is_visible("Copied. Paste it into a message.")
}
