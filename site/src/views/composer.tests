import test_tabs { css, open_blank_tab, role, wait }
import ../tabs {
  caption, clock, color_on_board, draw, figures, has_smoke, is_marked, open, open_touch_screen,
  pace_of, pass_count, skip,
}

with test_tabs

test "the page opens in the middle of a flight" {
  tab = open("/")
  expect caption(tab).starts_with("Pass 2") and tab.is_visible("Pause")
}

test "with less motion asked for, it opens on the finished message" {
  tab = open_blank_tab()
  tab.set_reduced_motion(true)
  tab.visit("/")
  expect caption(tab) == "All lined up" and tab.is_visible("Play")
}

// A T is 165 meters wide and 220 tall, so its bar is at y = 190 and its stem is at x = 600.
test "typing shows the plan, and the plane then smokes just those lines" {
  tab = open("/")
  tab.type("Message", "t")
  expect pass_count(tab) == "2" and tab.is_visible("47 left") and not tab.is_visible("Pause")
  expect is_marked(tab, 540.0, 190.0) and is_marked(tab, 600.0, 380.0)
  tab.click("Fly it")
  expect caption(tab) == "Here comes the plane" and not is_marked(tab, 600.0, 380.0)
  skip(tab)
  expect clock(tab) == figures(tab)[1]
  expect is_marked(tab, 560.0, 190.0) and is_marked(tab, 600.0, 300.0)
  expect not is_marked(tab, 560.0, 300.0) and not is_marked(tab, 640.0, 300.0)
}

test "each straight line of a letter is a pass, and a round letter is one" {
  tab = open("/")
  tab.type("Message", "WOE")
  expect pass_count(tab) == "9"
}

// The bowls of a 220 meter S have a radius of 55 meters.
test "a plane that turns less tightly needs more passes" {
  tab = open("/")
  tab.type("Message", "S")
  expect pass_count(tab) == "1"
  tab.type("Tightest turn", "60")
  expect (pass_count(tab).to_int() else 0) > 1 and tab.is_visible("60 m radius")
}

// An I takes 54 ticks from its first puff to its last, and each step of the slider is 25 mm a tick.
test "a stronger wind starts the message further upwind" {
  tab = open("/")
  tab.type("Message", "I")
  tab.type("Wind", "5")
  expect figures(tab)[2] == "7 m" and tab.is_visible("Strong, from the left")
  tab.type("Wind", "-2")
  expect figures(tab)[2] == "3 m" and tab.is_visible("Light, from the right")
  tab.type("Wind", "0")
  expect figures(tab)[2] == "0 m" and tab.is_visible("Calm")
}

test "there's nothing to fly in an empty sky" {
  tab = open("/")
  tab.type("Message", each("", " \n ", "猫"))
  expect tab.is_disabled("Fly it") and figures(tab).is_empty()
  expect tab.has_text(css(".hint"), "The sky is empty.")
  tab.click("Add a heart")
  expect tab.is_enabled("Fly it") and pass_count(tab) == "2"
}

test "the page says what it can't write well" {
  set_time_limit(2m)
  tab = open("/")
  expect tab.texts(css(".warning")).is_empty()
  tab.type("Message", "Hi 猫 🎉")
  expect tab.texts(css(".warning")) == ["The plane can't spell 猫 🎉, so it leaves that out."]
  tab.type("Message", "w".repeat(48))
  expect tab.has_text(css(".warning"), "small enough to blur")
  expect tab.is_visible("0 left") and tab.is_disabled("Add a star")
}

test "a message that takes no more letters doesn't say that there's room" {
  set_time_limit(2m)
  tab = open("/")
  tab.type("Message", "🙂".repeat(20) + "i".repeat(28))
  expect tab.texts(css(".room")) == ["0 left"] and tab.is_disabled("Add a star")
}

// These take from one to four bytes, and the last two are made of several characters.
test "the field takes just as many more letters as the page says are left" {
  set_time_limit(2m)
  tab = open("/")
  begun = "{each("i", "é", "♥", "🙂", "❤️", "👩‍🚀")}\n".repeat(3)
  tab.type("Message", begun)
  [counter] = tab.texts(css(".room")) else panic("there's one counter")
  left = counter.cut(' ').0.to_int() else panic("it begins with a number")
  tab.paste("Message", ".".repeat(48))
  expect tab.value("Message") == begun + ".".repeat(left) and tab.is_visible("0 left")
}

test "new colors are painted without stopping the flight" {
  tab = open("/")
  tab.type("Message", "I")
  tab.click("Fly it")
  skip(tab)
  tab.click("Night")
  tab.click("Gold")
  (sky, smoke) = (color_on_board(tab, 300.0, 0.0), color_on_board(tab, 600.0, 300.0))
  expect sky.b < 90 and smoke.r > smoke.b + 40 and caption(tab) == "All lined up"
  expect has_smoke(tab, "Gold")
}

test "on a phone, Fly it brings the sky back into view" {
  tab = open("/")
  tab.resize(390, 600)
  tab.click("Fly it")
  wait(1s)
  expect tab.bounding_box(css("canvas")).y.abs() < 1.0
}

test "the page fits a phone" {
  tab = open("/")
  tab.resize(each(320, 390), 800)
  wait(300ms)
  expect not tab.overflows_horizontally(css("html"))
}

// The windsock's pole is 54 pixels from the left, and its middle stripe is red.
test "the windsock points the way that the wind blows" {
  tab = open("/")
  (wind, downwind) = each(("5", 1.0), ("-5", -1.0))
  tab.type("Wind", wind)
  expect tab.color_at(css("canvas"), 54.0 + 15.5 * downwind, 548.0).r > 220
  expect tab.color_at(css("canvas"), 54.0 - 15.5 * downwind, 548.0).r < 190
}

test "the pace changes the times, and no other figure" {
  tab = open("/")
  expect pace_of(tab) == "Leisurely"
  for (pace, welcome, hi) in [
    ("Quick", "32, 0:14, 0 m, 0:34", "6, 0:04, 52 m, 0:24"),
    ("Brisk", "32, 0:21, 0 m, 0:41", "6, 0:07, 52 m, 0:27"),
    ("Leisurely", "32, 0:43, 0 m, 1:03", "6, 0:14, 52 m, 0:34"),
  ] {
    tab.type("Message", "Welcome home")
    tab.type("Wind", "0")
    tab.click(pace)
    expect pace_of(tab) == pace and figures(tab).join(", ") == welcome
    tab.type("Message", "Hi Jo")
    tab.type("Wind", "-3")
    expect figures(tab).join(", ") == hi
  }
}

test "a new pace goes back to Write, and neither Undo nor a reload changes it" {
  tab = open("/")
  tab.type("Message", "We missed you")
  tab.type("Wind", "0")
  tab.click("Fly it")
  wait(2s)
  tab.click("Leisurely")
  expect tab.is_visible("Pause")
  tab.click("Quick")
  expect not tab.is_visible("Pause") and tab.is_visible("Undo") and figures(tab)[1] == "0:11"
  draw(tab, [(100.0, 560.0), (300.0, 560.0)])
  tab.click("Brisk")
  expect pass_count(tab) == "27"
  tab.click("Undo")
  expect figures(tab)[..2] == ["26", "0:17"] and pace_of(tab) == "Brisk" and tab.is_disabled("Undo")
  tab.reload()
  expect figures(tab)[..2] == ["26", "0:17"] and pace_of(tab) == "Brisk"
  expect caption(tab).starts_with("Pass") and clock(tab) == "0:10"
}

test "the pace can be chosen by keyboard" {
  tab = open("/")
  tab.focus("Tightest turn")
  for key in ["tab", "tab", "space"] { tab.press(key) }
  expect pace_of(tab) == "Brisk"
  for key in ["tab", "enter"] { tab.press(key) }
  expect pace_of(tab) == "Quick" and tab.is_focused("Quick")
}

test "and by touch, on a phone" {
  tab = open_touch_screen(320, 600)
  tab.tap("Quick")
  expect pace_of(tab) == "Quick" and not tab.overflows_horizontally(css("html"))
}
