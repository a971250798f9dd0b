import test_tabs { css, open_blank_tab, wait }
import ../lettering
import ../tabs {
  caption, clock, color_on_board, figures, has_smoke, is_marked, open, open_empty, pass_count, skip,
}

with test_tabs

test "the page opens in the middle of a flight" {
  tab = open("/")
  expect caption(tab).starts_with("Pass 2") and tab.is_visible("Pause")
}

test "with less motion asked for, the page opens on the finished message" {
  tab = open_blank_tab()
  tab.set_reduced_motion(true)
  tab.visit("/")
  expect caption(tab) == "All lined up" and tab.is_visible("Play")
}

// A T is 165 meters wide and 220 tall, so its bar is at y = 190 and its stem is at x = 600.
test "typing shows the plan, and the plane then smokes just those lines" {
  tab = open("/")
  tab.type("Message", "t")
  expect pass_count(tab) == "2" and tab.is_visible("47 left") and not tab.is_visible("Pause")
  expect is_marked(tab, 540.0, 190.0) and is_marked(tab, 600.0, 380.0)
  tab.click("Fly it")
  expect caption(tab) == "Here comes the plane" and not is_marked(tab, 600.0, 380.0)
  skip(tab)
  expect clock(tab) == figures(tab)[1]
  expect is_marked(tab, 560.0, 190.0) and is_marked(tab, 600.0, 300.0)
  expect not is_marked(tab, 560.0, 300.0) and not is_marked(tab, 640.0, 300.0)
}

test "each straight line of a letter is a pass, and a round letter is one" {
  tab = open("/")
  tab.type("Message", "WOE")
  expect pass_count(tab) == "9"
}

// The bowls of a 220 meter S have a radius of 55 meters.
test "a plane that turns less tightly needs more passes" {
  tab = open("/")
  tab.type("Message", "S")
  expect pass_count(tab) == "1"
  tab.type("Tightest turn", "60")
  expect (pass_count(tab).to_int() else 0) > 1 and tab.is_visible("60 m radius")
}

// An I takes 54 ticks from its first puff to its last, and each step of the slider is 25 mm a tick.
test "a stronger wind starts the message further upwind" {
  tab = open("/")
  tab.type("Message", "I")
  tab.type("Wind", "5")
  expect figures(tab)[2] == "7 m" and tab.is_visible("Strong, from the left")
  tab.type("Wind", "-2")
  expect figures(tab)[2] == "3 m" and tab.is_visible("Light, from the right")
  tab.type("Wind", "0")
  expect figures(tab)[2] == "0 m" and tab.is_visible("Calm")
}

test "there's nothing to fly in an empty sky" {
  tab = open("/")
  tab.type("Message", each("", " \n ", "猫"))
  expect tab.is_disabled("Fly it") and figures(tab).is_empty()
  expect tab.has_text(css(".hint"), "The sky is empty.")
  tab.click("Add a heart")
  expect tab.is_enabled("Fly it") and pass_count(tab) == "2"
}

test "the page says what it can't write well" {
  set_time_limit(2m)
  tab = open("/")
  expect tab.texts(css(".warning")).is_empty()
  tab.type("Message", "Hi 猫 🎉")
  expect tab.texts(css(".warning")) == ["The plane can't spell 猫 🎉, so it leaves that out."]
  tab.type("Message", "w".repeat(48))
  expect tab.has_text(css(".warning"), "small enough to blur")
  expect tab.is_visible("0 left") and tab.is_disabled("Add a star")
}

test "a message that takes no more letters doesn't say that there's room" {
  set_time_limit(2m)
  tab = open("/")
  tab.type("Message", "🙂".repeat(20) + "i".repeat(28))
  expect tab.texts(css(".room")) == ["0 left"] and tab.is_disabled("Add a star")
}

// These take from one to four bytes, and the last two are made of several characters.
test "the field takes just as many more letters as the page says are left" {
  set_time_limit(2m)
  tab = open("/")
  begun = "{each("i", "é", "♥", "🙂", "❤️", "👩‍🚀")}\n".repeat(3)
  tab.type("Message", begun)
  [counter] = tab.texts(css(".room")) else panic("there's one counter")
  left = counter.cut(' ').0.to_int() else panic("it begins with a number")
  tab.paste("Message", ".".repeat(48))
  expect tab.value("Message") == begun + ".".repeat(left) and tab.is_visible("0 left")
}

test "new colors are painted without stopping the flight" {
  tab = open("/")
  tab.type("Message", "I")
  tab.click("Fly it")
  skip(tab)
  tab.click("Night")
  tab.click("Gold")
  (sky, smoke) = (color_on_board(tab, 300.0, 0.0), color_on_board(tab, 600.0, 300.0))
  expect sky.b < 90 and smoke.r > smoke.b + 40 and caption(tab) == "All lined up"
  expect has_smoke(tab, "Gold")
}

test "on a phone, Fly it brings the sky back into view" {
  tab = open("/")
  tab.resize(390, 600)
  tab.click("Fly it")
  wait(1s)
  expect tab.bounding_box(css("canvas")).y.abs() < 1.0
}

test "the page fits a phone" {
  tab = open("/")
  tab.resize(each(320, 390), 800)
  wait(300ms)
  expect not tab.overflows_horizontally(css("html"))
}

// The windsock's pole is 54 pixels from the left, and its middle stripe is red.
test "the windsock points the way that the wind blows" {
  tab = open("/")
  (wind, downwind) = each(("5", 1.0), ("-5", -1.0))
  tab.type("Wind", wind)
  expect tab.color_at(css("canvas"), 54.0 + 15.5 * downwind, 548.0).r > 220
  expect tab.color_at(css("canvas"), 54.0 - 15.5 * downwind, 548.0).r < 190
}

test "Watch needs something to fly, and starts the flight only from Write" {
  tab = open_empty()
  expect tab.is_disabled("Watch")
  tab.click("Add a smile")
  expect tab.value("Message") == "☺" and pass_count(tab) == "4"
  expect tab.is_visible("47 left") and tab.is_enabled("Watch")
  tab.click("Watch")
  expect clock(tab) == "0:00" and tab.is_visible("Pause")
  skip(tab)
  tab.click("Watch")
  expect caption(tab) == "All lined up"
}

test "the wind is named by its strength and its side" {
  tab = open("/")
  for (wind, name) in [("1", "Faint, from the left"), ("-4", "Fresh, from the right")] {
    tab.type("Wind", wind)
    expect tab.is_visible(name)
  }
}

test "rainbow smoke goes from red on the left to blue on the right" {
  tab = open("/")
  tab.type("Message", "HHHH")
  for button in ["Rainbow", "Day", "Fly it"] { tab.click(button) }
  skip(tab)
  across = lettering.set("HHHH").strokes.map(stroke => stroke[0].x)
  (left, right) = (color_on_board(tab, across[0], 260.0), color_on_board(tab, across[11], 260.0))
  expect left.r > left.b and right.b > right.r

  // The sky is blue too, but has far less red than any smoke.
  expect right.r > color_on_board(tab, across[11] + 40.0, 260.0).r + 60
}
