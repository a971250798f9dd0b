// A friend opens a link.
import codec
import test_tabs { BoundingBox, BrowserTab, TestColor, css, wait }
import ../camera { Camera, Screen, board_reach }
import ../drawing { Stroke }
import ../geometry { Point }
import ../greeting { Greeting, Message, Scene }
import ../greetings { flight_of, saying }
import ../tabs {
  address_of, caption, clock, color_on_board, is_marked, look_up_at, open, pass_count, save_picture,
  shows_plane_of, skip, sky_says,
}

with test_tabs

// These two differ in every way that a greeting can, and from a new draft too.
const sent = Greeting {
  scenes: [
    Scene {
      message: "So",
      drawing: [Stroke { x: 100, y: 500, nudges: List.filled(40, u8(0xf8)) }],
      smoke: :gold,
    },
  ],
  sender: "Ana",
  sky: :night,
  breeze: 5,
  limit: 60,
}

const own_draft = Greeting {
  scenes: [
    Scene { message: "Small\nletters\nhere", drawing: [Stroke { x: 900, y: 50 }], smoke: :rainbow },
  ],
  sender: "Bo",
  sky: :day,
  breeze: -5,
  limit: 15,
  pace: :quick,
}

test "a friend's plane keeps to the link's limit and wind, and not to those of their own draft" {
  tab = look_up_at(sent, browser: "phone", draft: own_draft)
  flight = flight_of(sent)
  for tenths in 30..flight.lineup_tick(0) / 6 by 20 { expect shows_plane_of(tab, flight, tenths) }

  expect not shows_plane_of(tab, flight_of(Greeting { ..sent, limit: own_draft.limit }), 70)
  expect not shows_plane_of(tab, flight_of(Greeting { ..sent, breeze: own_draft.breeze }), 70)
}

test "a friend sees what the author's preview shows, to the pixel, whatever their own draft is" {
  set_time_limit(3m)
  (author, friend) = (
    look_up_at(sent, browser: "laptop", draft: sent),
    look_up_at(sent, browser: "phone", draft: own_draft),
  )
  for tab in [author, friend] { skip(tab) }
  expect friend.screen() == author.screen() and friend.is_visible("from Ana")
  is_same_picture = save_picture(friend).body == save_picture(author).body
  expect is_same_picture
}

test "a friend's flight carries on while they change their own draft in another tab" {
  tab = look_up_at(sent, browser: "phone", draft: own_draft)
  other = open("/", browser: "phone")
  other.type("Wind", "0")
  other.type("Tightest turn", "30")
  wait(2500ms)
  expect tab.is_visible("Pause") and clock(tab) == "0:02"
  expect shows_plane_of(tab, flight_of(sent), 70)
}

test "the plane waits for the friend, and the words stay secret until they're written" {
  tab = open(address_of(saying("Hi")))
  wait(5s)
  expect tab.is_visible("Someone sent you a little plane")
  tab.click("Look up")
  expect caption(tab) == "Here comes the plane" and tab.is_focused("Pause")
  expect sky_says(tab) == "A small plane is writing in the sky"
  expect not tab.is_visible("Write one back")
  wait(11s)
  expect sky_says(tab) == "Written in the sky: HI" and tab.is_visible("Write one back")
}

test "a name that's only spaces is no name, whichever keyboard typed them" {
  tab = open(address_of(Greeting {
    scenes: [Scene { message: "I" }],
    sender: each(" ", "\u{a0}", "\u{3000}"),
  }))

  expect tab.texts(css("h1")) == ["Someone sent you a little plane"]
}

test "a greeting that's received leaves the friend's own draft alone" {
  tab = open("/")
  tab.type("Message", "Mine")
  tab.visit(address_of(saying("Yours")))
  tab.click("Look up")
  skip(tab)
  tab.click("Write one back")
  expect tab.value("Message") == "Mine" and pass_count(tab) == "12"
}

test "a second link starts from its own invitation" {
  tab = look_up_at(saying("A long first one"))
  skip(tab)
  tab.visit(address_of(Greeting { scenes: [Scene { message: "I" }], sender: "Bo" }))
  expect tab.is_visible("Bo sent you a little plane") and not is_marked(tab, 600.0, 400.0)
}

test "a damaged or empty link says so" {
  tab = open(each(address_of(saying("Hi")).first_bytes(30), address_of(Greeting {})))
  expect tab.is_visible("This greeting got lost on the way")
  tab.click("Write your own")
  expect tab.is_visible("Fly it")
}

test "a route that was showing doesn't give away the next link's words" {
  tab = open(address_of(saying("T")))
  bare = color_on_board(tab, 600.0, 300.0)
  tab.click("Look up")
  tab.click("Show the route")
  tab.visit(address_of(saying("I")))
  expect tab.is_visible("Look up") and color_on_board(tab, 600.0, 300.0) == bare
}

// The words on the screen, and the sky where an I is written.
fn seen(tab: BrowserTab) -> (Text, TestColor) { (tab.screen(), color_on_board(tab, 600.0, 300.0)) }

// The tools are found on the page, so that any that are added later are pressed too.
test "a link opens as it would in a new browser, whatever was pressed before" {
  set_time_limit(2m)
  was_at_link = each(false, true)
  used = open(if was_at_link { address_of(saying("T")) } else { "/" })
  if was_at_link { used.click("Look up") }
  tools = used.count(css(".tools button"))
  expect tools >= 4
  for tool in 1..=tools { used.click(css(".tools button:nth-child({tool})")) }

  address = address_of(saying("I"))
  used.visit(address)
  fresh = open(address, browser: "phone")
  expect seen(used) == seen(fresh)
  for tab in [used, fresh] {
    tab.click("Look up")
    tab.click("Pause")
  }

  expect seen(used) == seen(fresh)
}

// Whether anything of the signature is over the board, at the largest that the board is shown.
fn is_board_covered(tab: BrowserTab) -> Bool {
  canvas = tab.bounding_box(css("canvas"))
  camera = Camera(Screen { width: canvas.width, height: canvas.height }, board_reach)
  corner = camera.to_screen(Point {})
  board = BoundingBox {
    x: canvas.x + corner.x,
    y: canvas.y + corner.y,
    width: 1200.0 * camera.scale,
    height: 600.0 * camera.scale,
  }

  tab.bounding_boxes(css(".signature > *")).any(box => box.overlaps(board))
}

test "on a phone that's held sideways, the sender's name isn't written over the message" {
  tab = look_up_at(Greeting { ..saying("I"), sender: "Aunt Margaret and Uncle Robert" })
  skip(tab)
  tab.resize(844, 390)
  expect not is_board_covered(tab)
}

test "in windows of every shape, even the widest name is clear of the board" {
  set_time_limit(2m)
  tab = look_up_at(Greeting { ..saying("I"), sender: "W".repeat(30) })
  skip(tab)
  for width in [320, 390, 500, 568, 844, 1280, 1920] {
    for height in [320, 390, 500, 568, 950] {
      tab.resize(width, height)
      expect not is_board_covered(tab)
    }
  }
}

// The link is written by hand, since a Greeting can't break its limits.
fn expect_link(spelled: Str, is_lost: Bool) {
  tab = open("/#{codec.base64_url(spelled)}")
  expect tab.is_visible("This greeting got lost on the way") == is_lost
  expect tab.is_visible("Look up") != is_lost
}

test "a link with five scenes, or with too much drawing between them, is lost" {
  nudges = codec.base64(List.filled(1047, u8(0x88)))
  two_thirds = `{"drawing":[{"x":1,"y":1,"nudges":"` + nudges + `"}]}`
  (scene, count, is_lost) = each(
    (`{"message":"I"}`, 4, false),
    (`{"message":"I"}`, 5, true),
    (two_thirds, 1, false),
    (two_thirds, 2, true),
  )
  expect_link(`{"stet_version":2,"scenes":[` + List.filled(count, scene).join(",") + "]}", is_lost)
}

test "a link whose pace is none of the three is lost" {
  (pace, is_lost) = each(("quick", false), ("frantic", true))
  expect_link(`{"stet_version":2,"scenes":[{"message":"I"}],"pace":"` + pace + `"}`, is_lost)
}

test "a link with four scenes of 20 dots opens, and one with another dot is lost" {
  (dots_in_last, is_lost) = each((20, false), (21, true))
  scenes = [20, 20, 20, dots_in_last].map(
    dots => `{"drawing":[` + List.filled(dots, `{"x":1,"y":1}`).join(",") + "]}"
  )
  expect_link(`{"stet_version":2,"scenes":[` + scenes.join(",") + "]}", is_lost)
}

test "a link whose sender has 30 letters opens, and one with 31 is lost" {
  (letters, is_lost) = each((30, false), (31, true))
  sender = "a".repeat(letters)
  expect_link(`{"stet_version":2,"scenes":[{"message":"I"}],"sender":"` + sender + `"}`, is_lost)
}
