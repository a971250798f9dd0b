import ./drawing { Stroke }
import ./greeting { Scene }
import ./pace { Pace }

fn code_of(text: Str) -> Text { codec.base64_url(text) }

const full = Greeting {
  scenes: [
    Scene { message: "Hé\n♥", drawing: [Stroke { x: 5, y: 6, nudges: [0, 255] }], smoke: :rose },
  ],
  sender: "Jo",
  sky: :night,
  breeze: 4,
  limit: 33,
}

// Links that have been sent have to go on working.
test "a link from before there were scenes opens as one scene" {
  sent = `{"message":"Hé\n♥","sender":"Jo","drawing":[{"x":5,"y":6,"nudges":"AP8="}],`
    + `"sky":"night","smoke":"rose","breeze":4,"limit":33}`
  expect decode(code_of(sent)) == full
}

const two_scenes = Greeting { ..full, scenes: [full.scenes[0], Scene {}] }

const up_to_pace = `{"stet_version":2,"scenes":[`
  + `{"message":"Hé\n♥","drawing":[{"x":5,"y":6,"nudges":"AP8="}],"smoke":"rose"},`
  + `{"message":"","drawing":[],"smoke":"white"}],`
  + `"sender":"Jo","sky":"night","breeze":4,"limit":33`

fn code_with_pace(pace: Str) -> Text { code_of(up_to_pace + `,"pace":` + pace + "}") }

test "a link from before there were paces is Leisurely" {
  expect decode(code_of(up_to_pace + "}")) == Greeting { ..two_scenes, pace: :leisurely }
}

test "a link keeps its format" {
  (pace, name) =
    each((Pace.leisurely, `"leisurely"`), (Pace.brisk, `"brisk"`), (Pace.quick, `"quick"`))
  (greeting, code) = (Greeting { ..two_scenes, pace }, code_with_pace(name))
  expect decode(code) == greeting and encode(greeting) == code
}

test "a link with any other pace is refused" {
  expect decode(code_with_pace(each(`"frantic"`, `"Quick"`, `""`, "2", "null", "[]"))) is none
}

test "any greeting arrives unchanged" (greeting: Greeting) {
  expect decode(encode(greeting)) == greeting
}

test "a link that was cut short is refused" {
  code = encode(full)
  for size in 0..code.size { expect decode(code.first_bytes(size)) is none }
}

test "a link can't ask for more than the page allows" {
  too_many_dots = List.filled(81, `{"x":1,"y":1}`).join(",")
  expect decode(code_of(`{"limit":15}`)) is not none
  expect decode(
    code_of(
      each(
        `{"limit":1}`,
        `{"breeze":6}`,
        `{"drawing":[{"x":-1,"y":0}]}`,
        `{"drawing":[` + too_many_dots + "]}",
        `{"message":"` + "a".repeat(49) + `"}`,
      )
    )
  ) is none
}

fn code_of_one_stroke(nudges: Size) -> Text {
  code_of(`{"drawing":[{"x":1,"y":1,"nudges":"` + codec.base64(List.filled(nudges, u8(0))) + `"}]}`)
}

test "a link can fill the tank, and no more" {
  expect decode(code_of_one_stroke(1580)) is not none and decode(code_of_one_stroke(1581)) is none
}

test "a link can reach each of the page's limits, and no further" {
  (field, most, too_much) = each(("limit", 15, 14), ("limit", 60, 61), ("breeze", -5, -6))
  expect decode(code_of("\{\"{field}\":{most}}")) is not none
  expect decode(code_of("\{\"{field}\":{too_much}}")) is none
}

fn code_of_scenes(scenes: [Text]) -> Text {
  code_of(`{"stet_version":2,"scenes":[` + scenes.join(",") + "]}")
}

test "a link has one to four scenes" {
  count = each(0..=5)
  code = code_of_scenes(List.filled(count, `{"message":"Hi"}`))
  expect (decode(code) is not none) == (1 <= count <= 4)
}

fn scene_with_stroke(nudges: Size) -> Text {
  `{"drawing":[{"x":1,"y":1,"nudges":"` + codec.base64(List.filled(nudges, u8(0))) + `"}]}`
}

test "a link's scenes can fill one tank between them, and no more" {
  (second, fits) = each((780, true), (781, false))
  code = code_of_scenes([scene_with_stroke(780), "\{}", scene_with_stroke(second)])
  expect (decode(code) is not none) == fits
}

test "a later scene's message has the same limit as the first's" {
  (size, fits) = each((48, true), (49, false))
  code = code_of_scenes(["\{}", `{"message":"` + "a".repeat(size) + `"}`])
  expect (decode(code) is not none) == fits
}
