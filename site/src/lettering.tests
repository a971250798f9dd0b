import ./greetings { long_message }

fn points(message: Str) -> List<Point> { set(message).strokes.flat_map(stroke => stroke) }

expect set("Welcome home, Sam!").lines == ["WELCOME", "HOME, SAM!"]
expect set("Hi Jo").lines == ["HI JO"]
expect set("Hi\n\n  Jo ").lines == ["HI", "JO"]
expect set("Grüße\u{a0}2").lines == ["GRÜSSE", "2"]
expect set("") == Lettering {} and set(" \n ") == Lettering {}

test "one letter is 220 meters tall, in the middle of the board" {
  [[top, bottom]] = set("i").strokes else panic("an I is one straight stroke")
  expect top.distance_to(Point { x: 600.0, y: 190.0 }) < 1e-6
  expect bottom.distance_to(Point { x: 600.0, y: 410.0 }) < 1e-6
}

test "an accent goes over the middle of its letter, however it was typed" {
  [[top, _], [left, right]] = set(each("ī", "i\u{304}")).strokes else panic("there's no accent")
  expect left.y < top.y and top.x.is_near((left.x + right.x) / 2.0, 1e-6)
}

test "characters that the font lacks are left out, and listed once" {
  lettering = set("Hi 猫 🎉猫 ❤️")
  expect lettering.lines == ["HI ❤️"] and lettering.left_out == ["猫", "🎉"]
}

// Deleting a heart can leave its invisible half, U+FE0F, behind.
test "an invisible character doesn't join two words, or get a warning" {
  lettering = set(each("Hi \u{fe0f}Jo", "Hi \u{202a}Jo\u{202c}"))
  expect lettering.lines == ["HI JO"] and lettering.left_out.is_empty()
}

fn words_of(lettering: Lettering) -> List<Text> {
  lettering.lines.flat_map(line => line.words().list().map(word => copy word))
}

test "whatever follows a space, it still parts two words" (extra: Text, kind: u8) {
  mark = ["", "\u{301}", "\u{200d}", "\u{fe0f}", "\u{1f3fd}"][kind % 5]
  expect words_of(set("Hi {mark}{extra}Jo"))[0] == "HI"
}

test "no invisible character changes what's flown, or gets a warning, wherever it is" {
  set_time_limit(2m)
  plain = set("Hi Jo")
  for code in 0..0xe0200 {
    char = Char.of(code) else continue
    if not unicode.is_default_ignorable(char) { continue }
    lettering = set("{char}H{char}i{char} {char}Jo{char}")
    expect lettering.left_out.is_empty()
    is_flown_the_same = lettering.strokes == plain.strokes
    expect is_flown_the_same
  }
}

test "a letter isn't flown without its accent" {
  expect set("Nguyễn Hưởng").left_out.is_empty()
  expect set("ḛa").lines == ["A"] and set("ḛa").left_out == ["ḛ"]
}

test "a second accent goes beside the first" {
  [_, _, circumflex, acute] = set("ế").strokes else panic("an E has two strokes")
  expect acute.all(point => circumflex.all(other => point.x > other.x))
}

test "every letter and digit is in the font" {
  expect set("the quick brown fox jumps over a lazy dog 0123456789").left_out.is_empty()
  expect set(".,:;!¡?¿'’\"“”-–+=/()&♥★☺ æœøłđðþ").left_out.is_empty()
}

expect set("Supercalifragilisticexpialidocious").is_cramped()
expect not set(long_message).is_cramped()

test "a message always fits on the board" (words: [(u8, Bool)], extra: Text) {
  choices = ["Welcome", "home", "Åsa,", "ç", "WWWWWWWWWWWWWWWWWWWWWWWW", "☺"]
  message = words.map(((n, ends_line)) => choices[n % 6] + if ends_line { "\n" } else { " " })
  for point in points(message.join("") + extra) {
    expect 0.0 <= point.x <= 1200.0 and 0.0 <= point.y <= 600.0
  }
}

test "an accent that hangs over the end of a line stays on the board" {
  for point in points(each("WWWWĨ", "ĨWWWW", "wwwwi\u{31b}", "a" + "\u{302}".repeat(47))) {
    expect 0.0 <= point.x <= 1200.0 and 0.0 <= point.y <= 600.0
  }
}

test "any accents on any letters stay on the board" (letters: [(u8, u8)]) {
  bases = ["I", "W", ".", "\nI", " I", ""]
  accents = "\u{302}\u{303}\u{306}\u{308}\u{30a}\u{31b}\u{326}\u{328}".chars.list()
  message = letters.map(((base, accent)) => "{bases[base % 6]}{accents[accent % 8]}")
  for point in points(message.join("")) {
    expect 0.0 <= point.x <= 1200.0 and 0.0 <= point.y <= 600.0
  }
}
