// Where accents are set. Distances are in the font's units, in which a letter is 12 tall.
import test_tabs
import unicode
import ./font
import ./geometry { Point }
import ./greetings { saying }
import ./lettering
import ./tabs { is_marked, look_up_at, skip }

// A letter as it was set, with the points of each of its accents.
data Placed { char: Char, line: Int, body: List<Point>, accents: List<List<Point>> = [] }

// The strokes come in the order that they're written, so counting them says whose each one is.
fn placed(message: Str) -> List<Placed> {
  set = lettering.set(message)
  var letters = List<Placed>(), next = 0
  for line, text in set.lines {
    for char in unicode.nfd(text).chars {
      count = font.letter(char).size + (font.accent(char)?.strokes.size else 0)
      points = set.strokes[next..next + count].flat_map(
        stroke => stroke.map(point => point * (12.0 / set.letter_height))
      )
      next += count
      if not font.letter(char).is_empty() {
        letters.push(Placed { char, line, body: points })
      } else if count > 0 {
        letters[letters.size - 1].accents.push(points)
      }
    }
  }

  expect next == set.strokes.size
  letters
}

test "the tail of Į hangs from the foot of the I" {
  message = each("Į namus", "Sveikas sugrįžęs")
  [i] = placed(message).filter(it => it.char == 'I' and not it.accents.is_empty())
    else panic("one I has an accent")
  expect i.accents[0][0].distance_to(i.body[1]) < 0.01
  expect lettering.set(message).left_out.is_empty()
}

test "after an Į, a Ž has only its accent above, and an Ę keeps its tail" {
  [i, z, e, _] = placed("įžęs") else panic("there are four letters")
  expect i.accents[0].all(point => point.x < z.body[0].x - 2.0)
  expect z.accents.size == 1 and z.accents[0].all(point => point.y < z.body[0].y)
  expect e.accents[0][0].distance_to(e.body[3]) < 0.5
}

fn leftmost(points: [Point]) -> F64 { points.map(point => point.x).min() else panic("no points") }
fn rightmost(points: [Point]) -> F64 { points.map(point => point.x).max() else panic("no points") }
fn Placed.ink(self) -> List<Point> { @body + @accents.flat_map(accent => accent) }

// Letters are 3.2 apart, so whatever is within 1.5 of one is nearer to it than to the next.
fn expect_accents_at_their_letters(message: Str) {
  letters = placed(message)
  for i, letter in letters {
    for accent in letter.accents {
      middle = (leftmost(accent) + rightmost(accent)) / 2.0
      expect leftmost(letter.body) - 1.5 < middle < rightmost(letter.body) + 1.5
      for j, other in letters {
        if other.line != letter.line { continue }
        if j < i { expect leftmost(accent) - rightmost(other.ink()) > 1.5 }
        if j > i { expect leftmost(other.ink()) - rightmost(accent) > 1.5 }
      }
    }
  }
}

fn chars_from(first: Int, count: Size) -> List<Char> {
  List.filled_by(count, i => Char.of(u32(first + i)) else panic("it's a character"))
}

fn latin_letters() -> List<Char> { chars_from(0xc0, 0x190) + chars_from(0x1e00, 0x100) }

test "every Latin letter's accents are at that letter, and clear of the ones beside it" {
  set_time_limit(2m)
  for char in latin_letters() { expect_accents_at_their_letters("I{char}{char}I") }
}

// Any of the font's accents, on narrow and wide letters, in several words and lines.
fn accented(pieces: [(u8, u8)]) -> Text {
  accents = chars_from(0x300, 0x70).filter(char => font.is_accent(char))

  // U+34F can't be seen, but stops the accents round it from being put in their usual order.
  starts = "|||\u{302}|\u{34f}|I|I|E|U|W|Q|1|,|(| I|\nI".split('|').list()
  pieces[..min(pieces.size, 24)]
    .map(((start, accent)) => "{starts[start % 16]}{accents[Int(accent) % accents.size]}")
    .join("")
}

test "any accents are at their own letter, and clear of those beside it" (pieces: [(u8, u8)]) {
  expect_accents_at_their_letters("I" + accented(pieces))
}

// The least sky between an accent and anything in another line, or none if there's no such pair.
fn sky_between_lines(message: Str) -> F64? {
  letters = placed(message)
  var gaps = List<F64>()
  for letter in letters {
    for other in letters.filter(it => it.line != letter.line) {
      for point in letter.accents.flat_map(accent => accent) {
        gaps.extend(other.ink()
          .map(it => if other.line > letter.line { it.y - point.y } else { point.y - it.y }))
      }
    }
  }

  gaps.min()
}

test "a mark under one line is clear of an accent on the next" {
  message = each("Força, irmão", "Chị Ngọc về rồi")
  expect (sky_between_lines(message) else panic("it has two lines")) > 3.5
}

// An accent is about 2 from its own letter, so it has to be well over that from another line's.
test "every Latin letter's accents are clear of the lines above and below" {
  set_time_limit(2m)
  for char in latin_letters() {
    for message in ["I\n{char}\n{char}\nI", "Q,\n{char}\n(☺)"] {
      if sky_between_lines(message) is some(sky) { expect sky > 3.5 }
    }
  }
}

test "any accents are clear of the other lines, and on the board" (pieces: [(u8, u8)]) {
  message = "I{accented(pieces)}\nI{accented(pieces.reversed())}"
  if sky_between_lines(message) is some(sky) { expect sky > 3.5 }
  for point in lettering.set(message).strokes.flat_map(stroke => stroke) {
    expect 0.0 <= point.x <= 1200.0 and 0.0 <= point.y <= 600.0
  }
}

test "with no accents, letters are 3.2 apart and lines 18, whatever sticks out of them" {
  for char in "AIJQW,;()☺♥'".chars {
    [first, second, below, _] = placed("{char}{char}\n{char}{char}") else panic("there are four")
    width = rightmost(font.letter(char).flat_map(stroke => stroke))
    expect (second.body[0].x - first.body[0].x).is_near(width + 3.2, 1e-9)
    expect (below.body[0].y - first.body[0].y).is_near(18.0, 1e-9)
  }

  [comma, bracket] = placed(",\n(") else panic("there are two")
  expect (bracket.body[30].y - comma.body[0].y).is_near(18.0 + 6.0 - 11.0, 1e-9)
}

test "a link's tail is smoked under its I, and not after it" with test_tabs {
  tab = look_up_at(saying("Į namus"))
  skip(tab)
  [top, foot] = lettering.set("Į namus").strokes[0] else panic("an I is one straight stroke")
  unit = (foot.y - top.y) / 12.0
  expect is_marked(tab, foot.x - 0.5 * unit, foot.y + 1.5 * unit)
  expect not is_marked(tab, foot.x + 2.7 * unit, foot.y + 1.5 * unit)
}

test "a link has sky between the marks under one line and the accents on the next" with test_tabs {
  set_time_limit(2m)
  tab = look_up_at(saying(each("Força, irmão", "Chị Ngọc về rồi")))
  skip(tab)
  across = List.filled_by(80, i => 250.0 + 9.0 * F64(i))
  expect not across.any(x => is_marked(tab, x, 293.0))
  for y in [262.0, 328.0] { expect across.any(x => is_marked(tab, x, y)) }
}
