// Where accents are set. Distances are in the font's units, in which a letter is 12 tall.
import unicode
import ./font
import ./geometry { Point }
import ./lettering

// A letter as it was set, with the points of each of its accents.
data Placed { char: Char, line: Int, body: List<Point>, accents: List<List<Point>> = [] }

// The strokes come in the order that they're written, so counting them says whose each one is.
fn placed(message: Str) -> List<Placed> {
  set = lettering.set(message)
  var letters = List<Placed>(), next = 0
  for line, text in set.lines {
    for char in unicode.nfd(text).chars {
      count = font.letter(char).size + font.accent(char).size
      points = set.strokes[next..next + count].flat_map(
        stroke => stroke.map(point => point * (12.0 / set.letter_height))
      )
      next += count
      if not font.letter(char).is_empty() {
        letters.push(Placed { char, line, body: points })
      } else if count > 0 {
        letters[letters.size - 1].accents.push(points)
      }
    }
  }

  expect next == set.strokes.size
  letters
}

test "the tail of Į hangs from the foot of the I" {
  message = each("Į namus", "Sveikas sugrįžęs")
  [i] = placed(message).filter(it => it.char == 'I' and not it.accents.is_empty())
    else panic("one I has an accent")
  expect i.accents[0][0].distance_to(i.body[1]) < 0.01
  expect lettering.set(message).left_out.is_empty()
}

test "beside it, the Ž has only its accent above, and the Ę keeps its tail" {
  [i, z, e, _] = placed("įžęs") else panic("there are four letters")
  expect i.accents[0].all(point => point.x < z.body[0].x - 2.0)
  expect z.accents.size == 1 and z.accents[0].all(point => point.y < z.body[0].y)
  expect e.accents[0][0].distance_to(e.body[3]) < 0.5
}
