// Sets a typed message in the font, as large as it will go on the board.
import unicode
import unicode/wrapping
import ./accents
import ./board
import ./font { Accent, cap_height }
import ./geometry { Point }

// These are in the font's units.
const letter_gap = 3.2
const word_gap = 9.5
const line_height = 18.0

// So are the columns that a message is wrapped to. Letters that fill the widest are already too
// small to be clear, and the narrowest holds just two. Each is about half a letter narrower than
// the last.
const widest_column = 295
const narrowest_column = 20
const column_step = 5

// These are in meters.
const most_width = F64(board.width) - 80.0
const most_height = F64(board.height) - 2.0 * accents.headroom
const tallest_letter = 220.0
const smallest_clear_letter = 60.0

pub data Lettering {
  strokes: List<List<Point>> = [],
  // The message as it will be flown, a line at a time.
  lines: List<Text> = [],
  // The characters that the font doesn't have, each just once.
  left_out: List<Text> = [],
  // In meters.
  letter_height: F64 = tallest_letter,
}

// Whether the letters are so small that the smoke will blur them.
pub fn Lettering.is_cramped(self) -> Bool { @letter_height < smallest_clear_letter }

// Some letters side by side, in the font's units.
data Row { strokes: List<List<Point>> = [], width: F64 = 0.0 }

// The room that a word or a line takes. `top` and `bottom` are from the top of a plain capital, and
// other lines keep `clearance` away from them.
data Bounds { width: F64, top: F64, bottom: F64, clearance: F64 }

// A message's lines, how far each is below the first, and how many meters a unit of the font is.
data Fit { lines: List<Text> = [], drops: List<F64> = [], scale: F64 = 0.0 }

pub fn set(message: Str) -> Lettering {
  (spelled, left_out) = spell(message)
  (Fit { lines, drops, scale }, rows) = fit_to_board(spelled)
  top = (F64(board.height) - height_of(drops) * scale) / 2.0

  var strokes = List<List<Point>>()
  for i, row in rows {
    left = (F64(board.width) - row.width * scale) / 2.0
    corner = Point { x: left, y: top + drops[i] * scale }
    strokes.append(row.strokes.map(stroke => stroke.map(point => corner + point * scale)))
  }

  Lettering { strokes, lines, left_out, letter_height: cap_height * scale }
}

// Returns the message in capitals, and the characters that had to be left out of it.
fn spell(message: Str) -> (Text, List<Text>) {
  var spelled = "", left_out = List<Text>()
  for grapheme in unicode.graphemes(message) {
    // A mark that follows a space is in the same grapheme, but the space still ends a word.
    if grapheme.char_list().any(char => char.is_space()) {
      spelled.add(if grapheme.has('\n') { "\n" } else { " " })
    }

    typed = unicode.trim(grapheme)
    if typed.char_list().all(char => unicode.is_default_ignorable(char)) { continue }

    capital = unicode.upper(typed)
    if is_in_font(capital) {
      spelled.add(capital)
    } else if not left_out.has(typed) {
      left_out.push(typed)
    }
  }

  (spelled, left_out)
}

// A letter with an accent that the font lacks would be a different letter, so that's left out too.
fn is_in_font(character: Str) -> Bool {
  for char in unicode.nfd(character).chars {
    is_drawn = not font.letter(char).is_empty() or font.is_accent(char)
    if not is_drawn and not unicode.is_default_ignorable(char) { return false }
  }

  not row_of(character).strokes.is_empty()
}

// An accent that hangs over the edge shrinks the letters, but has no say in where the lines break.
fn fit_to_board(spelled: Str) -> (Fit, List<Row>) {
  var fit = best_fit(spelled)
  rows = fit.lines.map(line => row_of(line))
  fit.scale = min(fit.scale, accents.most_scale_for(rows.map(row => row.reach()).max() else 0.0))
  (fit, rows)
}

// Tries narrower and narrower columns, and keeps the first that gives the largest letters.
fn best_fit(spelled: Str) -> Fit {
  var words = Map<Text, Bounds>()
  for word in spelled.words() { words[word] = bounds_of_word(word) }

  var best = Fit {}
  for column in reverse narrowest_column..=widest_column by column_step {
    lines = wrapping
      .at_spaces(spelled, F64(column), word => words.get(word)?.width else word_gap)
      .filter(line => not line.is_blank())
    bounds = lines.map(line => side_by_side(line.words().list().map(word => words[word])))
    widest = bounds.map(line => line.width).max() else 0.0
    drops = drops_of(bounds)
    scale =
      min(min(most_width / widest, most_height / height_of(drops)), tallest_letter / cap_height)
    if scale > best.scale { best = Fit { lines, drops, scale } }
  }

  best
}

fn bounds_of_word(word: Str) -> Bounds {
  row = row_of(word)
  (top, bottom) = span(row.strokes, point => point.y)
  Bounds { width: row.width, top, bottom, clearance: accents.clearance_of(word) }
}

fn side_by_side(words: [Bounds]) -> Bounds {
  Bounds {
    width: words.sum(word => word.width + word_gap) - word_gap,
    top: words.map(word => word.top).min() else 0.0,
    bottom: words.map(word => word.bottom).max() else 0.0,
    clearance: words.map(word => word.clearance).max() else 0.0,
  }
}

// How far each line is below the first. Two lines move apart if either needs the room.
fn drops_of(lines: [Bounds]) -> List<F64> {
  var drops: List<F64> = [0.0]
  for i in 1..lines.size {
    (upper, lower) = (lines[i - 1], lines[i])
    gap = max(upper.clearance, lower.clearance)
    drops.push(drops[i - 1] + max(line_height, upper.bottom + gap - lower.top))
  }

  drops
}

fn height_of(drops: [F64]) -> F64 { drops[drops.size - 1] + cap_height }

fn row_of(text: Str) -> Row {
  var row = Row {}, left = 0.0, ink_ends: F64? = none
  for letter in letters_of(text) {
    if letter.follows_space { left = row.width + word_gap }
    width = span(letter.body, point => point.x).1
    ink = letter.body + accents.placed_on(width, letter.accents)

    // Letters move apart if an accent would come too near its neighbor.
    (ink_left, ink_right) = span(ink, point => point.x)
    if ink_ends is some(end) { left = max(left, end + accents.gap_beside - ink_left) }
    row.strokes.append(font.moved(ink, left))
    (row.width, ink_ends) = (left + width, left + ink_right)
    left += width + letter_gap
  }

  row
}

// How far it goes from its middle, accents and all.
fn Row.reach(self) -> F64 { span(@strokes, point => (point.x - @width / 2.0).abs()).1 }

data Letter { body: List<List<Point>>, follows_space: Bool, accents: List<Accent> = [] }

fn letters_of(text: Str) -> List<Letter> {
  var letters = List<Letter>(), follows_space = false
  for char in unicode.nfd(text).chars {
    body = font.letter(char)
    if char == ' ' {
      follows_space = true
    } else if not body.is_empty() {
      letters.push(Letter { body, follows_space })
      follows_space = false
    } else if not letters.is_empty() and font.accent(char) is some(accent) {
      letters[letters.size - 1].accents.push(accent)
    }
  }

  letters
}

// The least and the most that any point measures.
fn span(strokes: [List<Point>], measure: fn(Point) -> F64) -> (F64, F64) {
  measures = strokes.flat_map(stroke => stroke.map(point => measure(point)))
  (measures.min() else 0.0, measures.max() else 0.0)
}
