// Sets a typed message in the font, as large as it will go on the board.
import unicode
import unicode/wrapping
import ./board
import ./font { cap_height }
import ./geometry { Point }

// These are in the font's units.
const letter_gap = 3.2
const word_gap = 9.5
const line_height = 18.0
const gap_beside_accent = 1.9
const gap_between_accented_lines = 4.0
const second_accent_shift = 4.2
const second_accent_overhang = 1.0  // This is how far its middle may be past the end of its letter.

// These are in meters.
const most_width = F64(board.width) - 80.0
const most_height = F64(board.height) - 140.0         // This leaves room for accents.
const furthest_accent = F64(board.width) / 2.0 - 1.0  // This is from the middle of the board.
const tallest_letter = 220.0
const smallest_clear_letter = 60.0

pub data Lettering {
  strokes: List<List<Point>> = [],
  // The message as it will be flown, a line at a time.
  lines: List<Text> = [],
  // The characters that the font doesn't have, each just once.
  left_out: List<Text> = [],
  // In meters.
  letter_height: F64 = tallest_letter,
}

// Whether the letters are so small that the smoke will blur them.
pub fn Lettering.is_cramped(self) -> Bool { @letter_height < smallest_clear_letter }

// Some letters side by side, in the font's units.
data Row { strokes: List<List<Point>> = [], width: F64 = 0.0, has_accents: Bool = false }

// The room that a word or a line takes. `top` and `bottom` are from the top of a plain capital.
data Bounds { width: F64, top: F64, bottom: F64, has_accents: Bool }

pub fn set(message: Str) -> Lettering {
  (spelled, left_out) = spell(message)
  (lines, fitted_scale) = best_fit(spelled)
  rows = lines.map(line => row_of(line))
  scale = min(fitted_scale, furthest_accent / (rows.map(row => row.reach()).max() else 0.0))
  drops = drops_of(rows.map(row => row.bounds()))
  top = (F64(board.height) - height_of(drops) * scale) / 2.0

  var strokes = List<List<Point>>()
  for i, row in rows {
    left = (F64(board.width) - row.width * scale) / 2.0
    corner = Point { x: left, y: top + drops[i] * scale }
    strokes.append(row.strokes.map(stroke => stroke.map(point => corner + point * scale)))
  }

  Lettering { strokes, lines, left_out, letter_height: cap_height * scale }
}

// Returns the message in capitals, and the characters that had to be left out of it.
fn spell(message: Str) -> (Text, List<Text>) {
  var spelled = "", left_out = List<Text>()
  for grapheme in unicode.graphemes(message) {
    // A mark that follows a space is in the same grapheme, but the space still ends a word.
    if grapheme.char_list().any(char => char.is_space()) {
      spelled.add(if grapheme.has('\n') { "\n" } else { " " })
    }

    typed = unicode.trim(grapheme)
    if typed.char_list().all(char => unicode.is_default_ignorable(char)) { continue }

    capital = unicode.upper(typed)
    if is_in_font(capital) {
      spelled.add(capital)
    } else if not left_out.has(typed) {
      left_out.push(typed)
    }
  }

  (spelled, left_out)
}

// A letter with an accent that the font lacks would be a different letter, so that's left out too.
fn is_in_font(character: Str) -> Bool {
  for char in unicode.nfd(character).chars {
    is_drawn = not font.letter(char).is_empty() or not font.accent(char).is_empty()
    if not is_drawn and not unicode.is_default_ignorable(char) { return false }
  }

  not row_of(character).strokes.is_empty()
}

// Tries narrower and narrower columns, and keeps the first that gives the largest letters. Returns
// its lines, and how many meters a unit of the font can be.
fn best_fit(spelled: Str) -> (List<Text>, F64) {
  var words = Map<Text, Bounds>()
  for word in spelled.words() { words[word] = row_of(word).bounds() }

  var best = List<Text>(), best_scale = 0.0
  for column in reverse 4..60 {
    lines = wrapping
      .at_spaces(spelled, F64(column) * 5.0, word => words.get(word)?.width else word_gap)
      .filter(line => not line.is_blank())
    bounds = lines.map(line => bounds_of(line, words))
    widest = bounds.map(line => line.width).max() else 0.0
    scale = min(
      min(most_width / widest, most_height / height_of(drops_of(bounds))),
      tallest_letter / cap_height,
    )
    if scale > best_scale { (best, best_scale) = (lines, scale) }
  }

  (best, best_scale)
}

fn bounds_of(line: Str, words: Map<Text, Bounds>) -> Bounds {
  parts = line.words().list().map(word => words[word])
  Bounds {
    width: parts.sum(word => word.width + word_gap) - word_gap,
    top: parts.map(word => word.top).min() else 0.0,
    bottom: parts.map(word => word.bottom).max() else 0.0,
    has_accents: parts.any(word => word.has_accents),
  }
}

// How far each line is below the first. Two lines move apart if an accent needs the room.
fn drops_of(lines: [Bounds]) -> List<F64> {
  var drops: List<F64> = [0.0]
  for i in 1..lines.size {
    (upper, lower) = (lines[i - 1], lines[i])
    gap = if upper.has_accents or lower.has_accents { gap_between_accented_lines } else { 0.0 }
    drops.push(drops[i - 1] + max(line_height, upper.bottom + gap - lower.top))
  }

  drops
}

fn height_of(drops: [F64]) -> F64 { drops[drops.size - 1] + cap_height }

fn row_of(text: Str) -> Row {
  var row = Row {}, left = 0.0, ink_ends: F64? = none
  for letter in letters_of(text) {
    if letter.follows_space { left = row.width + word_gap }

    // Letters move apart if an accent would come too near its neighbor.
    (ink_left, ink_right) = span(letter.strokes, point => point.x)
    if ink_ends is some(end) { left = max(left, end + gap_beside_accent - ink_left) }
    row.strokes.append(moved(letter.strokes, left))
    (row.width, ink_ends) = (left + letter.width, left + ink_right)
    if letter.has_accents { row.has_accents = true }
    left += letter.width + letter_gap
  }

  row
}

fn Row.bounds(self) -> Bounds {
  (top, bottom) = span(@strokes, point => point.y)
  Bounds { width: @width, top, bottom, has_accents: @has_accents }
}

// How far it goes from its middle. An accent can hang well beyond the letters' own width.
fn Row.reach(self) -> F64 { span(@strokes, point => (point.x - @width / 2.0).abs()).1 }

// Its strokes include its accents, and its width doesn't. A hat is a circumflex or a breve.
data Letter {
  strokes: List<List<Point>>,
  width: F64,
  follows_space: Bool,
  has_accents: Bool = false,
  has_hat: Bool = false,
}

fn letters_of(text: Str) -> List<Letter> {
  var letters = List<Letter>(), follows_space = false
  for char in unicode.nfd(text).chars {
    strokes = font.letter(char)
    if char == ' ' {
      follows_space = true
    } else if not strokes.is_empty() {
      letters.push(Letter { strokes, width: span(strokes, point => point.x).1, follows_space })
      follows_space = false
    } else if not letters.is_empty() {
      letters[letters.size - 1].add_accent(char)
    }
  }

  letters
}

fn Letter.add_accent(edit self, char: Char) {
  accent = font.accent(char)
  start = accent.first()?.first() else return
  center = if @has_hat and start.y < 0.0 {
    // Vietnamese puts a second accent beside a hat.
    min(@width / 2.0 + second_accent_shift, @width + second_accent_overhang)
  } else {
    // A tail or a horn starts to the right of the middle, where a narrow letter has already ended.
    min(@width / 2.0, @width - start.x)
  }

  @strokes.append(moved(accent, center))
  @has_accents = true
  if char is '\u{302}' | '\u{306}' { @has_hat = true }
}

fn moved(strokes: [List<Point>], x: F64) -> List<List<Point>> {
  strokes.map(stroke => stroke.map(point => point + Point { x }))
}

// The least and the most that any point measures.
fn span(strokes: [List<Point>], measure: fn(Point) -> F64) -> (F64, F64) {
  measures = strokes.flat_map(stroke => stroke.map(point => measure(point)))
  (measures.min() else 0.0, measures.max() else 0.0)
}
