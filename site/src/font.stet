// Capitals drawn with a single line, as a skywriter would. They're 12 units tall, with y pointing
// down, and their curves are as wide as they can be, so that the plane can fly most in one go.
import ./geometry { Point }

pub const cap_height = 12.0

// In an outline, "|" lifts the pen. Two numbers are a point. Six are part of an ellipse: its
// center, its two radii, and the degrees that it runs from and to.
table letter_outline(letter: Char) -> Str {
  'A'                 => "0,12 4.5,0 9,12 | 1.5,8 7.5,8"
  'B'                 => "0,12 0,0 4,3,3,3,-90,90 0,6 | 4,6 4.5,9,3,3,-90,90 0,12"
  'C'                 => "5.5,6,5.5,6,-48,-312"
  'D'                 => "0,12 0,0 3,6,5.8,6,-90,90 0,12"
  'E'                 => "7,0 0,0 0,12 7,12 | 0,6 6,6"
  'F'                 => "7,0 0,0 0,12 | 0,6 6,6"
  'G'                 => "5.5,6,5.5,6,-48,-355 6,6.5"
  'H'                 => "0,0 0,12 | 0,6 8,6 | 8,0 8,12"
  'I'                 => "0,0 0,12"
  'J'                 => "6.4,0 3.2,8.8,3.2,3.2,0,175"
  'K'                 => "0,0 0,12 | 7.5,0 0,7.5 | 2.5,5 8,12"
  'L'                 => "0,0 0,12 7,12"
  'M'                 => "0,12 0,0 5,9 10,0 10,12"
  'N'                 => "0,12 0,0 8,12 8,0"
  'O'                 => "5.5,6,5.5,6,-90,-450"
  'P'                 => "0,12 0,0 4,3.4,3.4,3.4,-90,90 0,6.8"
  'Q'                 => "5.5,6,5.5,6,-90,-450 | 7,8.5 11,12.5"
  'R'                 => "0,12 0,0 4,3.4,3.4,3.4,-90,90 0,6.8 | 3.8,6.8 7.6,12"
  'S'                 => "3.7,3,3.4,3,-25,-270 3.7,9,3.7,3,-90,155"
  'T'                 => "0,0 9,0 | 4.5,0 4.5,12"
  'U'                 => "0,0 4.2,7.8,4.2,4.2,180,0 8.4,0"
  'V'                 => "0,0 4.5,12 9,0"
  'W'                 => "0,0 3,12 6.5,2 10,12 13,0"
  'X'                 => "0,0 8,12 | 8,0 0,12"
  'Y'                 => "0,0 4.2,6.5 8.4,0 | 4.2,6.5 4.2,12"
  'Z'                 => "0,0 8,0 0,12 8,12"
  'Æ'                 => "0,12 6,0 13,0 | 6,0 6,12 13,12 | 3,6 12,6"
  'Œ'                 => "13,0 6,6,6,6,-90,-270 13,12 | 7,0 7,12 | 7,6 12,6"
  'Ø'                 => "5.5,6,5.5,6,-90,-450 | 10.5,0 0.5,12"
  'Ł'                 => "2,0 2,12 9,12 | 0,7.5 5.5,4"
  'Đ' or 'Ð'          => "2,12 2,0 5,6,5.8,6,-90,90 2,12 | 0,6 5.5,6"
  'Þ'                 => "0,0 0,12 | 0,2.8 4,6,3.2,3.2,-90,90 0,9.2"
  '0'                 => "4,4,4,4,0,-180 4,8,4,4,180,0 8,4"
  '1'                 => "0,2.5 3,0 3,12"
  '2'                 => "3.7,3.5,3.5,3.5,-170,40 0,12 7.5,12"
  '3'                 => "3.5,3,3.2,3,-160,90 | 3.5,9,3.5,3,-90,160"
  '4'                 => "6.5,12 6.5,0 0,8.5 8.5,8.5"
  '5'                 => "7,0 1.4,0 3.7,8.2,3.8,3.8,-135,155"
  '6'                 => "5.5,0 3.7,8.3,3.7,3.7,-150,-510"
  '7'                 => "0,0 7.5,0 2.5,12"
  '8'                 => "3.6,2.9,3.1,2.9,90,450 3.6,8.9,3.6,3.1,-90,-450"
  '9'                 => "1.9,12 3.7,3.7,3.7,3.7,30,-330"
  '.'                 => "0,11.8"
  ','                 => "1,11 0,14"
  ':'                 => "0,4.5 | 0,11.8"
  ';'                 => "1,4.5 | 1,11 0,14"
  '!'                 => "0,0 0,8.3 | 0,11.8"
  '¡'                 => "0,0.2 | 0,3.7 0,12"
  '?'                 => "3.3,3.2,3.3,3.2,-170,90 3.3,8.6 | 3.3,11.8"
  '¿'                 => "3.3,0.2 | 3.3,3.4 3.3,8.8,3.3,3.2,-90,-350"
  '\'' or '‘' or '’'  => "0.5,0 0,3.2"
  '"' or '“' or '”'   => "0.5,0 0,3.2 | 3,0 2.5,3.2"
  '-' or '–' or '—'   => "0,6.5 5,6.5"
  '+'                 => "0,6.5 7,6.5 | 3.5,3 3.5,10"
  '='                 => "0,4.5 7,4.5 | 0,8.5 7,8.5"
  '/'                 => "0,12 6,0"
  '('                 => "9,6,9,9,-130,-230"
  ')'                 => "-5.8,6,9,9,-50,50"
  '&'                 => "9.5,12 4.2,2.6,2.6,2.6,140,420 3.4,8.6,3.4,3.4,-120,-320 9,6.5"
  '♥' or '♡' or '❤'   => "6.6,12 3.3,3.6,3.3,3.3,135,350 | 9.9,3.6,3.3,3.3,190,405 6.6,12"
  '★' or '☆' or '⭐'  => "2.4,12 6.3,0 10.2,12 0,4.6 12.6,4.6 2.4,12"
  '☺' or '🙂' or '😊' => "6.4,6,6.4,6.4,-90,-450 | 4.2,3.2 4.2,4.8 | 8.6,3.2 8.6,4.8 | 6.4,6,3.7,3.7,150,30"
  else                => ""
}

// A hat is a circumflex or a breve. It's above its letter too, but moves any later accent aside.
pub type AccentKind = hat | above | below | horn

pub data Accent { kind: AccentKind, strokes: List<List<Point>> }

pub fn Accent.start(self) -> Point { @strokes[0][0] }

// The middle of the letter is at x = 0. An accent that's joined to its letter starts at the joint.
table accent_outline(accent: Char) -> (AccentKind, Str)? {
  '\u{300}' => (:above, "-1.3,-4 1,-2")
  '\u{301}' => (:above, "-1,-2 1.3,-4")
  '\u{302}' => (:hat, "-2.3,-2 0,-4 2.3,-2")
  '\u{303}' => (:above, "-3,-2.2 -1,-3.6 1,-2.2 3,-3.6")
  '\u{304}' => (:above, "-2.5,-2.5 2.5,-2.5")
  '\u{306}' => (:hat, "0,-4.8,2.8,2.8,160,20")
  '\u{307}' => (:above, "0,-2.5")
  '\u{308}' => (:above, "-1.8,-2.5 | 1.8,-2.5")
  '\u{309}' => (:above, "-1,-4.2 1,-3.6 0,-2")
  '\u{30a}' => (:above, "0,-4.2 -1.4,-2.8 0,-1.4 1.4,-2.8 0,-4.2")
  '\u{30b}' => (:above, "-2,-2 -0.5,-4 | 1,-2 2.5,-4")
  '\u{30c}' => (:above, "-2.3,-4 0,-2 2.3,-4")
  '\u{31b}' => (:horn, "4,1.6 6,0.6 6.2,-1.2")
  '\u{323}' => (:below, "0,14.2")
  '\u{326}' => (:below, "0.5,13.4 -0.5,15.4")
  '\u{327}' => (:below, "0.6,12 0.9,13.8 -1,15")
  '\u{328}' => (:below, "3.2,12 2.4,14 4.2,14.8")
  else      => none
}

// Returns no strokes for a character that isn't in the font.
pub fn letter(char: Char) -> List<List<Point>> { strokes_of(letter_outline(char)) }

pub fn is_accent(char: Char) -> Bool { accent_outline(char) is not none }

pub fn accent(char: Char) -> Accent? {
  (kind, outline) = try accent_outline(char)
  Accent { kind, strokes: strokes_of(outline) }
}

// The same strokes, this far to the right.
pub fn moved(strokes: [List<Point>], x: F64) -> List<List<Point>> {
  strokes.map(stroke => stroke.map(point => point + Point { x }))
}

fn strokes_of(outline: Str) -> List<List<Point>> {
  if outline.is_empty() { return [] }
  outline.split('|').list().map(stroke => stroke.words().list().flat_map(points_of))
}

fn points_of(word: Str) -> List<Point> {
  numbers = word.split(',').list().map(number => number.to_float() else panic("not a number"))
  match numbers {
    [x, y] => [Point { x, y }]
    [x, y, wide, tall, from, to] => List.filled_by(ellipse_steps + 1, step => {
      angle = (from + (to - from) * F64(step) / F64(ellipse_steps)).to_radians()
      Point { x: x + wide * angle.cos(), y: y + tall * angle.sin() }
    })
    else => panic("neither a point nor an ellipse")
  }
}

const ellipse_steps = 60
