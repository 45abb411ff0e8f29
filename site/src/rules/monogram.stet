// An alphabet that can be drawn from dot to dot, and monograms that are made of it.
import text_search
import ./grid { Dot, Segment, line_through, segments_along }

// A letter is four steps wide and six high. Its lines have commas between them, and each is a
// list of corners, where "46" is the dot at x = 4 and y = 6. The shapes of H, I, K, X and Y
// were chosen so that every pair of letters can be made into a puzzle.
pub table Letter | corners: Str {
  a              | "06 02 20 42 46, 04 44"
  b              | "03 33 44 45 36 06 00 30 41 42 33"
  c              | "41 30 10 01 05 16 36 45"
  d              | "00 20 42 44 26 06 00"
  e              | "40 00 06 46, 03 33"
  f              | "40 00 06, 03 33"
  g              | "41 30 10 01 05 16 36 45 43 23"
  h              | "00 06, 40 46, 02 42"
  i              | "00 40, 20 26, 06 46"
  j              | "20 40 45 36 16 05 04"
  k              | "00 06, 40 04, 22 44 46"
  l              | "00 06 46"
  m              | "06 00 22 40 46"
  n              | "00 06, 01 45, 40 46"
  o              | "10 30 41 45 36 16 05 01 10"
  p              | "06 00 30 41 42 33 03"
  q              | "10 30 41 44 26 16 05 01 10, 24 46"
  r              | "06 00 30 41 42 33 03, 13 46"
  s              | "41 30 10 01 02 13 33 44 45 36 16 05"
  t              | "00 40, 20 26"
  u              | "00 05 16 36 45 40"
  v              | "00 04 26 44 40"
  w              | "00 06 24 46 40"
  x              | "00 22 24 46, 40 22, 24 06"
  y              | "00 02 24 42 40, 24 26"
  z              | "00 40 41 05 06 46"
}

// A letter with its top left corner at a dot.
pub data Initial { letter: Letter, at: Dot }

pub fn Initial.new(letter: Letter, x: Int, y: Int) -> Initial { Initial { letter, at: Dot(x, y) } }

pub fn Initial.lines(self) -> List<List<Dot>> {
  var lines = List<List<Dot>>()
  for part in @letter.corners.split(',') {
    corners = part.words().list().map(xy => (@at.x + Int(xy[0] - '0'), @at.y + Int(xy[1] - '0')))
    lines.push(line_through(corners))
  }

  lines
}

pub fn Initial.dots(self) -> List<Dot> { @lines().flat_map(line => line) }

pub fn Initial.segments(self) -> List<Segment> { @lines().flat_map(line => segments_along(line)) }

pub data Monogram { initials: List<Initial> }

// A segment that two letters share counts once.
pub fn Monogram.figure(self) -> Set<Segment> {
  Set.of(@initials.flat_map(initial => initial.segments()))
}

pub fn Monogram.spelling(self) -> Text { spell(@initials.map(initial => initial.letter)) }

// As in "A. L."
pub fn Monogram.title(self) -> Text {
  @initials.map(initial => "{spell([initial.letter])}.").join(" ")
}

pub fn spell(letters: [Letter]) -> Text {
  letters.map(letter => letter.name.upper_ascii()).join("")
}

// Reads "AL", "a.l." or "Ada Lovelace". Returns none unless there are two or three initials.
pub fn initials_of(name: Str) -> List<Letter>? {
  words = text_search.fold(name).replace(".", " ").words().list().map(word => word.chars.list())
  firsts = if words is [only] { only } else { words.map(word => word[0]) }
  if not (2 <= firsts.size <= 3) { return none }

  var letters = List<Letter>()
  for first in firsts { letters.push(try Letter.from_name("{first}")) }

  letters
}
