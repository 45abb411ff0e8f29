// Reads a puzzle back from the page's SVG, as a player would see it.
import test_tabs { BrowserTab, css }
import ./hands { gauges }
import ./pictures/marks { marks_of }
import ./pictures/shapes { degrees, outline, polygon }
import ./rules/grid { Dot, Segment, segments_along }
import ./rules/puzzle { Puzzle }
import ./words { describe_shift }

// Reads "80 40", which has to be exactly on a dot.
fn dot_at(place: Str) -> Dot {
  [some(x), some(y)] = place.words().list().map(word => word.to_int()) else panic("bad place")
  expect x % 40 == 0 and y % 40 == 0
  Dot(x / 40, y / 40)
}

// Reads a path such as "M0 0L40 0M80 40h0".
pub fn lines_of(tab: BrowserTab, selector: Str) -> List<List<Dot>> {
  path = tab.attribute(css(selector), "d") else panic("{selector} has no path")
  path.replace("h0", "").split('M').list()[1..].map(line => line.split('L').list().map(dot_at))
}

// The dots of a path's first line, in the form that `draw` takes.
pub fn pairs_of(tab: BrowserTab, selector: Str) -> List<(Int, Int)> {
  lines_of(tab, selector)[0].map(dot => (dot.x, dot.y))
}

// The segments of the monogram that's drawn in a picture.
pub fn target_in(tab: BrowserTab, picture: Str) -> Set<Segment> {
  var segments = List<Segment>()
  for i in 0..tab.count(css("{picture} .letter")) {
    lines = lines_of(tab, "{picture} .letter-{i} .wash")
    expect lines_of(tab, "{picture} .letter-{i} .edge") == lines
    expect tab.is_visible(css("{picture} .letter-{i} .wash"))
    segments.append(lines.flat_map(line => segments_along(line)))
  }

  Set.of(segments)
}

// The segments of the stroke and of its twins.
pub fn ink_on_board(tab: BrowserTab) -> Set<Segment> {
  var lines = lines_of(tab, "#board .stroke")
  for n in 1..=tab.count(css(".twin")) { lines.append(lines_of(tab, ".twin:nth-child({n})")) }

  Set.of(lines.flat_map(line => segments_along(line)))
}

// For a board on which nothing has been drawn yet.
pub fn expect_board_shows(tab: BrowserTab, puzzle: Puzzle) {
  dots = lines_of(tab, "#board .dots").flat_map(line => line)
  (x, y) = (puzzle.sheet.x, puzzle.sheet.y)
  expect dots.all(dot => puzzle.sheet.has(dot))
  expect Set.of(dots).size == (x.high - x.low + 1) * (y.high - y.low + 1)
  expect target_in(tab, "#board") == puzzle.figure
  expect gauges(tab) == ["{puzzle.ink} of {puzzle.ink} drops", "0 of {puzzle.figure.size} steps"]

  marks = marks_of(puzzle)
  expect tab.count(css(".crystal")) == puzzle.slabs.size
  expect tab.count(css(".mark")) == puzzle.slabs.size
  for i, slab in puzzle.slabs {
    crystal = ".crystal.tint-{i}"
    expect tab.attribute(css("{crystal} .body"), "d") == polygon(outline(slab))
    expect tab.texts(css(".slabs li.tint-{i} span")) == [describe_shift(slab.shift)]
    turn = "rotate({degrees(slab.shift).to_fixed(0)})"
    expect tab.attribute(css(".slabs .tint-{i} path"), "transform") == turn

    // Its mark is on the page, and again beside its offset.
    letter = "ABCDEFG"[i..i + 1]
    place = "[transform='translate({marks[i].place.x * 20}.0 {marks[i].place.y * 20}.0)']"
    expect tab.texts(css("#board {place} text")) == [letter]
    expect tab.texts(css(".slabs li.tint-{i} text")) == [letter]
    expect tab.count(css(".mark-{i} .tie")) == if marks[i].tied_to is none { 0 } else { 1 }

    // There's an arrow at each dot that the slab doubles, and at no other.
    arrows = dots.filter(dot => slab.is_over(dot)).map(dot => {
      "{crystal} .grain[transform='translate({dot.x * 40}.0 {dot.y * 40}.0) {turn}']"
    })

    expect tab.count(css(arrows.join(", "))) == arrows.size
    expect tab.count(css("{crystal} .grain")) == arrows.size
  }
}
