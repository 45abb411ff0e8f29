// The dots of the page, and the short segments that join neighboring dots.

// x counts dots to the right, and y counts them down the page.
pub data Dot { x: Int, y: Int }

// A move by a whole number of dots.
pub data Shift { right: Int, down: Int }

pub fn Dot.new(x: Int, y: Int) -> Dot { Dot { x, y } }

pub fn Shift.new(right: Int, down: Int) -> Shift { Shift { right, down } }

pub fn Dot.moved(self, shift: Shift) -> Dot { Dot(@x + shift.right, @y + shift.down) }

pub fn Dot.shift_to(self, other: Dot) -> Shift { Shift(other.x - @x, other.y - @y) }

// Each dot has eight neighbors, as a king does in chess.
pub fn Dot.is_beside(self, other: Dot) -> Bool {
  claim result == (max((other.x - @x).abs(), (other.y - @y).abs()) == 1)

  self != other and -1 <= other.x - @x <= 1 and -1 <= other.y - @y <= 1
}

fn Dot.is_before(self, other: Dot) -> Bool { @y < other.y or (@y == other.y and @x < other.x) }

// Its ends are kept in reading order, so a segment is the same whichever way the pen went.
pub type Segment { pub readonly from: Dot, pub readonly to: Dot }
  claim @from.is_beside(@to) and @from.is_before(@to)

pub fn Segment.between(a: Dot, b: Dot) -> Segment {
  require a.is_beside(b)
  claim (result.from, result.to) == (a, b) or (result.from, result.to) == (b, a)

  if a.is_before(b) { Segment { from: a, to: b } } else { Segment { from: b, to: a } }
}

pub proof fn direction_makes_no_difference(a: Dot, b: Dot) {
  require a.is_beside(b)
  claim Segment.between(a, b) == Segment.between(b, a)
}

pub fn Segment.moved(self, shift: Shift) -> Segment {
  claim result.from.x == @from.x + shift.right and result.from.y == @from.y + shift.down
  claim result.to.x == @to.x + shift.right and result.to.y == @to.y + shift.down

  Segment { from: @from.moved(shift), to: @to.moved(shift) }
}

// Whether a pen could visit these dots in turn without leaving the paper.
pub fn is_unbroken(dots: [Dot]) -> Bool {
  every i in 1..dots.size { dots[i - 1].is_beside(dots[i]) }
}

pub fn segments_along(dots: [Dot]) -> List<Segment> {
  require is_unbroken(dots)
  claim result.size == max(dots.size - 1, 0)
  claim every i in 0..result.size { result[i] == Segment.between(dots[i], dots[i + 1]) }

  List.filled_by(max(dots.size - 1, 0), i => Segment.between(dots[i], dots[i + 1]))
}

// The dots from one to another, with both ends. If it has to bend, it takes the diagonal first.
pub fn line(from: Dot, to: Dot) -> List<Dot> {
  var dots: List<Dot> = [from], at = from
  while at != to {
    at = at.moved(Shift((to.x - at.x).clamp(-1, 1), (to.y - at.y).clamp(-1, 1)))
    dots.push(at)
  }

  dots
}

// Every dot on a line that goes from each of these corners to the next.
pub fn line_through(corners: [(Int, Int)]) -> List<Dot> {
  var dots = List<Dot>()
  for (x, y) in corners {
    corner = Dot(x, y)
    from = dots.pop() else corner
    dots.append(line(from, corner))
  }

  dots
}
