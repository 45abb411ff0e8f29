import ./samples { along }

test "each letter fills its height, keeps to its box and repeats no segment" {
  initial = Initial(Letter.all[each(0..26)], 0, 0)
  dots = initial.dots()
  expect dots.all(dot => 0 <= dot.x <= 4)
  expect dots.map(dot => dot.y).min() == 0 and dots.map(dot => dot.y).max() == 6
  expect Set.of(initial.segments()).size == initial.segments().size
}

expect Initial(:l, 2, 1).segments() == along([(2, 1), (2, 7), (6, 7)])

test "two letters can share a stem" {
  monogram = Monogram { initials: [Initial(:h, 0, 0), Initial(:l, 4, 0)] }
  expect monogram.spelling() == "HL"
  expect monogram.figure().size == 20
}

test "initials can be written in several ways" {
  expect initials_of(each("EM", "em", " E.M. ", "e m", "Étienne  Malus")) == some([:e, :m])
  expect initials_of("J. S. Bach") == some([:j, :s, :b])
}

test "anything but two or three letters is refused" {
  expect initials_of(each("", " . ", "A", "ABCD", "A B C D", "R2", "李 白")) is none
}
