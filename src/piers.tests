import ./outline { Mistake }

fn pier_of(text: Str) -> Pier { read(outline.read(text).children()[0]) }

test "faces taper evenly, and carry on past the ends" {
  pier = pier_of("pier P1 standard height 10000 base 3000 x 2000 top 2000 x 1800")
  expect Face.all.map(face => pier.face_width(face, 5000) else 0) == [2500, 1900, 2500, 1900]
  expect pier.face_width(:front, -1000) == 3100
  expect pier.face_width(:front, 30_000) is none
}

test "cover is measured square to a sloping face" {
  pier = pier_of("pier P1 squat height 4000 base 8000 x 2000 top 2000 x 2000")
  expect pier.inset(:left, 40) == 50
  expect pier.inset(:front, 40) == 40
}

test "a pier needs all of its sizes" {
  expect pier_of("pier P1 standard height 10000 base 3000 x 2000") fails Mistake { line: 1, .. }
  expect pier_of("pier P1 standard height 0 base 1 x 1 top 1 x 1") fails Mistake { line: 1, .. }
}
