fn axis(levels: (Int, Int), bottom: (Int, Int), top: (Int, Int)) -> Axis {
  Axis {
    levels: Span { start: levels.0, end: levels.1 },
    bottom: Point { x: bottom.0, y: bottom.1 },
    top: Point { x: top.0, y: top.1 },
  }
}

fn are_close(a: Axis, b: Axis) -> Bool {
  expect a.comes_within(b, 64) == b.comes_within(a, 64)
  a.comes_within(b, 64)
}

test "bars that are far apart at both ends may pass each other in between" {
  (distance, expected) = each((63, true), (64, false))
  leaning = axis((0, 1000), (-500, distance), (500, distance))
  expect are_close(axis((0, 1000), (0, 0), (0, 0)), leaning) == expected
}

test "bars are compared only at the levels that both reach" {
  // This one is 64 from the pier's axis at level 936, and on it at level 1000.
  leaning = axis((-1000, 1000), (2000, 0), (0, 0))
  expect not are_close(leaning, axis((500, 936), (0, 0), (0, 0)))
  expect are_close(leaning, axis((500, 937), (0, 0), (0, 0)))
  expect are_close(leaning, axis((999, 3000), (0, 0), (0, 0)))
  expect not are_close(leaning, axis((1000, 3000), (0, 0), (0, 0)))
}
