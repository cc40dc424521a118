import ./shapes { Angle, Bend }

fn bar(legs: List<Int>, angles: [Angle]) -> Shape {
  Shape {
    diameter: 16,
    legs,
    bends: angles.map(angle => Bend { angle, radius: 32, allowance: -30 }),
  }
}

fn marks_of(bars: [Shape]) -> List<Int> {
  var marks = Marks(), numbers = List<Int>()
  for shape in bars { numbers.push(marks.assign(shape)) }
  numbers
}

test "a bar has one mark, described from either end and either way up" {
  expect marks_of([
    bar([300, 2000, 500], [90, 135]),
    bar([500, 2000, 300], [-135, -90]),
    bar([500, 2000, 300], [135, 90]),
    bar([300, 2000, 500], [-90, -135]),
  ]) == [1, 1, 1, 1]
}

test "bars that only look alike get their own marks" {
  u_bar = bar([300, 2000, 500], [90, 135])
  expect marks_of([
    u_bar,
    bar([300, 2000, 500], [90, -135]),  // a Z
    bar([300, 2000, 500], [135, 90]),   // the bends are swapped, and the legs aren't
    bar([2000, 300, 500], [90, 135]),
    Shape { ..u_bar, diameter: 20 },
    u_bar,
  ]) == [1, 2, 3, 4, 5, 1]
}
