const left = Bend { angle: 90, radius: 32, allowance: -30 }
const hook = Bend { angle: 180, radius: 32, allowance: 40 }

fn bar(legs: List<Int>, bends: List<Bend>) -> Shape { Shape { diameter: 16, legs, bends } }

test "the cut length is the legs plus the allowances" {
  expect bar([300, 2000, 500], [left, hook]).cut_length() == 2810
}

test "a part keeps the bends that are inside it" {
  whole = bar([300, 2000, 500], [left, hook])
  expect whole.part(0, 2810) == whole
  expect whole.part(0, 1270) == bar([300, 1000], [left])
  expect whole.part(770, 2810) == bar([1500, 500], [hook])
  expect whole.part(770, 1270) == bar([500], [])
}
