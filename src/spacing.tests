fn level(at: Int) -> Position { Position { bottom: at, top: at } }

fn levels(boundaries: [Int], spacings: [Length]) -> List<Int> {
  place(boundaries.map(at => level(at)), spacings, 16).map(bar => bar.bottom)
}

test "a zone gets the fewest bars that keep to its spacing, spread evenly" {
  expect levels([0, 600], [200]) == [0, 200, 400, 600]
  expect levels([0, 601], [200]) == [0, 150, 300, 450, 601]
  expect levels([-50, 50], [200]) == [-50, 50]
}

test "two zones share the bar on their boundary" {
  expect levels([0, 200, 800], [100, 300]) == [0, 100, 200, 500, 800]
}

test "the wider end of a tapered face sets the number of bars" {
  bars = place([level(0), Position { bottom: 300, top: 600 }], [200], 16)
  expect bars.map(bar => (bar.bottom, bar.top)) == [(0, 0), (100, 200), (200, 400), (300, 600)]
}

test "bars that would run into each other are refused" {
  expect levels([0, 15], [100]) fails Crowded {}
  expect levels([0, 100], [15]) fails Crowded {}
  expect levels([100, 0], [100]) fails Crowded {}
  expect place([level(0), Position { bottom: 2000, top: 300 }], [100], 16) fails Crowded {}
}
