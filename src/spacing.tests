fn levels(boundaries: [Int], spacings: [Length]) -> List<Int> {
  place(boundaries.map(at => at_level(at)), spacings, 16).map(bar => bar.bottom)
}

test "a zone gets the fewest bars that keep to its spacing, spread evenly" {
  expect levels([0, 600], [200]) == [0, 200, 400, 600]
  expect levels([0, 601], [200]) == [0, 150, 300, 450, 601]
  expect levels([-50, 50], [200]) == [-50, 50]
}

test "two zones share the bar on their boundary" {
  expect levels([0, 200, 800], [100, 300]) == [0, 100, 200, 500, 800]
}

test "the wider end of a tapered face sets the number of bars" {
  bars = place([at_level(0), Position { bottom: 300, top: 600 }], [200], 16)
  expect bars.map(bar => (bar.bottom, bar.top)) == [(0, 0), (100, 200), (200, 400), (300, 600)]
}

test "bars that would run into each other are refused" {
  expect levels([0, 15], [100]) fails Crowded {}
  expect levels([0, 100], [15]) fails Crowded {}
  expect levels([100, 0], [100]) fails Crowded {}
  expect place([at_level(0), Position { bottom: 2000, top: 300 }], [100], 16) fails Crowded {}
}

test "a chain that ends where it starts is one bar" { expect levels([70, 70], [100]) == [70] }

test "end zones that cross on a short pier are filled once, at the closest spacing" {
  expect levels([0, 400, 200, 600], [150, 300, 100]) == [0, 100, 200, 300, 400, 500, 600]
}

test "zones that are merged share their closest spacing, and the others keep their own" {
  boundaries = [0, 400, 200, 1000, 2000].map(at => at_level(at))
  expect merged_spacings(boundaries, [150, 300, 100, 500], 16) == [100, 100, 100, 500]
}

test "end zones that meet, or nearly do, don't double a bar" {
  expect levels([0, 200, 200, 400], [100, 300, 100]) == [0, 100, 200, 300, 400]
  expect levels([0, 200, 231, 431], [100, 300, 100]) == [0, 86, 172, 258, 344, 431]
  expect levels([0, 200, 232, 432], [100, 300, 100]) == [0, 100, 200, 232, 332, 432]
}

test "a boundary past the end is dropped, and the zones before it are kept" {
  expect levels([0, 100, 900, 500], [50, 200, 300]) == [0, 50, 100, 300, 500]
}

test "a zone that a taper narrows too far for its bars is merged" {
  boundaries = [
    at_level(0),
    at_level(400),
    Position { bottom: 1200, top: 440 },
    Position { bottom: 1600, top: 840 },
  ]
  expect place(boundaries, [200, 200, 200], 16).map(bar => bar.top)
    == [0, 105, 210, 315, 420, 525, 630, 735, 840]
}

test "zones that each have room are kept, though the closest spacing wouldn't fit the whole face" {
  boundaries = [at_level(0), at_level(200), Position { bottom: 3200, top: 500 }]
  expect place(boundaries, [100, 1000], 32).map(bar => (bar.bottom, bar.top))
    == [(0, 0), (100, 100), (200, 200), (1200, 300), (2200, 400), (3200, 500)]
}

type Spot = Int where -2000 <= it <= 2000
type Roomy = Int where 32 <= it <= 400

test "a pier of any height is filled, wherever its boundaries fall" (
  zones: List<(Roomy, Spot)>,
  last: Roomy,
  extra: u16,
) {
  height = 16 + Int(extra)
  var boundaries: List<Int> = [0], spacings = List<Length>()
  for (spacing, end) in zones {
    spacings.push(spacing)
    boundaries.push(if end < 0 { height + end } else { end })
  }

  spacings.push(last)
  boundaries.push(height)
  expect levels(boundaries, spacings).last() == height
}
