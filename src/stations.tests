import ./units { Length }
import ./zones { Offset, Zone }

// Returns the diameters of a chain's bars. Each boundary is given at the bars' bottoms and tops.
fn diameters(boundaries: [(Int, Int)], sizes: [Length], spacing: Length = 100) -> List<Int> {
  chain = Chain {
    boundaries: boundaries.map(_ => Offset { anchor: :start, distance: 0 }),
    zones: sizes.map(diameter => Zone {
      size: BarSize { diameter, overlap: 1, bends: [] },
      spacing,
    }),
  }

  of_chain(chain, boundaries.map(((bottom, top)) => Position { bottom, top }))
    .map(station => station.size.diameter)
}

test "a thick zone that's merged between two thin bars isn't lost" {
  expect diameters([(0, 0), (240, 240), (260, 260), (500, 500)], [16, 32, 16])
    == [16, 16, 32, 32, 16, 16]
}

test "a merged zone's bars go on to the first one that's past it" {
  expect diameters([(0, 0), (250, 250), (240, 240), (500, 500)], [32, 16, 16])
    == [32, 32, 32, 32, 16, 16]
}

test "a zone that's squeezed out altogether asks for no bars" {
  expect diameters([(0, 0), (260, 260), (240, 240), (500, 500)], [16, 32, 16]) == [16; 6]
}

test "a fanned bar is as thick as a zone that only its top is in, or only its bottom" {
  (wide, narrow) = ([0, 250, 260, 800], [0, 250, 260, 400])
  expected = [32, 32, 32, 32, 32, 32, 16, 16, 16]
  expect diameters(List.filled_by(4, i => (wide[i], narrow[i])), [32, 16, 16]) == expected
  expect diameters(List.filled_by(4, i => (narrow[i], wide[i])), [32, 16, 16]) == expected
}

test "a fanned bar is as thick as a zone that it crosses between its ends" {
  // The zone is between bars 4 and 5 at the bottom, and between bars 9 and 10 at the top.
  expect diameters([(0, 0), (340, 340), (350, 350), (1000, 400)], [16, 32, 16])
    == [16, 16, 16, 32, 32, 32, 32, 32, 32, 32, 16]
}
