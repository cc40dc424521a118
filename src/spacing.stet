// Spreads bars over a chain of spacing zones.
import ./units { Length }

// Where a bar crosses the line that its zones are measured on. Vertical bars fan out on a tapered
// face, so each end has its own distance. For a horizontal bar, both are its level.
pub data Position { bottom: Int, top: Int }

pub fn at_level(level: Int) -> Position { Position { bottom: level, top: level } }

// The zones leave too little room: bars would run into each other.
pub data Crowded {}

spec fn is_at_least(distance: Int, from: Position, to: Position) -> Bool {
  to.bottom - from.bottom >= distance and to.top - from.top >= distance
}

spec fn is_at_most(distance: Int, from: Position, to: Position) -> Bool {
  to.bottom - from.bottom <= distance and to.top - from.top <= distance
}

// Whether the gap between two bars reaches into a zone, at either end of the bars.
spec fn reaches_into(from: Position, to: Position, start: Position, end: Position) -> Bool {
  (from.bottom < end.bottom and start.bottom < to.bottom)
    or (from.top < end.top and start.top < to.top)
}

spec fn keeps_to(bars: [Position], boundaries: [Position], spacings: [Length]) -> Bool {
  boundaries.size > spacings.size and every i in 1..bars.size {
    every zone in 0..spacings.size {
      if reaches_into(bars[i - 1], bars[i], boundaries[zone], boundaries[zone + 1]) {
        is_at_most(spacings[zone], bars[i - 1], bars[i])
      }
    }
  }
}

// Whether this many equal gaps keep to a spacing at the wider end, and hold bars at the narrower.
spec fn fits(gaps: Int, from: Position, to: Position, spacing: Int, thickness: Int) -> Bool {
  gaps >= 1 and is_at_least(gaps * thickness, from, to) and is_at_most(gaps * spacing, from, to)
}

spec fn fewest_gaps(from: Position, to: Position, spacing: Length) -> Int {
  (max(to.bottom - from.bottom, to.top - from.top) + spacing - 1) / spacing
}

spec fn can_fill(from: Position, to: Position, spacing: Length, thickness: Length) -> Bool {
  fits(fewest_gaps(from, to, spacing), from, to, spacing, thickness)
}

proof fn fewer_gaps_fit(
  gaps: Int,
  from: Position,
  to: Position,
  close: Length,
  wide: Length,
  thickness: Length,
) {
  require close <= wide
  claim if fits(gaps, from, to, close, thickness) { can_fill(from, to, wide, thickness) }
}

// Returns how far along a length the end of its `index`th equal gap is.
fn share(length: Int, index: Int, gaps: Int) -> Int {
  require length >= 0, 0 <= index <= gaps, gaps >= 1

  length * index / gaps
}

proof fn shares_are_even(length: Int, index: Int, gaps: Int, least: Int, most: Int) {
  require 0 <= index < gaps, 0 <= least * gaps <= length <= most * gaps
  claim least <= length * (index + 1) / gaps - length * index / gaps <= most
}

// Returns the fewest evenly spread bars that fill one zone, with a bar on each of its boundaries.
fn fill(start: Position, end: Position, spacing: Length, thickness: Length) -> List<Position> {
  claim succeeds == can_fill(start, end, spacing, thickness)
  claim if succeeds { result.size == fewest_gaps(start, end, spacing) + 1 }
  claim if succeeds {
    result.size >= 2 and result[0] == start and result[result.size - 1] == end
  }

  claim if succeeds {
    every i in 1..result.size {
      is_at_least(thickness, result[i - 1], result[i])
        and is_at_most(spacing, result[i - 1], result[i])
    }
  }

  claim if succeeds {
    every bar in result { is_at_least(0, start, bar) and is_at_least(0, bar, end) }
  }

  bottom = end.bottom - start.bottom
  top = end.top - start.top
  if min(bottom, top) < thickness { fail Crowded {} }
  gaps = max(bottom, top).ceil_div(spacing)
  if min(bottom, top) < thickness * gaps { fail Crowded {} }

  var bars: List<Position> = [start]
  for index in 0..gaps {
    invariant bars[index].bottom == start.bottom + bottom * index / gaps
    invariant bars[index].top == start.top + top * index / gaps

    proof shares_are_even(bottom, index, gaps, thickness, spacing)
    proof shares_are_even(top, index, gaps, thickness, spacing)
    bars.push(Position {
      bottom: start.bottom + share(bottom, index + 1, gaps),
      top: start.top + share(top, index + 1, gaps),
    })
  }

  bars
}

spec fn has_room(from: Position, to: Position, spacing: Length, thickness: Length) -> Bool {
  is_at_least(2 * thickness, from, to) and can_fill(from, to, spacing, thickness)
}

// Whether `to` is far enough past `from` for a bar on each, with a bar's thickness between them,
// and for the narrower end to hold all the bars that the wider end may need.
fn leaves_room(from: Position, to: Position, spacing: Length, thickness: Length) -> Bool {
  claim result == has_room(from, to, spacing, thickness)

  (bottom, top) = (to.bottom - from.bottom, to.top - from.top)
  min(bottom, top) >= thickness * max(2, max(bottom, top).ceil_div(spacing))
}

spec fn is_roomy(boundaries: [Position], spacings: [Length], thickness: Length) -> Bool {
  boundaries.size > spacings.size and every i, spacing in spacings {
    has_room(boundaries[i], boundaries[i + 1], spacing, thickness)
  }
}

fn every_zone_has_room(boundaries: [Position], spacings: [Length], thickness: Length) -> Bool {
  require boundaries.size == spacings.size + 1
  claim result == is_roomy(boundaries, spacings, thickness)
  claim if result {
    every j in 0..boundaries.size {
      every i in 0..j { is_at_least(2 * thickness, boundaries[i], boundaries[j]) }
    }
  }

  for zone, spacing in spacings {
    if not leaves_room(boundaries[zone], boundaries[zone + 1], spacing, thickness) { return false }
  }

  true
}

// On a short pier or a narrow face, a boundary that's measured from one end can meet or pass one
// that's measured from the other. Such a boundary is dropped, and the zones on its two sides are
// filled as one. The ends of the chain always stay.
pub fn is_squeezed_out(
  boundaries: [Position],
  spacings: [Length],
  thickness: Length,
  index: Size,
) -> Bool {
  require boundaries.size == spacings.size + 1, index < boundaries.size
  claim if index == 0 or index == spacings.size {
    not result
  } else if not result {
    (every i in 0..index { is_at_least(2 * thickness, boundaries[i], boundaries[index]) })
      and every i in index + 1..boundaries.size {
        is_at_least(2 * thickness, boundaries[index], boundaries[i])
      }
  }

  // A boundary is dropped only if some zone lacks room, and it's too near another boundary.
  claim if is_roomy(boundaries, spacings, thickness) {
    not result
  } else if 0 < index < spacings.size and spacings.min() is some(closest) {
    result
      == not ((every i in 0..index {
        has_room(boundaries[i], boundaries[index], closest, thickness)
      })
        and every i in index + 1..boundaries.size {
          has_room(boundaries[index], boundaries[i], closest, thickness)
        })
  }

  if index == 0 or index == spacings.size { return false }
  if every_zone_has_room(boundaries, spacings, thickness) { return false }

  // Any zones might now be merged, so a boundary has to leave room for the closest spacing.
  closest = spacings.min() else panic("there are zones on both sides")
  for i, other in boundaries {
    if i < index and not leaves_room(other, boundaries[index], closest, thickness) { return true }
    if i > index and not leaves_room(boundaries[index], other, closest, thickness) { return true }
  }

  false
}

// Returns the spacing that each zone is filled at, which is the closest of those it's merged with.
pub fn merged_spacings(
  boundaries: [Position],
  spacings: [Length],
  thickness: Length,
) -> List<Length> {
  require boundaries.size == spacings.size + 1
  claim result.size == spacings.size and every i, spacing in spacings { result[i] <= spacing }

  var merged = List<Length>()
  for to in 1..boundaries.size {
    if is_squeezed_out(boundaries, spacings, thickness, to) { continue }
    closest = spacings[merged.size..to].min() else panic("a zone ends at this boundary")
    merged.grow_to(to, closest)
  }

  merged
}

// Returns the bars of a chain of zones, in order. Zone i lies between boundaries i and i + 1.
// `thickness` is the diameter of the thickest bar. A chain that ends where it starts is one bar.
pub fn place(boundaries: [Position], spacings: [Length], thickness: Length) -> List<Position> {
  require boundaries.size == spacings.size + 1

  // A chain is never refused if each of its zones has room.
  claim if is_roomy(boundaries, spacings, thickness) { succeeds }

  // Nor is it if bars at its closest spacing would fit from one end to the other,
  // wherever its other boundaries fall.
  claim every count: Int {
    if spacings.min() is some(closest)
        and fits(count, boundaries[0], boundaries[spacings.size], closest, thickness) {
      succeeds
    }
  }

  // Each boundary that isn't squeezed out has a bar.
  claim if succeeds and boundaries[0] != boundaries[spacings.size] {
    every i, boundary in boundaries {
      is_squeezed_out(boundaries, spacings, thickness, i) or result.has(boundary)
    }
  }

  // The bars run from the first boundary to the last.
  claim if succeeds {
    result.size >= 1
      and result[0] == boundaries[0]
      and result[result.size - 1] == boundaries[spacings.size]
  }

  // No gap exceeds the spacing of any zone that it reaches into.
  claim if succeeds { keeps_to(result, boundaries, spacings) }

  // No bar is doubled, or even runs into the one before it.
  claim if succeeds {
    every i in 1..result.size { is_at_least(thickness, result[i - 1], result[i]) }
  }

  var bars: List<Position> = [boundaries[0]], from = 0
  if boundaries[spacings.size] == boundaries[0] { return bars }

  spec tightest = spacings.min() else thickness
  for to in 1..boundaries.size {
    invariant 0 <= from < to and (to < boundaries.size or from == spacings.size)
    invariant bars.size >= 1 and bars[bars.size - 1] == boundaries[from]

    invariant if is_roomy(boundaries, spacings, thickness) { to == from + 1 }
    invariant from == 0
      or is_roomy(boundaries, spacings, thickness)
      or every i in from + 1..boundaries.size {
        has_room(boundaries[from], boundaries[i], tightest, thickness)
      }

    // A boundary that's kept has all earlier zones behind it.
    invariant from == spacings.size
      or every i in 0..=from { is_at_least(0, boundaries[i], boundaries[from]) }

    // And it has all later ones ahead, so a gap can only reach into those that were merged to fill
    // it.
    invariant from == 0
      or every i in from..boundaries.size { is_at_least(0, boundaries[from], boundaries[i]) }

    if is_squeezed_out(boundaries, spacings, thickness, to) { continue }
    closest = spacings[from..to].min() else panic("a zone ends at this boundary")

    // A boundary that's kept has room on both sides, so only a merge of the whole chain can fail.
    spec (start, end) = (boundaries[from], boundaries[to])
    proof fewer_gaps_fit(
      fewest_gaps(start, end, tightest),
      start,
      end,
      tightest,
      closest,
      thickness,
    )

    // The bar on the zone's first boundary is already there.
    bars.extend(fill(boundaries[from], boundaries[to], closest, thickness)[1..])
    from = to
  }

  bars
}
