// Gives each of a chain's bars its place and its diameter.
import ./fitting { Misfit }
import ./spacing { Position }
import ./steel { BarSize }
import ./zones { Chain }

// A place that a chain of zones has given to a bar.
pub data Station { at: Position, size: BarSize, is_on_boundary: Bool }

// A level that's `above` parts from the bottoms of the bars, and `below` parts from their tops.
data Height { above: Size, below: Size } where above > 0 or below > 0

// Where a position is at that level, multiplied by the number of parts.
spec fn Height.of(self, at: Position) -> Int { at.bottom * @below + at.top * @above }

// Whether, at that level, a bar is in a zone or a gap on either side of it reaches into the zone.
spec fn meets(height: Height, bars: [Position], i: Int, zone: (Position, Position)) -> Bool {
  at = bars.get(i) else return false
  (before, after) = (bars.get(i - 1) else at, bars.get(i + 1) else at)
  (start, end) = (height.of(zone.0), height.of(zone.1))
  start <= height.of(at) <= end
    or (start <= end and height.of(before) < end and start < height.of(after))
}

// `boundaries` is where the chain's boundaries fall in this pier.
pub fn of_chain(chain: Chain, boundaries: [Position]) -> List<Station> {
  require boundaries.size == chain.zones.size + 1

  // The bars are just those that the chain's spacings give.
  claim if spacing.place(boundaries, chain.spacings(), chain.thickest()) returns placed {
    succeeds and result.map(station => station.at) == placed
  }

  // No bar is thinner than a zone that it meets at any level.
  claim if succeeds {
    every i, station in result {
      every z, zone in chain.zones {
        every height: Height {
          if meets(height, result.map(each => each.at), i, (boundaries[z], boundaries[z + 1])) {
            station.size.diameter >= zone.size.diameter
          }
        }
      }
    }
  }

  // Each has the diameter, overlap and bends of one of the chain's zones.
  claim if succeeds {
    every station in result {
      any zone in chain.zones { station.size == zone.size }
    }
  }

  positions = spacing.place(boundaries, chain.spacings(), chain.thickest()) catch _ {
    fail Misfit { reason: "its zones leave no room for its bars" }
  }

  List.filled_by(positions.size, i => Station {
    at: positions[i],
    size: size_at(positions, i, chain, boundaries),
    is_on_boundary: boundaries.has(positions[i]),
  })
}

// A bar that serves two zones, as one on a boundary does, has the thicker of their diameters.
fn size_at(positions: [Position], index: Size, chain: Chain, boundaries: [Position]) -> BarSize {
  require index < positions.size, boundaries.size == chain.zones.size + 1
  claim any zone in chain.zones { result == zone.size }
  claim every z, zone in chain.zones {
    if serves(positions, index, boundaries[z], boundaries[z + 1]) {
      result.diameter >= zone.size.diameter
    }
  }

  var sizes = List<BarSize>()
  for i, zone in chain.zones {
    invariant every z in 0..i {
      if serves(positions, index, boundaries[z], boundaries[z + 1]) {
        sizes.has(chain.zones[z].size)
      }
    }

    if serves(positions, index, boundaries[i], boundaries[i + 1]) { sizes.push(zone.size) }
  }

  sizes.max_by(size => size.diameter) else panic("a chain's zones leave no gaps")
}

// A merged zone has no bars on its boundaries, and may have none inside it. So a bar serves a zone
// if a gap beside it reaches in. On a tapered face, that may be only between the bar's ends.
fn serves(positions: [Position], index: Size, start: Position, end: Position) -> Bool {
  require index < positions.size
  claim every height: Height {
    if meets(height, positions, index, (start, end)) { result }
  }

  at = positions[index]
  before = positions.get(index - 1) else at
  after = positions.get(index + 1) else at
  not is_behind(end, start)
    and (not is_behind(at, start) or is_ever_behind(start, after))
    and (not is_behind(end, at) or is_ever_behind(before, end))
}

fn is_behind(this: Position, that: Position) -> Bool {
  this.bottom < that.bottom and this.top < that.top
}

fn is_ever_behind(this: Position, that: Position) -> Bool {
  this.bottom < that.bottom or this.top < that.top
}

// What a short pier or a narrow face can do to a rule's zones, which the engineer has to be told.
pub type Squeeze = merged | cut_short

pub fn squeezes(chain: Chain, boundaries: [Position]) -> Set<Squeeze> {
  (first, last) = (boundaries[0], boundaries[boundaries.size - 1])
  var found = Set<Squeeze>()
  for i, boundary in boundaries {
    if spacing.is_squeezed_out(boundaries, chain.spacings(), chain.thickest(), i) {
      found.add(:merged)
    }

    if is_ever_behind(boundary, first) or is_ever_behind(last, boundary) { found.add(:cut_short) }
  }

  found
}
