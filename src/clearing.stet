// Moves horizontal bars clear of the joints between a pier's base and top.
import ./bars { Flat, Row }
import ./fitting { Misfit }
import ./piers { Pier }
import ./spacing { Position }
import ./stations { Station }
import ./steel { BarSize }
import ./units { Length }
import ./zones { Chain }

// Whether all of a bar's thickness is at least the pier's clearance from those joints.
pub spec fn keeps_clearance(pier: Pier, diameter: Int, level: Int) -> Bool {
  pours = pier.pours else return true
  clearance = pours.clearance else return true
  every joint in pours.joints {
    if 0 < joint < pier.height { 2 * (level - joint).abs() - diameter >= 2 * clearance }
  }
}

// Whether a bar that has moved up, or down, has its cover from the end that it moved towards.
pub spec fn keeps_cover(pier: Pier, cover: Int, diameter: Int, level: Int, moved_by: Int) -> Bool {
  (moved_by <= 0 or 2 * (pier.height - level) - diameter >= 2 * cover)
    and (moved_by >= 0 or 2 * level - diameter >= 2 * cover)
}

fn is_clear(pier: Pier, diameter: Length, level: Int) -> Bool {
  claim result == keeps_clearance(pier, diameter, level)

  pours = pier.pours else return true
  clearance = pours.clearance else return true
  reach = clearance + diameter.ceil_div(2)
  next_joint = pours.joints.get(pours.holding(max(level - reach, 0))) else return true
  next_joint >= min(level + reach, pier.height)
}

// Whether a level is nearer to `target` than another, or is as near and no lower.
spec fn is_preferred(level: Int, other: Int, target: Int) -> Bool {
  (distance, other_distance) = ((level - target).abs(), (other - target).abs())
  distance < other_distance or (distance == other_distance and level >= other)
}

// The target is in half millimetres, since the middle of a gap may be between two levels.
fn nearest_clear(pier: Pier, diameter: Length, target: Int, lowest: Int, highest: Int) -> Int? {
  claim if result is some(level) {
    lowest <= level <= highest and keeps_clearance(pier, diameter, level)
  }

  claim every other in lowest..=highest {
    if keeps_clearance(pier, diameter, other) {
      result is some(level) and is_preferred(2 * level, 2 * other, target)
    }
  }

  (below, above) = (target.floor_div(2), target.ceil_div(2))
  for distance in 0..max(below - lowest, highest - above) + 1 {
    for level in [above + distance, below - distance] {
      if lowest <= level <= highest and is_clear(pier, diameter, level) { return level }
    }
  }

  none
}

// Whether a bar may move to a level: one in the pier, where it's clear and keeps its cover.
spec fn may_move(pier: Pier, cover: Int, diameter: Int, from: Int, to: Int) -> Bool {
  0 <= to <= pier.height
    and keeps_clearance(pier, diameter, to)
    and keeps_cover(pier, cover, diameter, to, to - from)
}

// Whether a bar stays if it's clear, and otherwise goes to the nearest level that it may move to.
spec fn is_right_move(pier: Pier, cover: Int, diameter: Int, from: Int, to: Int) -> Bool {
  if keeps_clearance(pier, diameter, from) { return to == from }
  may_move(pier, cover, diameter, from, to) and every other in 0..=pier.height {
    if may_move(pier, cover, diameter, from, other) { is_preferred(to, other, from) }
  }
}

fn clear_level(pier: Pier, cover: Length, diameter: Length, level: Int) -> Int {
  claim if succeeds { is_right_move(pier, cover, diameter, level, result) }
  claim if fails {
    not keeps_clearance(pier, diameter, level)
      and every other in 0..=pier.height { not may_move(pier, cover, diameter, level, other) }
  }

  if is_clear(pier, diameter, level) { return level }

  // A bar that already lacks its cover at one end may still move away from that end.
  margin = cover + diameter.ceil_div(2)
  lowest = level.clamp(0, margin)
  highest = level.clamp(pier.height - margin, pier.height)
  nearest_clear(pier, diameter, 2 * level, lowest, highest) else fail Misfit {
    reason: "its bar at level {level} has no level that's clear of the joints and keeps its cover",
  }
}

fn level_of(bar: Station) -> Int { bar.at.bottom }

fn at_level(level: Int) -> Position { Position { bottom: level, top: level } }

// A zone where it lies once the bars have moved. It's upside down if its boundaries have crossed.
data Layer { bottom: Int, top: Int, spacing: Length, size: BarSize }

fn Layer.is_reached(self, below: Station, above: Station) -> Bool {
  level_of(below) < @top and @bottom < level_of(above)
}

fn Layer.allows_bar(self, bar: Station) -> Bool {
  not (@bottom <= level_of(bar) <= @top) or bar.size.diameter >= @size.diameter
}

fn Layer.allows_gap(self, below: Station, above: Station) -> Bool {
  if not @is_reached(below, above) { return true }
  level_of(above) - level_of(below) <= @spacing
    and (@top < @bottom or min(below.size.diameter, above.size.diameter) >= @size.diameter)
}

// Whether no bar runs into the one below it.
spec fn are_apart(row: [Station], thickness: Int) -> Bool {
  every i in 1..row.size { row[i].at.bottom - row[i - 1].at.bottom >= thickness }
}

// Whether no gap is wider than the spacing of a zone that it reaches into, and no bar is thinner
// than a zone that it's in, or that a gap beside it reaches into.
spec fn keeps_to(row: [Station], layers: [Layer]) -> Bool {
  (every bar in row { is_thick_enough(bar, layers) })
    and every i in 1..row.size { is_sound_gap(row[i - 1], row[i], layers) }
}

spec fn is_thick_enough(bar: Station, layers: [Layer]) -> Bool {
  every layer in layers {
    if layer.bottom <= bar.at.bottom <= layer.top { bar.size.diameter >= layer.size.diameter }
  }
}

spec fn is_sound_gap(below: Station, above: Station, layers: [Layer]) -> Bool {
  every layer in layers {
    if below.at.bottom < layer.top and layer.bottom < above.at.bottom {
      above.at.bottom - below.at.bottom <= layer.spacing
        and if layer.bottom <= layer.top {
          below.size.diameter >= layer.size.diameter and above.size.diameter >= layer.size.diameter
        }
    }
  }
}

pub spec fn are_clear(row: [Station], pier: Pier) -> Bool {
  every bar in row { keeps_clearance(pier, bar.size.diameter, bar.at.bottom) }
}

spec fn keep_their_cover(row: [Station], pier: Pier, cover: Int) -> Bool {
  every bar in row {
    keeps_cover(pier, cover, bar.size.diameter, bar.at.bottom, bar.moved_by)
  }
}

// Returns a chain's bars, going up, once they're clear of the joints, with more in any gap that the
// zones then don't allow. `placed` is where the zones put them, between these boundaries.
pub fn keep_clear(
  placed: [Station],
  chain: Chain,
  boundaries: [Position],
  pier: Pier,
  cover: Length,
) -> List<Station> {
  require boundaries.size == chain.zones.size + 1
  proved require every bar in placed { bar.moved_by == 0 }
  claim if succeeds {
    are_clear(result, pier) and keep_their_cover(result, pier, cover)
  }

  claim if pier.pours?.clearance is none { succeeds and result == placed }

  // Every bar is kept at the level that it moves to, and the chain's rules still hold.
  claim if succeeds and pier.pours?.clearance is not none {
    moved = move_bars(placed, chain.thickest(), pier, cover)
    (every bar in moved { result.has(bar) })
      and are_apart(result, chain.thickest())
      and keeps_to(result, layers_of(chain, boundaries, placed, moved))
  }

  // If moving the bars breaks none of those rules, no bar is added and nothing is refused.
  claim if pier.pours?.clearance is not none
      and move_bars(placed, chain.thickest(), pier, cover) returns moved {
    if keeps_to(moved, layers_of(chain, boundaries, placed, moved)) { succeeds and result == moved }
  }

  if pier.pours?.clearance is none { return placed }
  moved = move_bars(placed, chain.thickest(), pier, cover)
  layers = layers_of(chain, boundaries, placed, moved)
  var cleared = List<Station>()
  for at, bar in moved {
    // The row so far ends at the last moved bar, so the next gap is one that the moves left.
    invariant cleared.last() == moved[..at].last()
    invariant every earlier in moved[..at] { cleared.has(earlier) }
    invariant if keeps_to(moved, layers) { cleared == moved[..at] }

    if not layers.all(layer => layer.allows_bar(bar)) {
      fail Misfit {
        reason: "a bar that's moved clear of the joints, to level {level_of(bar)}, is too thin for its zone",
      }
    }

    fill_up_to(edit cleared, bar, layers, chain.thickest(), pier)
  }

  cleared
}

fn move_bars(placed: [Station], thickness: Length, pier: Pier, cover: Length) -> List<Station> {
  claim if succeeds { are_clear(result, pier) and are_apart(result, thickness) }
  claim if succeeds {
    result.size == placed.size and every i, bar in placed {
      is_right_move(pier, cover, bar.size.diameter, bar.at.bottom, result[i].at.bottom)
        and result[i].moved_by == result[i].at.bottom - bar.at.bottom
        and result[i].size == bar.size
        and result[i].is_on_boundary == bar.is_on_boundary
    }
  }

  // It fails only if a bar has nowhere to go, or would be too near the one below.
  claim every levels: List<Int> {
    if levels.size == placed.size
        and (every i, bar in placed {
          is_right_move(pier, cover, bar.size.diameter, bar.at.bottom, levels[i])
        })
        and every i in 1..levels.size { levels[i] - levels[i - 1] >= thickness } {
      succeeds
    }
  }

  var moved = List<Station>()
  for bar in placed {
    level = clear_level(pier, cover, bar.size.diameter, level_of(bar))
    if moved.last() is some(below) and level - level_of(below) < thickness {
      fail Misfit {
        reason: "moving its bars clear of the joints crowds two of them, at levels {level_of(below)} and {level}",
      }
    }

    moved.push(Station { ..bar, at: at_level(level), moved_by: level - level_of(bar) })
  }

  moved
}

// A boundary moves with the bar that's on it.
fn layers_of(
  chain: Chain,
  boundaries: [Position],
  placed: [Station],
  moved: [Station],
) -> List<Layer> {
  levels = boundaries.map(boundary => {
    bar = placed.find_where(bar => bar.at == boundary) else return boundary.bottom
    level_of(moved[bar])
  })

  spacings = spacing.merged_spacings(boundaries, chain.spacings(), chain.thickest())
  List.filled_by(chain.zones.size, i => Layer {
    bottom: levels[i],
    top: levels[i + 1],
    spacing: spacings[i],
    size: chain.zones[i].size,
  })
}

// Puts a bar above the others, after halving the gap below it until the zones allow each part.
fn fill_up_to(
  edit row: List<Station>,
  bar: Station,
  layers: [Layer],
  thickness: Length,
  pier: Pier,
) {
  proved require are_clear(row, pier) and are_apart(row, thickness) and keeps_to(row, layers)
  proved require keeps_clearance(pier, bar.size.diameter, bar.at.bottom)
    and is_thick_enough(bar, layers)
  proved require if row.last() is some(below) { bar.at.bottom - below.at.bottom >= thickness }
  claim if succeeds {
    are_clear(row, pier) and are_apart(row, thickness) and keeps_to(row, layers)
  }

  claim if succeeds { (old row).is_prefix_of(row) and row.last() == bar }
  claim if succeeds {
    every each in row { (old row).has(each) or each == bar or each.moved_by == 0 }
  }

  claim if keeps_to(old row + [bar], layers) { succeeds and row == old row + [bar] }

  if row.last() is some(below) and not layers.all(layer => layer.allows_gap(below, bar)) {
    fill_up_to(edit row, bar_between(below, bar, layers, thickness, pier), layers, thickness, pier)
    fill_up_to(edit row, bar, layers, thickness, pier)
  } else {
    row.push(copy bar)
  }
}

fn bar_between(
  below: Station,
  above: Station,
  layers: [Layer],
  thickness: Length,
  pier: Pier,
) -> Station {
  claim if succeeds {
    below.at.bottom + thickness <= result.at.bottom <= above.at.bottom - thickness
      and keeps_clearance(pier, result.size.diameter, result.at.bottom)
      and is_thick_enough(result, layers)
      and result.moved_by == 0
  }

  // Of the clear levels with room for it, it's at the one nearest the middle, or the higher of two.
  claim if succeeds {
    every other in below.at.bottom + thickness..=above.at.bottom - thickness {
      if keeps_clearance(pier, result.size.diameter, other) {
        is_preferred(2 * result.at.bottom, 2 * other, below.at.bottom + above.at.bottom)
      }
    }
  }

  size = layers
      .filter(layer => layer.bottom <= layer.top and layer.is_reached(below, above))
      .map(layer => layer.size)
      .max_by(each => each.diameter)
    else panic("a chain's zones leave no gaps")

  (bottom, top) = (level_of(below), level_of(above))
  level = nearest_clear(pier, size.diameter, bottom + top, bottom + thickness, top - thickness)
    else fail Misfit {
      reason: "it needs a bar between levels {bottom} and {top}, and there's no room clear of the joints",
    }

  Station { at: at_level(level), size, is_on_boundary: false, is_added: true }
}

// Returns the levels of each two consecutive bars that a move or an added bar has left with too
// little room for concrete between them, going up.
pub fn cramped_pairs(row: Row) -> List<(Int, Int)> {
  var pairs = List<(Int, Int)>()
  for i in 1..row.bars.size {
    (lower, upper) = (row.bars[i - 1], row.bars[i])
    (:horizontal(below), :horizontal(above)) = (lower.place, upper.place) else continue
    if is_as_written(below) and is_as_written(above) { continue }
    if not has_room_between(above.level - below.level, lower.shape.diameter, upper.shape.diameter) {
      pairs.push((below.level, above.level))
    }
  }

  pairs
}

fn is_as_written(bar: Flat) -> Bool { bar.moved_by == 0 and not bar.is_added }

// Whether bars whose centres are this far apart have the thicker's diameter between their surfaces.
fn has_room_between(distance: Int, diameter: Length, other: Length) -> Bool {
  2 * distance - diameter - other >= 2 * max(diameter, other)
}
