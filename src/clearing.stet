// Moves horizontal bars clear of the joints between a pier's base and top.
import ./bars { Origin, Row }
import ./fitting { Misfit }
import ./piers { Pier }
import ./spacing { at_level }
import ./steel { BarSize }
import ./units { Length, Span }
import ./zones { Chain }

// A horizontal bar before it's bent, while its level may still change.
pub data Tier { level: Int, origin: Origin, size: BarSize, is_on_boundary: Bool }

// Whether a bar's whole thickness keeps the clearance from the joints between the base and the top.
pub spec fn keeps_clearance(pier: Pier, diameter: Int, level: Int) -> Bool {
  pours = pier.pours else return true
  clearance = pours.clearance else return true
  every joint in pours.joints {
    if 0 < joint < pier.height { 2 * (level - joint).abs() - diameter >= 2 * clearance }
  }
}

// Whether a bar that has moved up, or down, has its cover from the end that it moved towards.
pub spec fn keeps_cover(pier: Pier, cover: Int, diameter: Int, level: Int, origin: Origin) -> Bool {
  :moved(from) = origin else return true
  (level <= from or 2 * (pier.height - level) - diameter >= 2 * cover)
    and (level >= from or 2 * level - diameter >= 2 * cover)
}

fn is_clear(pier: Pier, diameter: Length, level: Int) -> Bool {
  claim result == keeps_clearance(pier, diameter, level)

  pours = pier.pours else return true
  clearance = pours.clearance else return true
  reach = clearance + diameter.ceil_div(2)
  next_joint = pours.joints.get(pours.holding(max(level - reach, 0))) else return true
  next_joint >= min(level + reach, pier.height)
}

// Whether a level is nearer than another to the middle of `target`, or is as near and no lower.
spec fn is_preferred(level: Int, other: Int, target: Span) -> Bool {
  twice_middle = target.start + target.end
  (distance, other_distance) = ((2 * level - twice_middle).abs(), (2 * other - twice_middle).abs())
  distance < other_distance or (distance == other_distance and level >= other)
}

// Returns the clear level that's nearest the middle of `target`, or the higher of two. That middle
// may be between two levels.
fn nearest_clear(pier: Pier, diameter: Length, target: Span, lowest: Int, highest: Int) -> Int? {
  claim if result is some(level) {
    lowest <= level <= highest and keeps_clearance(pier, diameter, level)
  }

  claim every other in lowest..=highest {
    if keeps_clearance(pier, diameter, other) {
      result is some(level) and is_preferred(level, other, target)
    }
  }

  twice_middle = target.start + target.end
  (below, above) = (twice_middle.floor_div(2), twice_middle.ceil_div(2))
  for distance in 0..max(below - lowest, highest - above) + 1 {
    for level in [above + distance, below - distance] {
      if lowest <= level <= highest and is_clear(pier, diameter, level) { return level }
    }
  }

  none
}

// Whether a bar may move to a level: one in the pier, where it's clear and keeps its cover.
spec fn may_move(pier: Pier, cover: Int, diameter: Int, from: Int, to: Int) -> Bool {
  0 <= to <= pier.height
    and keeps_clearance(pier, diameter, to)
    and keeps_cover(pier, cover, diameter, to, :moved(from))
}

// Whether a bar stays if it's clear, and otherwise goes to the nearest level that it may move to.
spec fn is_right_move(pier: Pier, cover: Int, diameter: Int, from: Int, to: Int) -> Bool {
  if keeps_clearance(pier, diameter, from) { return to == from }
  may_move(pier, cover, diameter, from, to) and every other in 0..=pier.height {
    if may_move(pier, cover, diameter, from, other) {
      is_preferred(to, other, Span { start: from, end: from })
    }
  }
}

fn clear_level(pier: Pier, cover: Length, diameter: Length, level: Int) -> Int {
  claim if succeeds { is_right_move(pier, cover, diameter, level, result) }
  claim if fails {
    not keeps_clearance(pier, diameter, level)
      and every other in 0..=pier.height { not may_move(pier, cover, diameter, level, other) }
  }

  if is_clear(pier, diameter, level) { return level }

  // A bar that already lacks its cover at one end may still move away from that end.
  margin = cover + diameter.ceil_div(2)
  lowest = level.clamp(0, margin)
  highest = level.clamp(pier.height - margin, pier.height)
  nearest_clear(pier, diameter, Span { start: level, end: level }, lowest, highest)
    else fail Misfit {
      reason: "its bar at level {level} has no level that's clear of the joints and keeps its cover",
    }
}

// A zone where it lies once the bars have moved. It's upside down if its boundaries have crossed.
data Layer { bottom: Int, top: Int, spacing: Length, size: BarSize }

fn Layer.is_reached(self, below: Tier, above: Tier) -> Bool {
  below.level < @top and @bottom < above.level
}

fn Layer.allows_bar(self, bar: Tier) -> Bool {
  not (@bottom <= bar.level <= @top) or bar.size.diameter >= @size.diameter
}

fn Layer.allows_gap(self, below: Tier, above: Tier) -> Bool {
  if not @is_reached(below, above) { return true }
  above.level - below.level <= @spacing
    and (@top < @bottom or min(below.size.diameter, above.size.diameter) >= @size.diameter)
}

// Whether no bar runs into the one below it.
spec fn are_apart(row: [Tier], thickness: Int) -> Bool {
  every i in 1..row.size { row[i].level - row[i - 1].level >= thickness }
}

// Whether no gap is wider than the spacing of a zone that it reaches into, and no bar is thinner
// than a zone that it's in, or that a gap beside it reaches into.
spec fn keeps_to(row: [Tier], layers: [Layer]) -> Bool {
  (every bar in row { is_thick_enough(bar, layers) })
    and every i in 1..row.size { is_sound_gap(row[i - 1], row[i], layers) }
}

spec fn is_thick_enough(bar: Tier, layers: [Layer]) -> Bool {
  every layer in layers {
    if layer.bottom <= bar.level <= layer.top { bar.size.diameter >= layer.size.diameter }
  }
}

spec fn is_sound_gap(below: Tier, above: Tier, layers: [Layer]) -> Bool {
  every layer in layers {
    if below.level < layer.top and layer.bottom < above.level {
      above.level - below.level <= layer.spacing
        and if layer.bottom <= layer.top {
          below.size.diameter >= layer.size.diameter and above.size.diameter >= layer.size.diameter
        }
    }
  }
}

pub spec fn are_clear(row: [Tier], pier: Pier) -> Bool {
  every bar in row { keeps_clearance(pier, bar.size.diameter, bar.level) }
}

spec fn keep_their_cover(row: [Tier], pier: Pier, cover: Int) -> Bool {
  every bar in row {
    keeps_cover(pier, cover, bar.size.diameter, bar.level, bar.origin)
  }
}

// Returns a chain's bars, going up, once they're clear of the joints, with more in any gap that the
// zones then don't allow. `written` is where the zones put them, between these boundaries.
pub fn keep_clear(
  written: [Tier],
  chain: Chain,
  boundaries: [Int],
  pier: Pier,
  cover: Length,
) -> List<Tier> {
  require boundaries.size == chain.zones.size + 1
  proved require every bar in written { bar.origin == :as_written }
  claim if succeeds {
    are_clear(result, pier) and keep_their_cover(result, pier, cover)
  }

  claim if pier.pours?.clearance is none { succeeds and result == written }

  // Every bar is kept at the level that it moves to, and the chain's rules still hold.
  claim if succeeds and pier.pours?.clearance is not none {
    moved = move_bars(written, chain.thickest(), pier, cover)
    (every bar in moved { result.has(bar) })
      and are_apart(result, chain.thickest())
      and keeps_to(result, layers_of(chain, boundaries, written, moved))
  }

  // If moving the bars breaks none of those rules, no bar is added and nothing is refused.
  claim if pier.pours?.clearance is not none
      and move_bars(written, chain.thickest(), pier, cover) returns moved {
    if keeps_to(moved, layers_of(chain, boundaries, written, moved)) {
      succeeds and result == moved
    }
  }

  if pier.pours?.clearance is none { return written }
  moved = move_bars(written, chain.thickest(), pier, cover)
  layers = layers_of(chain, boundaries, written, moved)
  var cleared = List<Tier>()
  for at, bar in moved {
    // The row so far ends at the last moved bar, so the next gap is one that the moves left.
    invariant cleared.last() == moved[..at].last()
    invariant every earlier in moved[..at] { cleared.has(earlier) }
    invariant if keeps_to(moved, layers) { cleared == moved[..at] }

    if not layers.all(layer => layer.allows_bar(bar)) {
      fail Misfit {
        reason: "a bar that's moved clear of the joints, to level {bar.level}, is too thin for its zone",
      }
    }

    fill_up_to(edit cleared, bar, layers, chain.thickest(), pier)
  }

  cleared
}

fn move_bars(written: [Tier], thickness: Length, pier: Pier, cover: Length) -> List<Tier> {
  claim if succeeds { are_clear(result, pier) and are_apart(result, thickness) }
  claim if succeeds {
    result.size == written.size and every i, bar in written {
      is_right_move(pier, cover, bar.size.diameter, bar.level, result[i].level)
        and result[i].origin
          == if result[i].level == bar.level { :as_written } else { :moved(bar.level) }
        and result[i].size == bar.size
        and result[i].is_on_boundary == bar.is_on_boundary
    }
  }

  // It fails only if a bar has nowhere to go, or would be too near the one below.
  claim every levels: List<Int> {
    if levels.size == written.size
        and (every i, bar in written {
          is_right_move(pier, cover, bar.size.diameter, bar.level, levels[i])
        })
        and every i in 1..levels.size { levels[i] - levels[i - 1] >= thickness } {
      succeeds
    }
  }

  var moved = List<Tier>()
  for bar in written {
    level = clear_level(pier, cover, bar.size.diameter, bar.level)
    if moved.last() is some(below) and level - below.level < thickness {
      fail Misfit {
        reason: "moving its bars clear of the joints crowds two of them, at levels {below.level} and {level}",
      }
    }

    origin: Origin = if level == bar.level { :as_written } else { :moved(bar.level) }
    moved.push(Tier { ..bar, level, origin })
  }

  moved
}

// A boundary moves with the bar that's on it.
fn layers_of(chain: Chain, boundaries: [Int], written: [Tier], moved: [Tier]) -> List<Layer> {
  levels = boundaries.map(boundary => {
    bar = written.find_where(bar => bar.level == boundary) else return boundary
    moved[bar].level
  })

  positions = boundaries.map(level => at_level(level))
  spacings = spacing.merged_spacings(positions, chain.spacings(), chain.thickest())
  List.filled_by(chain.zones.size, i => Layer {
    bottom: levels[i],
    top: levels[i + 1],
    spacing: spacings[i],
    size: chain.zones[i].size,
  })
}

// Puts a bar above the others, after halving the gap below it until the zones allow each part.
fn fill_up_to(edit row: List<Tier>, bar: Tier, layers: [Layer], thickness: Length, pier: Pier) {
  proved require are_clear(row, pier) and are_apart(row, thickness) and keeps_to(row, layers)
  proved require keeps_clearance(pier, bar.size.diameter, bar.level)
    and is_thick_enough(bar, layers)
  proved require if row.last() is some(below) { bar.level - below.level >= thickness }
  claim if succeeds {
    are_clear(row, pier) and are_apart(row, thickness) and keeps_to(row, layers)
  }

  claim if succeeds { (old row).is_prefix_of(row) and row.last() == bar }
  claim if succeeds {
    every each in row { (old row).has(each) or each == bar or each.origin == :added }
  }

  claim if keeps_to(old row + [bar], layers) { succeeds and row == old row + [bar] }

  if row.last() is some(below) and not layers.all(layer => layer.allows_gap(below, bar)) {
    fill_up_to(edit row, bar_between(below, bar, layers, thickness, pier), layers, thickness, pier)
    fill_up_to(edit row, bar, layers, thickness, pier)
  } else {
    row.push(copy bar)
  }
}

fn bar_between(below: Tier, above: Tier, layers: [Layer], thickness: Length, pier: Pier) -> Tier {
  claim if succeeds {
    below.level + thickness <= result.level <= above.level - thickness
      and keeps_clearance(pier, result.size.diameter, result.level)
      and is_thick_enough(result, layers)
      and result.origin == :added
  }

  // Of the clear levels with room for it, it's at the one nearest the middle, or the higher of two.
  claim if succeeds {
    every other in below.level + thickness..=above.level - thickness {
      if keeps_clearance(pier, result.size.diameter, other) {
        is_preferred(result.level, other, Span { start: below.level, end: above.level })
      }
    }
  }

  size = layers
      .filter(layer => layer.bottom <= layer.top and layer.is_reached(below, above))
      .map(layer => layer.size)
      .max_by(each => each.diameter)
    else panic("a chain's zones leave no gaps")

  gap = Span { start: below.level, end: above.level }
  level = nearest_clear(pier, size.diameter, gap, gap.start + thickness, gap.end - thickness)
    else fail Misfit {
      reason: "it needs a bar between levels {gap.start} and {gap.end}, and there's no room clear of the joints",
    }

  Tier { level, origin: :added, size, is_on_boundary: false }
}

// Returns the levels of each two consecutive bars that a move or an added bar has left with too
// little room for concrete between them, going up.
pub fn cramped_pairs(row: Row) -> List<(Int, Int)> {
  var pairs = List<(Int, Int)>()
  for i in 1..row.bars.size {
    (lower, upper) = (row.bars[i - 1], row.bars[i])
    (:horizontal(below), :horizontal(above)) = (lower.place, upper.place) else continue
    if below.origin == :as_written and above.origin == :as_written { continue }
    if not has_room_between(above.level - below.level, lower.shape.diameter, upper.shape.diameter) {
      pairs.push((below.level, above.level))
    }
  }

  pairs
}

// Whether bars whose centres are this far apart have the thicker's diameter between their surfaces.
fn has_room_between(distance: Int, diameter: Length, other: Length) -> Bool {
  2 * distance - diameter - other >= 2 * max(diameter, other)
}
