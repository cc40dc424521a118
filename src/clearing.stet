// Moves horizontal bars clear of the joints between a pier's base and top.
import ./bars { Misfit, Station }
import ./piers { Pier }
import ./spacing { Position }
import ./steel { BarSize }
import ./units { Length }
import ./zones { Chain }

// Whether all of a bar's thickness is at least the pier's clearance from those joints.
pub spec fn keeps_clearance(pier: Pier, diameter: Int, level: Int) -> Bool {
  pours = pier.pours else return true
  clearance = pours.clearance else return true
  every joint in pours.joints {
    if 0 < joint < pier.height { 2 * (level - joint).abs() - diameter >= 2 * clearance }
  }
}

fn is_clear(pier: Pier, diameter: Length, level: Int) -> Bool {
  claim result == keeps_clearance(pier, diameter, level)

  pours = pier.pours else return true
  clearance = pours.clearance else return true
  reach = clearance + diameter.ceil_div(2)
  next_joint = pours.joints.get(pours.holding(max(level - reach, 0))) else return true
  next_joint >= min(level + reach, pier.height)
}

// Whether a level is nearer to `target` than another, or is as near and no lower.
spec fn is_preferred(level: Int, other: Int, target: Int) -> Bool {
  (distance, other_distance) = ((level - target).abs(), (other - target).abs())
  distance < other_distance or (distance == other_distance and level >= other)
}

fn nearest_clear(pier: Pier, diameter: Length, target: Int, lowest: Int, highest: Int) -> Int? {
  claim if result is some(level) {
    lowest <= level <= highest and keeps_clearance(pier, diameter, level)
  }

  claim every other in lowest..=highest {
    if keeps_clearance(pier, diameter, other) {
      result is some(level) and is_preferred(level, other, target)
    }
  }

  for distance in 0..max(target - lowest, highest - target) + 1 {
    for level in [target + distance, target - distance] {
      if lowest <= level <= highest and is_clear(pier, diameter, level) { return level }
    }
  }

  none
}

// Whether a bar stays if it's clear, and otherwise goes to the nearest clear level in the pier.
spec fn is_right_move(pier: Pier, diameter: Int, from: Int, to: Int) -> Bool {
  if keeps_clearance(pier, diameter, from) { return to == from }
  0 <= to <= pier.height
    and keeps_clearance(pier, diameter, to)
    and every other in 0..=pier.height {
      if keeps_clearance(pier, diameter, other) { is_preferred(to, other, from) }
    }
}

fn clear_level(pier: Pier, diameter: Length, level: Int) -> Int {
  claim if succeeds { is_right_move(pier, diameter, level, result) }
  claim if fails {
    not keeps_clearance(pier, diameter, level)
      and every other in 0..=pier.height { not keeps_clearance(pier, diameter, other) }
  }

  if is_clear(pier, diameter, level) { return level }
  nearest_clear(pier, diameter, level, 0, pier.height)
    else fail Misfit { reason: "its bar at level {level} has no level that's clear of the joints" }
}

fn level_of(bar: Station) -> Int { bar.at.bottom }

fn at_level(level: Int) -> Position { Position { bottom: level, top: level } }

// A zone where it lies once the bars have moved. It's upside down if its boundaries have crossed.
data Layer { bottom: Int, top: Int, spacing: Length, size: BarSize }

fn Layer.is_reached(self, below: Station, above: Station) -> Bool {
  level_of(below) < @top and @bottom < level_of(above)
}

fn Layer.allows_bar(self, bar: Station) -> Bool {
  not (@bottom <= level_of(bar) <= @top) or bar.size.diameter >= @size.diameter
}

fn Layer.allows_gap(self, below: Station, above: Station) -> Bool {
  if not @is_reached(below, above) { return true }
  level_of(above) - level_of(below) <= @spacing
    and (@top < @bottom or min(below.size.diameter, above.size.diameter) >= @size.diameter)
}

// Returns a chain's bars, going up, once they're clear of the joints, with more in any gap that the
// zones then don't allow. `placed` is where the zones put them, between these boundaries.
pub fn keep_clear(
  placed: [Station],
  chain: Chain,
  boundaries: [Position],
  pier: Pier,
) -> List<Station> {
  require boundaries.size == chain.zones.size + 1

  if pier.pours?.clearance is none { return placed }
  moved = move_bars(placed, chain.thickest(), pier)
  layers = layers_of(chain, boundaries, placed, moved)
  var cleared = List<Station>()
  for bar in moved {
    if not layers.all(layer => layer.allows_bar(bar)) {
      fail Misfit {
        reason: "a bar that's moved clear of the joints, to level {level_of(bar)}, is too thin for its zone",
      }
    }

    fill_up_to(edit cleared, bar, layers, chain.thickest(), pier)
  }

  cleared
}

fn move_bars(placed: [Station], thickness: Length, pier: Pier) -> List<Station> {
  var moved = List<Station>()
  for bar in placed {
    level = clear_level(pier, bar.size.diameter, level_of(bar))
    if moved.last() is some(below) and level - level_of(below) < thickness {
      fail Misfit {
        reason: "moving its bars clear of the joints crowds two of them, at levels {level_of(below)} and {level}",
      }
    }

    moved.push(Station { ..bar, at: at_level(level), moved_by: level - level_of(bar) })
  }

  moved
}

// A boundary moves with the bar that's on it.
fn layers_of(
  chain: Chain,
  boundaries: [Position],
  placed: [Station],
  moved: [Station],
) -> List<Layer> {
  levels = boundaries.map(boundary => {
    bar = placed.find_where(bar => bar.at == boundary) else return boundary.bottom
    level_of(moved[bar])
  })

  spacings = spacing.merged_spacings(boundaries, chain.spacings(), chain.thickest())
  List.filled_by(chain.zones.size, i => Layer {
    bottom: levels[i],
    top: levels[i + 1],
    spacing: spacings[i],
    size: chain.zones[i].size,
  })
}

// Puts a bar above the others, after halving the gap below it until the zones allow each part.
fn fill_up_to(
  edit row: List<Station>,
  bar: Station,
  layers: [Layer],
  thickness: Length,
  pier: Pier,
) {
  var waiting: List<Station> = [bar]
  while waiting.pop() is some(above) {
    if row.last() is some(below) and not layers.all(layer => layer.allows_gap(below, above)) {
      waiting += [above, bar_between(below, above, layers, thickness, pier)]
    } else {
      row.push(above)
    }
  }
}

fn bar_between(
  below: Station,
  above: Station,
  layers: [Layer],
  thickness: Length,
  pier: Pier,
) -> Station {
  size = layers
      .filter(layer => layer.bottom <= layer.top and layer.is_reached(below, above))
      .map(layer => layer.size)
      .max_by(each => each.diameter)
    else panic("a chain's zones leave no gaps")

  (bottom, top) = (level_of(below), level_of(above))
  middle = (bottom + top).floor_div(2)
  level = nearest_clear(pier, size.diameter, middle, bottom + thickness, top - thickness)
    else fail Misfit {
      reason: "it needs a bar between levels {bottom} and {top}, and there's no room clear of the joints",
    }

  Station { at: at_level(level), size, is_on_boundary: false }
}
