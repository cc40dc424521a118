// Moves horizontal bars clear of the joints between a pier's base and top.
import ./bars { Misfit }
import ./piers { Pier }
import ./units { Length }

// Whether all of a bar's thickness is at least the pier's clearance from those joints.
pub spec fn keeps_clearance(pier: Pier, diameter: Int, level: Int) -> Bool {
  pours = pier.pours else return true
  clearance = pours.clearance else return true
  every joint in pours.joints {
    if 0 < joint < pier.height { 2 * (level - joint).abs() - diameter >= 2 * clearance }
  }
}

fn is_clear(pier: Pier, diameter: Length, level: Int) -> Bool {
  claim result == keeps_clearance(pier, diameter, level)

  pours = pier.pours else return true
  clearance = pours.clearance else return true
  reach = clearance + diameter.ceil_div(2)
  next_joint = pours.joints.get(pours.holding(max(level - reach, 0))) else return true
  next_joint >= min(level + reach, pier.height)
}

// Whether a level is nearer to `target` than another, or is as near and no lower.
spec fn is_preferred(level: Int, other: Int, target: Int) -> Bool {
  (distance, other_distance) = ((level - target).abs(), (other - target).abs())
  distance < other_distance or (distance == other_distance and level >= other)
}

fn nearest_clear(pier: Pier, diameter: Length, target: Int, lowest: Int, highest: Int) -> Int? {
  claim if result is some(level) {
    lowest <= level <= highest and keeps_clearance(pier, diameter, level)
  }

  claim every other in lowest..=highest {
    if keeps_clearance(pier, diameter, other) {
      result is some(level) and is_preferred(level, other, target)
    }
  }

  for distance in 0..max(target - lowest, highest - target) + 1 {
    for level in [target + distance, target - distance] {
      if lowest <= level <= highest and is_clear(pier, diameter, level) { return level }
    }
  }

  none
}

// Whether a bar stays if it's clear, and otherwise goes to the nearest clear level in the pier.
spec fn is_right_move(pier: Pier, diameter: Int, from: Int, to: Int) -> Bool {
  if keeps_clearance(pier, diameter, from) { return to == from }
  0 <= to <= pier.height
    and keeps_clearance(pier, diameter, to)
    and every other in 0..=pier.height {
      if keeps_clearance(pier, diameter, other) { is_preferred(to, other, from) }
    }
}

fn clear_level(pier: Pier, diameter: Length, level: Int) -> Int {
  claim if succeeds { is_right_move(pier, diameter, level, result) }
  claim if fails {
    not keeps_clearance(pier, diameter, level)
      and every other in 0..=pier.height { not keeps_clearance(pier, diameter, other) }
  }

  if is_clear(pier, diameter, level) { return level }
  nearest_clear(pier, diameter, level, 0, pier.height)
    else fail Misfit { reason: "its bar at level {level} has no level that's clear of the joints" }
}
