// Places the bars that run round a pier: links, U bars, corner bars and straight bars on one face.
import ./bars { Bar, Flat, Leg, Placed, Row, Run }
import ./bending
import ./clearing { Tier }
import ./designs { Horizontal, Rule }
import ./fitting { Misfit }
import ./piers { Face, Pier }
import ./spacing { at_level }
import ./stations { Station }
import ./steel { BarSize }
import ./units { Length, Span, round_down }

// Whether a bar at its cover from each of these faces has that cover from the opposite one too.
spec fn has_cover_behind(
  pier: Pier,
  faces: [Face],
  cover: Length,
  diameter: Int,
  level: Int,
) -> Bool {
  every face in faces {
    pier.inset(face, cover) + diameter + pier.inset(face, cover)
      <= pier.width_at(face.next(), level)
  }
}

pub fn place(rule: Rule, layout: Horizontal, pier: Pier, rounding: Length) -> Placed {
  claim if succeeds {
    result.forbids_zones_of(rule, pier) and result.has_limits_of(pier)
  }

  claim if succeeds {
    every row in result.rows {
      every bar in row.bars {
        bar.place is :horizontal(flat)
          and clearing.keeps_clearance(pier, bar.shape.diameter, flat.level)
          and clearing.keeps_cover(pier, rule.cover, bar.shape.diameter, flat.level, flat.origin)
          and has_cover_behind(pier, layout.faces, rule.cover, bar.shape.diameter, flat.level)
      }
    }
  }

  offsets = layout.chain.boundaries
  for end in [offsets[0], offsets[offsets.size - 1]] { _ = fitting.level_in(pier, end) }
  levels = offsets.map(offset => offset.along(pier.height))
  boundaries = levels.map(level => at_level(level))

  written = stations.of_chain(layout.chain, boundaries).map(station => as_written(station))
  row = Row {
    bars: clearing.keep_clear(written, layout.chain, levels, pier, rule.cover)
      .map(tier => bar_at(tier, rule, layout, pier, rounding)),
  }

  Placed { rows: [row], squeezes: stations.squeezes(layout.chain, boundaries) }
}

fn as_written(station: Station) -> Tier {
  Station { at, size, is_on_boundary } = station
  Tier { level: at.bottom, origin: :as_written, size, is_on_boundary }
}

fn bar_at(tier: Tier, rule: Rule, layout: Horizontal, pier: Pier, rounding: Length) -> Bar {
  claim if succeeds {
    result.forbids_zones_of(rule, pier) and result.has_limits_of(pier)
  }

  claim if succeeds {
    result.shape.diameter == tier.size.diameter and result.overlap == tier.size.overlap
  }

  claim if succeeds {
    result.place is :horizontal(flat) and flat.level == tier.level and flat.origin == tier.origin
  }

  claim if succeeds {
    has_cover_behind(pier, layout.faces, rule.cover, tier.size.diameter, tier.level)
  }

  level = tier.level
  legs = layout.faces.map(face => {
    inside_cover = fitting.face_width(pier, face, level) - 2 * pier.inset(face.next(), rule.cover)
    round_down(inside_cover, rounding)
  })

  shape = bending.bend_bar(tier.size, legs, rule.hooks)
  for face in layout.faces {
    if depth_inside_cover(pier, face, rule.cover, level) < shape.diameter {
      fail Misfit {
        reason: "its bar at level {level} lacks its cover from the {face.next().next().name} face",
      }
    }
  }

  var runs = List<Run>()
  for i, face in layout.faces {
    // The pier tapers about its axis, so the middles of the legs are above one another.
    leg = bending.first_face_leg(rule.hooks) + i
    runs.push(Run {
      face,
      straight: shape.straight_part(leg),
      datum: shape.leg_start(leg) + legs[i] / 2,
    })
  }

  // A bar is in a forbidden zone if any of its thickness is.
  radius = shape.diameter.ceil_div(2)
  is_forbidden =
    rule.forbidden_levels(pier).any(zone => zone.start - radius < level < zone.end + radius)
  Bar {
    place: :horizontal(Flat {
      level,
      origin: tier.origin,
      cover: rule.cover,
      legs: place_legs(layout.faces, legs, rule.cover, pier, level),
    }),
    shape,
    overlap: tier.size.overlap,
    runs,
    forbidden: if is_forbidden { [Span { start: 0, end: shape.cut_length() }] } else { [] },
    is_on_boundary: tier.is_on_boundary,
    girth: girth(legs, tier.size),
  }
}

// Returns what's left, on the level, between the cover of a face and that of the opposite one.
fn depth_inside_cover(pier: Pier, face: Face, cover: Length, level: Int) -> Int {
  pier.width_at(face.next(), level) - 2 * pier.inset(face, cover)
}

// The corner that closes a link counts like the other three.
fn girth(legs: [Int], size: BarSize) -> Int? {
  if legs.size < 4 { return none }
  corner = size.bend(90) else panic("the link's corners have been bent")
  legs.sum() + 4 * corner.allowance
}

// Legs on opposite faces are as far apart as the leg that joins them is long, and any other leg has
// its cover.
fn place_legs(faces: [Face], legs: [Int], cover: Length, pier: Pier, level: Int) -> Map<Face, Leg> {
  var by_face = Map<Face, Leg>()
  for i, face in faces {
    depth = pier.width_at(face.next(), level)
    at_cover = depth_inside_cover(pier, face, cover, level)
    as_made = if i + 2 < faces.size { legs[i + 1] } else if i >= 2 { legs[i - 1] } else { at_cover }
    by_face[face] = Leg { inset: depth - as_made, at_cover, as_made }
  }

  by_face
}
