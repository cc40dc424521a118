// Places the bars that run up a pier. On a tapered face they fan out, so each has its own length.
import ./axes { Axis, Point }
import ./bars { Bar, Landmark, Placed, PourLimits, Row, Run, Upright }
import ./bending
import ./clashes
import ./designs { Rule, Vertical }
import ./dividing { Ceiling, is_under }
import ./fitting { Misfit }
import ./piers { Face, Pier }
import ./pours { Pours }
import ./spacing { Position }
import ./stations { Squeeze, Station }
import ./units { Length, Span, round_down }
import ./zones { Chain }

// The box whose edges are a rule's four corner bars. Zones across a face are measured in it.
data Cage {
  pier: Pier,
  levels: Span,
  thickest: Length,
  widest_spacing: Length,
  insets: List<Int>,
  widths: List<Position>,
}

fn Cage.new(rule: Rule, layout: Vertical, pier: Pier) -> Cage {
  levels = Span {
    start: fitting.level_in(pier, layout.levels.bottom),
    end: fitting.level_in(pier, layout.levels.top),
  }

  if levels.end <= levels.start { fail Misfit { reason: "its levels meet or cross" } }

  // All of a rule's bars are centred where its thickest has its cover, so that corners line up.
  thickest =
    layout.chains.values().map(chain => chain.thickest()).max() else panic("a rule has a face")
  insets = Face.all.map(face => pier.inset(face.next(), rule.cover + thickest.ceil_div(2)))
  widths = Face.all.map(face => Position {
    bottom: fitting.face_width(pier, face, levels.start) - 2 * insets[Int(face)],
    top: fitting.face_width(pier, face, levels.end) - 2 * insets[Int(face)],
  })

  if widths.any(width => min(width.bottom, width.top) < thickest) {
    fail Misfit { reason: "its cover leaves no room for its bars" }
  }

  widest_spacing =
    layout.chains.values().flat_map(chain => chain.spacings()).max() else panic("a rule has a zone")
  Cage { pier, levels, thickest, widest_spacing, insets, widths }
}

fn Cage.width(self, face: Face) -> Position { @widths[Int(face)] }

fn Cage.boundaries(self, face: Face, chain: Chain) -> List<Position> {
  width = @width(face)
  boundaries = chain.boundaries.map(offset => Position {
    bottom: offset.along(width.bottom),
    top: offset.along(width.top),
  })

  (first, last) = (boundaries[0], boundaries[boundaries.size - 1])
  if min(first.bottom, first.top) < 0 or last.bottom > width.bottom or last.top > width.top {
    fail Misfit { reason: "its zones go past a corner of the {face.name} face" }
  }

  boundaries
}

fn Cage.axis(self, face: Face, at: Position) -> Axis {
  (width, depth) = (@width(face), @width(face.next()))
  Axis {
    levels: @levels,
    bottom: point_on(face, 2 * at.bottom - width.bottom, depth.bottom),
    top: point_on(face, 2 * at.top - width.top, depth.top),
  }
}

fn Cage.corners(self) -> Map<Axis, List<Landmark>> {
  Map.of(Face.all, face => (@axis(face, Position { bottom: 0, top: 0 }), [Landmark.corner(face)]))
}

// `along` is from the middle of the face, and `out` is from the middle of the pier.
fn point_on(face: Face, along: Int, out: Int) -> Point {
  match face {
    :front => Point { x: along, y: -out }
    :right => Point { x: out, y: along }
    :back => Point { x: -along, y: out }
    :left => Point { x: -out, y: -along }
  }
}

// Whether a bar's axis is between these levels, and is measured from the end of any start hook.
spec fn rises_between(bar: Bar, bottom: Int, top: Int, rule: Rule) -> Bool {
  :vertical(upright) = bar.place else return false
  run = bar.runs.first() else return false
  upright.axis.levels.start == bottom
    and upright.axis.levels.end == top
    and if rule.hooks.start is some(hook) {
      bar.shape.bends.first() is some(bend) and run.datum == hook.length + bend.allowance
    } else {
      run.datum == 0
    }
}

pub fn place(rule: Rule, layout: Vertical, pier: Pier, rounding: Length) -> Placed {
  claim if succeeds {
    result.forbids_zones_of(rule, pier) and result.has_limits_of(pier)
  }

  claim if succeeds {
    every row in result.rows {
      every bar in row.bars {
        rises_between(
          bar,
          layout.levels.bottom.place_on(pier.height),
          layout.levels.top.place_on(pier.height),
          rule,
        )
      }
    }
  }

  cage = Cage(rule, layout, pier)
  var by_face = Map<Face, List<Station>>(), squeezes = Set<Squeeze>()

  // These are found by axis, since a bar in a corner may be on boundaries of two faces.
  var landmarks = cage.corners()
  for face, chain in layout.chains {
    boundaries = cage.boundaries(face, chain)
    for i, place in chain.boundaries {
      landmarks.get_or_insert(cage.axis(face, boundaries[i]), []).push(:boundary(face, place))
    }

    by_face[face] = stations.of_chain(chain, boundaries)
    squeezes.add_all(stations.squeezes(chain, boundaries))
  }

  share_corners(edit by_face, cage)

  var rows = List<Row>()
  for faces in adjoining(layout.chains.keys()) {
    var row = Row { bars: [], is_ring: faces.size == 4 }
    for face in faces {
      for station in by_face[face] {
        row.bars.push(bar_at(station, face, rule, cage, landmarks, rounding))
      }
    }

    for i, bar in row.bars {
      if row.neighbours(i).any(other => clashes.runs_into(bar, row.bars[other])) {
        fail Misfit { reason: "its bars run into each other near a corner" }
      }
    }

    rows.push(row)
  }

  Placed { rows, squeezes }
}

// Where two faces both put a bar in their corner, only the second keeps it, at the thicker size.
fn share_corners(edit by_face: Map<Face, List<Station>>, cage: Cage) {
  for face in Face.all {
    last = by_face.get(face)?.last() else continue
    first = by_face.get(face.next())?.first() else continue
    if last.at != cage.width(face) or first.at != Position { bottom: 0, top: 0 } { continue }

    if last.size.diameter > first.size.diameter { by_face[face.next()][0].size = last.size }
    _ = by_face[face].pop()
  }
}

// Groups the faces that meet at corners, each group in order round the pier.
fn adjoining(faces: [Face]) -> List<List<Face>> {
  if faces.size == 4 { return [copy Face.all] }

  Face.all.filter(face => faces.has(face) and not faces.has(face.previous())).map(first => {
    var group: List<Face> = [first], next = first.next()
    while faces.has(next) {
      group.push(next)
      next = next.next()
    }

    group
  })
}

fn bar_at(
  station: Station,
  face: Face,
  rule: Rule,
  cage: Cage,
  landmarks: Map<Axis, List<Landmark>>,
  rounding: Length,
) -> Bar {
  claim if succeeds { result.forbids_zones_of(rule, cage.pier) }
  claim if succeeds { result.has_limits_of(cage.pier) }
  claim if succeeds {
    rises_between(result, cage.levels.start, cage.levels.end, rule)
  }

  claim if succeeds {
    result.shape.diameter == station.size.diameter and result.overlap == station.size.overlap
  }

  axis = cage.axis(face, station.at)
  length = round_down(axis.length(), rounding)
  shape = bending.bend_bar(station.size, [length], rule.hooks)
  leg = bending.first_face_leg(rule.hooks)
  datum = shape.leg_start(leg)
  forbidden = rule.forbidden_levels(cage.pier).map(levels => widened(levels, axis, datum, rounding))

  inset = cage.insets[Int(face)]
  from_edge = Position { bottom: inset + station.at.bottom, top: inset + station.at.top }
  Bar {
    place: :vertical(Upright {
      face,
      from_edge,
      axis,
      leg: length,
      cover: rule.cover,
      thickest: cage.thickest,
      widest_spacing: cage.widest_spacing,
      landmarks: landmarks.get(axis) else [],
    }),
    shape,
    overlap: station.size.overlap,
    runs: [Run { face, straight: shape.straight_part(leg), datum }],
    forbidden,
    is_on_boundary: station.is_on_boundary,
    pour_limits: if cage.pier.pours is some(pours) {
      pour_limits(pours, axis, datum, length, rounding)
    } else {
      PourLimits {}
    },
  }
}

// Returns the stretch of a bar's steel that takes in these levels. Widening it to round figures
// gives bars that lean almost alike the same pieces.
fn widened(levels: Span, axis: Axis, datum: Int, rounding: Length) -> Span {
  claim every at: Int {
    if at <= result.start { axis.above(at - datum, levels.start) <= 0 }
  }

  claim every at: Int {
    if at >= result.end { axis.above(at - datum, levels.end) >= 0 }
  }

  along = axis.stretch_between(levels)
  Span {
    start: datum + round_down(along.start, rounding),
    end: datum + along.end.round_up(rounding),
  }
}

// Whether a stretch of the leg that's out of these spans is all on one side of a level.
spec fn keeps_off(spans: [Span], axis: Axis, datum: Int, leg: Int, level: Int) -> Bool {
  every stretch: Span {
    if datum <= stretch.start < stretch.end <= datum + leg
        and every span in spans { stretch.end <= span.start or span.end <= stretch.start } {
      axis.above(stretch.end - datum, level) <= 0 or axis.above(stretch.start - datum, level) >= 0
    }
  }
}

// Whether a piece that's under these ceilings, and starts below a level, has its straight leg no
// more than the projection above that level.
spec fn keeps_down(
  ceilings: [Ceiling],
  axis: Axis,
  datum: Int,
  leg: Int,
  level: Int,
  projection: Int,
) -> Bool {
  every piece: Span {
    if is_under(ceilings, piece.start, piece.end) {
      axis.above(max(piece.start - datum, 0), level) >= 0
        or axis.above(min(piece.end - datum, leg), level + projection) <= 0
    }
  }
}

// The bar's straight leg starts at `datum`, and is `leg` long. Hooks don't count, so a joint at the
// leg's bottom is below the first piece, and a ceiling at its top doesn't limit the last.
fn pour_limits(pours: Pours, axis: Axis, datum: Int, leg: Int, rounding: Length) -> PourLimits {
  proved require 0 <= leg <= axis.whole_length()
  claim every level in pours.joints {
    keeps_off(result.joints, axis, datum, leg, level)
      and keeps_down(result.ceilings, axis, datum, leg, level, pours.projection)
  }

  var joints = List<Span>(), ceilings = List<Ceiling>()
  for at, level in pours.joints {
    invariant every done in pours.joints[..at] {
      keeps_off(joints, axis, datum, leg, done)
        and keeps_down(ceilings, axis, datum, leg, done, pours.projection)
    }

    if not (axis.levels.start < level < axis.levels.end) { continue }

    joint = widened(Span { start: level, end: level }, axis, datum, rounding)
    joints.push(joint)
    highest = level + pours.projection
    end = widened(Span { start: highest, end: highest }, axis, datum, rounding).start
    if end < datum + leg { ceilings.push(Ceiling { before: joint.end, end }) }
  }

  PourLimits { joints, ceilings }
}
