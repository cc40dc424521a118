// A bar in its place in a pier, before it's divided.
import ./axes { Axis }
import ./designs { Rule }
import ./dividing { Ceiling, is_under }
import ./piers { Face, Pier }
import ./pours { Pours }
import ./shapes { Shape, developed_length }
import ./spacing { Position }
import ./stations { Squeeze }
import ./units { Length, Span }
import ./zones { Offset }

pub data Bar {
  place: Place,
  shape: Shape,
  overlap: Length,  // the length of any overlap in it
  runs: List<Run>,
  forbidden: List<Span>,  // along the steel, where the design allows no overlap
  is_on_boundary: Bool,
  girth: Int? = none,  // the steel that goes once round the pier, if the bar does
  pour_limits: PourLimits = PourLimits {},
}
  where forbidden.all(span => span.start <= span.end),
    not runs.is_empty(),
    runs.all(run => 0 <= run.straight.start <= run.straight.end <= shape.cut_length()),
    every j in 0..runs.size {
      every i in 0..j { runs[i].straight.end <= runs[j].straight.start }
    }

// What a pier's pours ask of a vertical bar, along its steel. No overlap may cross one of `joints`.
pub data PourLimits { joints: List<Span> = [], ceilings: List<Ceiling> = [] }
  where joints.all(span => span.start <= span.end)

// Whether a stretch of a bar's steel is all below one level or all above another.
pub spec fn Bar.is_outside(self, start: Int, end: Int, lowest: Int, highest: Int) -> Bool {
  match @place {
    :horizontal(flat) => 2 * max(lowest - flat.level, flat.level - highest) >= @shape.diameter
    :vertical(upright) => {
      run = @runs.first() else return false
      upright.axis.above(end - run.datum, lowest) <= 0
        or upright.axis.above(start - run.datum, highest) >= 0
    }
  }
}

// Whether an overlap that keeps out of `forbidden` is sure to be out of the rule's forbidden zones.
pub spec fn Bar.forbids_zones_of(self, rule: Rule, pier: Pier) -> Bool {
  every stretch: Span {
    if 0 <= stretch.start < stretch.end <= developed_length(@shape)
        and every span in @forbidden { stretch.end <= span.start or span.end <= stretch.start } {
      every band in rule.no_overlaps {
        @is_outside(stretch.start, stretch.end, band.lowest(pier), band.highest(pier))
      }
    }
  }
}

// Whether a stretch of a vertical bar's steel is all on one side of each joint.
pub spec fn Bar.crosses_no_joint(self, start: Int, end: Int, pours: Pours) -> Bool {
  @place is :horizontal(_) or every joint in pours.joints { @is_outside(start, end, joint, joint) }
}

// Whether a piece of a vertical bar has its straight leg no more than the projection above any
// joint that the leg starts below. The lowest of those is the top of its pour.
pub spec fn Bar.is_within_projection(self, start: Int, end: Int, pours: Pours) -> Bool {
  :vertical(upright) = @place else return true
  run = @runs.first() else return false
  (bottom, top) = (max(start - run.datum, 0), min(end - run.datum, upright.leg))
  every joint in pours.joints {
    upright.axis.above(bottom, joint) >= 0 or upright.axis.above(top, joint + pours.projection) <= 0
  }
}

// Whether overlaps and pieces that keep to `pour_limits` are sure to suit the pier's pours.
pub spec fn Bar.has_limits_of(self, pier: Pier) -> Bool {
  pours = pier.pours else return true
  every stretch: Span {
    (if stretch.start < stretch.end
        and (any run in @runs {
          run.straight.start <= stretch.start and stretch.end <= run.straight.end
        })
        and every span in @pour_limits.joints {
          stretch.end <= span.start or span.end <= stretch.start
        } {
      @crosses_no_joint(stretch.start, stretch.end, pours)
    })
      and if is_under(@pour_limits.ceilings, stretch.start, stretch.end) {
        @is_within_projection(stretch.start, stretch.end, pours)
      }
  }
}

pub type Place = horizontal(Flat) | vertical(Upright)

pub data Flat { level: Int, origin: Origin, cover: Length, legs: Map<Face, Leg> }

// How a horizontal bar came to be at its level.
pub type Origin =
  | as_written        // its zones put it there
  | moved(from: Int)  // to be clear of the joints
  | added             // to fill a gap that the moves left

// Returns the level that the bar's zones gave it.
pub fn Flat.written_level(self) -> Int? {
  match @origin {
    :as_written => @level
    :moved(from) => from
    :added => none
  }
}

// Where the outside of a horizontal bar is on one face, in half millimetres. Rounding the bar's
// legs down can pull it in past its cover.
pub data Leg {
  inset: Int,     // from the face, once the bar is made
  at_cover: Int,  // from the pier's axis, at its cover
  as_made: Int,   // from the pier's axis, once the bar is made
}

// `from_edge` is from the left edge of the face to the bar's centre. That's where the rule's
// thickest bar, whose diameter is `thickest`, would have its cover.
pub data Upright {
  face: Face,
  from_edge: Position,
  axis: Axis,
  leg: Int,  // the length of its straight leg, from the axis's bottom
  cover: Length,
  thickest: Length,
  widest_spacing: Length,     // that's written in its rule
  landmarks: List<Landmark>,  // those that it stands on
}

// A place that two vertical rules can name alike, whatever their diameters.
pub type Landmark =
  | corner(Face)            // where that face starts
  | boundary(Face, Offset)  // of a zone, as it's written

// As in "level 2500", or "front 82", or "front 600/550" for a bar whose bottom and top differ.
pub fn Place.text(self) -> Text {
  match self {
    :horizontal(flat) => "level {flat.level}"
    :vertical(upright) => {
      Position { bottom, top } = upright.from_edge
      if bottom == top {
        "{upright.face.name} {bottom}"
      } else {
        "{upright.face.name} {bottom}/{top}"
      }
    }
  }
}

// A leg that lies along a face. Only these can hold an overlap, and hooks can't. `datum` is the
// distance along the steel of the point that the bars of a row have in line with each other.
pub data Run { face: Face, straight: Span, datum: Int }

// Bars that lie side by side, in order. In a ring, the last is beside the first.
pub data Row { bars: List<Bar>, is_ring: Bool = false }

pub spec fn Row.are_beside(self, i: Int, j: Int) -> Bool {
  (low, high) = (min(i, j), max(i, j))
  0 <= low < high < @bars.size and (high == low + 1 or (@is_ring and high - low == @bars.size - 1))
}

// Returns the indexes of the bars on either side of one.
pub fn Row.neighbours(self, index: Size) -> List<Size> {
  require index < @bars.size
  claim every other: Size { result.has(other) == @are_beside(index, other) }

  last = @bars.size - 1
  var indexes = List<Size>()
  if index > 0 { indexes.push(index - 1) } else if @is_ring and last > 0 { indexes.push(last) }
  if index < last { indexes.push(index + 1) } else if @is_ring and last > 0 { indexes.push(0) }
  indexes
}

// All the bars of one rule in one pier.
pub data Placed { rows: List<Row>, squeezes: Set<Squeeze> }

pub spec fn Placed.forbids_zones_of(self, rule: Rule, pier: Pier) -> Bool {
  every row in @rows {
    every bar in row.bars { bar.forbids_zones_of(rule, pier) }
  }
}

pub spec fn Placed.has_limits_of(self, pier: Pier) -> Bool {
  every row in @rows {
    every bar in row.bars { bar.has_limits_of(pier) }
  }
}
