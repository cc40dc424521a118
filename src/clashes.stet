// Compares the parallel bars of two rules, which can clash in two ways:
// - A bar on a boundary of one rule's zones *doubles* a bar of the other if it takes that bar's
//   place. The file is refused, since which bar should give way is the engineer's choice.
// - Other bars *run into* each other if their steel is in the same place. Both are kept, and the
//   pier's heading has a note.
import ./bars { Bar, Flat, Placed, Row, Upright }
import ./nearby
import ./units { Length }

pub spec fn doubles(these: Placed, those: Placed) -> Bool {
  opaque
  any row in these.rows {
    any bar in row.bars {
      bar.is_on_boundary and any others in those.rows {
        any other in others.bars { takes_place_of(bar, other) }
      }
    }
  }
}

// Returns a bar on a zone boundary of `these` that doubles any bar of `those`.
pub fn doubled_bar(these: Placed, those: Placed) -> Bar? {
  claim (result is not none) == doubles(these, those)

  for row in these.rows {
    for bar in row.bars {
      if bar.is_on_boundary
          and those.rows.any(others => others.bars.any(other => takes_place_of(bar, other))) {
        return bar
      }
    }
  }

  none
}

// Horizontal bars on one boundary count as level, since joints can move them apart if one is
// thicker. Those that meet only from opposite faces are in different places.
fn takes_place_of(bar: Bar, other: Bar) -> Bool {
  match (bar.place, other.place) {
    (:vertical(this), :vertical(that)) => stand_in_one_place(this, that)
    (:horizontal(this), :horizontal(that)) => {
      diameters = (bar.shape.diameter, other.shape.diameter)
      share_a_boundary =
        bar.is_on_boundary and other.is_on_boundary and this.written_level() == that.written_level()
      (share_a_boundary or are_level(this, that, diameters))
        and meet_on_a_face(this, that, diameters)
    }
    else => false
  }
}

// A thin vertical bar is set in by its rule's thickest, so it takes up as much room as that one, or
// it could slip past the bar that it doubles. A very thin one could still do that. So on a landmark
// that both rules name, it's enough that the covers are the same.
fn stand_in_one_place(this: Upright, that: Upright) -> Bool {
  if this.cover == that.cover and this.landmarks.any(landmark => that.landmarks.has(landmark)) {
    return this.axis.is_alongside(that.axis)
  }

  this.axis.comes_within(that.axis, this.thickest + that.thickest)
}

// Whether a bar of one rule runs into a bar of the other.
pub fn run_into_each_other(these: Placed, those: Placed) -> Bool {
  these.rows.any(this => {
    those.rows.any(that => {
      reach = (thickest(this) + thickest(that)).ceil_div(2)
      not nearby.pairs(this.bars, that.bars, reach, (a, b) => runs_into(a, b)).is_empty()
    })
  })
}

fn thickest(row: Row) -> Int {
  row.bars.map(bar => bar.shape.diameter).max() else panic("a row has a bar")
}

// Whether two bars run the same way, with their steel in the same place somewhere.
pub fn runs_into(bar: Bar, other: Bar) -> Bool {
  diameters = (bar.shape.diameter, other.shape.diameter)
  match (bar.place, other.place) {
    (:vertical(this), :vertical(that)) =>
      this.axis.comes_within(that.axis, diameters.0 + diameters.1)
    (:horizontal(this), :horizontal(that)) => are_level(this, that, diameters)
      and (meet_on_a_face(this, that, diameters) or meet_across_the_pier(this, that, diameters))
    else => false
  }
}

// Whether two horizontal bars with these diameters have steel at the same level.
fn are_level(this: Flat, that: Flat, diameters: (Length, Length)) -> Bool {
  2 * (this.level - that.level).abs() < diameters.0 + diameters.1
}

// Whether they meet in plan along a face that both follow, at their covers or as they're made.
fn meet_on_a_face(this: Flat, that: Flat, diameters: (Length, Length)) -> Bool {
  (thickness, other_thickness) = diameters
  this.legs.any((face, leg) => {
    other_leg = that.legs.get(face) else return false
    -other_thickness < that.cover - this.cover < thickness
      or -2 * other_thickness < other_leg.inset - leg.inset < 2 * thickness
  })
}

// Whether they meet in plan from opposite faces, as they can in a thin pier.
fn meet_across_the_pier(this: Flat, that: Flat, diameters: (Length, Length)) -> Bool {
  both = 2 * (diameters.0 + diameters.1)
  this.legs.any((face, leg) => {
    opposite = that.legs.get(face.next().next()) else return false
    0 < leg.at_cover + opposite.at_cover < both or 0 < leg.as_made + opposite.as_made < both
  })
}
