// Finds the bars of two rules that lie near each other, without trying every pair.
import ./bars { Bar }
import ./piers { Face }

// Returns the indexes of the pairs of bars, from rows of two rules, whose overlaps should be
// staggered. A row's bars all have the same cover and widest spacing.
pub fn neighbours(these: [Bar], those: [Bar]) -> List<(Size, Size)> {
  (:vertical(first), :vertical(other)) = (these[0].place, those[0].place) else return []
  if first.cover != other.cover { return [] }

  reach = max(first.widest_spacing, other.widest_spacing)
  pairs(these, those, reach, (a, b) => {
    (a.place, b.place) is (:vertical(this), :vertical(that))
      and this.axis.is_no_farther_than(that.axis, 2 * reach)
  })
}

// Returns the indexes of the pairs of bars from two rows that pass a test. It's given only bars
// that are parallel, and whose centres come within about `reach` along a face, or up the pier.
pub fn pairs(
  these: [Bar],
  those: [Bar],
  reach: Int,
  passes: fn(Bar, Bar) -> Bool,
) -> List<(Size, Size)> {
  var found = List<(Size, Size)>(), line_start = 0
  limit = F64(reach + 1)  // The extra millimetre is for the rounding of floats.

  // A row's bars on one face are in order at every level, so those within reach are together.
  for line in those.chunks_by(bar => face_of(bar)) {
    for i, this in these {
      first = line.partition_point(that => lead(that, this) is some((_, most)) and most < -limit)
      for j in first..line.size {
        (least, _) = lead(line[j], this) else break
        if least > limit { break }
        if passes(this, line[j]) { found.push((i, line_start + j)) }
      }
    }

    line_start += line.size
  }

  found
}

fn face_of(bar: Bar) -> Face? {
  if bar.place is :vertical(upright) { upright.face } else { none }
}

// Returns the least and the most that a bar is ahead of another, going the way that its row does.
// It's none if they aren't parallel, or are vertical and share no level.
fn lead(bar: Bar, other: Bar) -> (F64, F64)? {
  match (bar.place, other.place) {
    (:horizontal(this), :horizontal(that)) =>
      (F64(this.level - that.level), F64(this.level - that.level))
    (:vertical(this), :vertical(that)) => {
      (low, high) = try that.axis.offsets_to(this.axis)
      (below, above) = (along(this.face, low) / 2.0, along(this.face, high) / 2.0)
      (min(below, above), max(below, above))
    }
    else => none
  }
}

fn along(face: Face, offset: (F64, F64)) -> F64 {
  match face {
    :front => offset.0
    :right => offset.1
    :back => -offset.0
    :left => -offset.1
  }
}
