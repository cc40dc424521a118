// The shape of a bar: straight legs, with a bend between each leg and the next, all in one plane.
import ./units { Length, Span }

// A bend's angle is positive to the left and negative to the right. Its allowance is what it adds
// to the cut length. That's usually negative, since legs are measured to the outside of the bends.
pub data Bend { angle: Angle, radius: Length, allowance: Int }
pub type Angle = Int where -180 <= it <= 180

// How much of each leg beside it a bend takes up: its outside radius, and more than it saves.
fn Bend.reach(self, diameter: Length) -> Int { max(@radius + diameter, 1 - @allowance) }

pub data Shape { diameter: Length, legs: List<Int>, bends: List<Bend> }
  where legs.size == bends.size + 1

pub spec fn developed_length(shape: Shape) -> Int {
  shape.legs.sum() + shape.bends.sum(bend => bend.allowance)
}

// The length of straight steel that bends into this shape.
pub fn Shape.cut_length(self) -> Int {
  claim result == developed_length(self)

  @legs.sum() + @bends.sum(bend => bend.allowance)
}

// Returns how far along the steel a leg starts.
pub fn Shape.leg_start(self, leg: Size) -> Int {
  require leg < @legs.size

  @legs[..leg].sum() + @bends[..leg].sum(bend => bend.allowance)
}

// Returns the stretch of steel that's in a leg and clear of the bends at its ends.
pub fn Shape.straight_part(self, leg: Size) -> Span {
  require leg < @legs.size

  // A cut in it leaves each bend on its own side, whatever the allowances.
  claim leg == 0 or corner_at(@legs, @bends, leg - 1) < result.start
  claim leg == @bends.size or result.end < corner_at(@legs, @bends, leg)

  curve_before = if leg > 0 { @bends[leg - 1].reach(@diameter) } else { 0 }
  curve_after = if leg < @bends.size { @bends[leg].reach(@diameter) } else { 0 }
  start = @leg_start(leg)
  Span { start: start + curve_before, end: start + @legs[leg] - curve_after }
}

// How far along the steel the leg before a bend ends.
spec fn corner_at(legs: [Int], bends: [Bend], bend: Int) -> Int {
  if 0 <= bend < min(legs.size, bends.size) {
    legs[..bend + 1].sum() + bends[..bend].sum(each => each.allowance)
  } else {
    0
  }
}

// The indexes of those of a bar's first `count` bends that are between two distances along it.
spec fn bends_between(whole: Shape, start: Int, end: Int, count: Int) -> [Int] {
  range_list(0, count).filter(i => start < corner_at(whole.legs, whole.bends, i) < end)
}

// Whether a piece, laid along a bar from `start`, reaches `end` and has just the bar's bends
// between the two, each in its place.
pub spec fn is_part(piece: Shape, whole: Shape, start: Int, end: Int) -> Bool {
  opaque
  kept = bends_between(whole, start, end, whole.bends.size)
  piece.diameter == whole.diameter
    and developed_length(piece) == end - start
    and piece.bends.size == kept.size
    and every k, i in kept {
      whole.bends.get(i) == piece.bends[k]
        and start + corner_at(piece.legs, piece.bends, k) == corner_at(whole.legs, whole.bends, i)
    }
}

// Returns the part of this bar between two distances along its steel, neither of them in a bend.
pub fn Shape.part(self, start: Int, end: Int) -> Shape {
  claim result.diameter == @diameter and developed_length(result) == end - start
  claim is_part(result, self, start, end)

  var legs = List<Int>(), bends = List<Bend>(), leg_start = start
  for i, bend in @bends {
    invariant legs.size == bends.size and bends.size == bends_between(self, start, end, i).size
    invariant leg_start == start + legs.sum() + bends.sum(each => each.allowance)
    invariant every k, j in bends_between(self, start, end, i) {
      @bends.get(j) == bends[k] and start + corner_at(legs, bends, k) == corner_at(@legs, @bends, j)
    }

    corner = @leg_start(i) + @legs[i]
    prove corner == corner_at(@legs, @bends, i)
    if start < corner < end {
      legs.push(corner - leg_start)
      bends.push(bend)
      leg_start = corner + bend.allowance
    }
  }

  legs.push(end - leg_start)
  Shape { diameter: @diameter, legs, bends }
}

// The same bar, described from its other end.
pub fn Shape.backward(self) -> Shape {
  Shape { diameter: @diameter, legs: @legs.reversed(), bends: mirrored(@bends.reversed()) }
}

// The same bar, turned over.
pub fn Shape.flipped(self) -> Shape { Shape { ..self, bends: mirrored(@bends) } }

fn mirrored(bends: [Bend]) -> List<Bend> { bends.map(bend => Bend { ..bend, angle: -bend.angle }) }

// Whether one bar can be laid exactly on the other, either way round.
pub spec fn is_same_bar(a: Shape, b: Shape) -> Bool {
  a.diameter == b.diameter
    and ((a.legs == b.legs and bends_match(a.bends, b.bends))
      or (a.legs == b.legs.reversed() and bends_match(a.bends, b.bends.reversed())))
}

// Whether the bends are the same, with all of them to the same side or all to the opposite one.
spec fn bends_match(a: [Bend], b: [Bend]) -> Bool {
  a.size == b.size
    and (every i in 0..a.size {
      a[i].radius == b[i].radius and a[i].allowance == b[i].allowance
    })
    and ((every i in 0..a.size { a[i].angle == b[i].angle })
      or (every i in 0..a.size { a[i].angle == -b[i].angle }))
}
