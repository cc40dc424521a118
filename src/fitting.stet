// Measures a pier for a rule, and fails if the rule doesn't fit it.
import ./piers { Face, Pier }
import ./units { Length }
import ./zones { Offset }

// A rule can't be built in this pier.
pub data Misfit { reason: Text }

// Bars may go past an end of the pier, into its footing or its cap, only by a distance that's
// measured from that end. "base+8000" on a shorter pier would put them in the air.
pub fn level_in(pier: Pier, offset: Offset) -> Int {
  level = offset.along(pier.height)
  if (level < 0 and offset.anchor != :start) or (level > pier.height and offset.anchor != :end) {
    fail Misfit { reason: "it reaches level {level}, outside the pier" }
  }

  level
}

pub fn face_width(pier: Pier, face: Face, level: Int) -> Length {
  pier.face_width(face, level)
    else fail Misfit { reason: "the pier's taper can't be carried on to level {level}" }
}
