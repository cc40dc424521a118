// The concrete: a rectangular pier whose faces taper evenly about its vertical axis.
import ./outline { Block }
import ./pours { Pours }
import ./units { Length }

// The faces in order, anticlockwise from above. Seen from outside, each starts at its left edge.
pub type Face = front | right | back | left

pub fn Face.next(self) -> Face { Face.all[(Int(self) + 1) % 4] }

pub fn Face.previous(self) -> Face { Face.all[(Int(self) + 3) % 4] }

// The front and the back span the width, and the other two faces span the depth.
pub data Plan { width: Length, depth: Length }

fn Plan.across(self, face: Face) -> Length {
  if face is :front | :back { @width } else { @depth }
}

pub data Pier {
  name: Text,
  design: Text,
  height: Length,
  base: Plan,
  top: Plan,
  pours: Pours? = none,
}

// Reads the pier's own line. Its pours depend on its design too.
pub fn read(line: Block) -> Pier {
  [_, name, design, "height", height, "base", width, "x", depth, "top", top_width, "x", top_depth] =
    line.words
      else fail line.expected("pier NAME DESIGN height HEIGHT base WIDTH x DEPTH top WIDTH x DEPTH")
  Pier {
    name,
    design,
    height: line.length(height),
    base: Plan { width: line.length(width), depth: line.length(depth) },
    top: Plan { width: line.length(top_width), depth: line.length(top_depth) },
  }
}

// Returns a face's width at a level above the base. Past either end of the pier the taper carries
// on, as a straight bar does.
pub fn Pier.width_at(self, face: Face, level: Int) -> Int {
  growth = @top.across(face) - @base.across(face)
  @base.across(face) + (growth * level).floor_div(@height)
}

// The same, but none where the taper has run out or run out of range.
pub fn Pier.face_width(self, face: Face, level: Int) -> Length? {
  Length.of(@width_at(face, level))
}

// Returns how far in from a face, on the level, a point is that's `distance` from its surface.
pub fn Pier.inset(self, face: Face, distance: Int) -> Int {
  lean = F64(@top.across(face.next()) - @base.across(face.next())) / 2.0 / F64(@height)
  (F64(distance) * (1.0 + lean * lean).sqrt()).round().to_int() else panic("lengths are in range")
}
