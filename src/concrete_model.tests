// A model of a pier's concrete and its joints, for the random tests. It uses none of the program's
// code.

// A face is its position here. The methods below also take one that has gone round past the last.
pub const face_names: List<Text> = ["front", "right", "back", "left"]

// `base` and `top` are each a width and a depth.
pub data Concrete { height: Int, base: [Int; 2], top: [Int; 2] }

pub fn Concrete.width(self, face: Int, level: Int) -> Int {
  (@base[face % 2] * (@height - level) + @top[face % 2] * level).floor_div(@height)
}

// How far in from a face, on the level, a point is that's `distance` from its surface.
pub fn Concrete.inset(self, face: Int, distance: Int) -> Int {
  slope = F64(@base[(face + 1) % 2] - @top[(face + 1) % 2]).atan2(2.0 * F64(@height))
  (F64(distance) / slope.cos()).round().to_int() else panic("it's small")
}

// Returns the end of a project file: any line of pours in the design, and then the pier.
pub fn Concrete.text(self, pours: Pouring?) -> Text {
  pier = "pier P D height {@height} base {@base[0]} x {@base[1]} top {@top[0]} x {@top[1]}"
  given = pours else return pier
  clear = if given.clearance is some(distance) { " clear {distance}" } else { "" }
  text = " pours {given.step} projection {given.projection}{clear}\n{pier}"
  if given.own_joints.is_empty() { return text }
  "{text}\n joints {given.own_joints.map(level => "base+{level}").join(" ")}"
}

// `own_joints` are the levels in the pier's own line, if it has one.
pub data Pouring { step: Int, projection: Int, own_joints: List<Int>, clearance: Int? = none }

// Returns the levels of the joints in a pier of this height, going up.
pub fn Pouring.joints(self, height: Int) -> List<Int> {
  var joints = @own_joints + [0, height]
  for level in @step..height by @step {
    if @own_joints.is_empty() { joints.push(level) }
  }

  joints.sorted()
}
