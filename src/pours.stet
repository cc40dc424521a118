// The pours that a pier is concreted in, and the joints between them.
import ./outline { Block }
import ./units { Length }
import ./zones { read_offset }

// What a design says. `projection` is how far a piece may rise above the top of its pour, and
// `clearance` is how far horizontal bars keep from the joints between the base and the top.
pub data Pouring { height: Length, projection: Length, clearance: Length? }

// The levels of a pier's joints, going up from its base to its top. Pour i ends at joint i, so pour
// 0 is the footing, and the one after the last joint is the cap.
pub data Pours { joints: List<Int>, projection: Length, clearance: Length? = none }
  where joints.is_sorted()

pub fn Pours.count(self) -> Int { @joints.size + 1 }

// Returns the pour that holds a level, or the one above if the level is a joint's.
pub fn Pours.holding(self, level: Int) -> Size {
  claim result < @count()
  claim every i, joint in @joints { (i < result) == (joint <= level) }

  @joints.partition_point(joint => joint <= level)
}

pub fn Pours.name(self, pour: Size) -> Text {
  if pour == 0 { "footing" } else if pour == @joints.size { "cap" } else { "{pour}" }
}

pub fn Pours.find(self, name: Str) -> Size? {
  for pour in 0..@count() {
    if @name(pour) == name { return pour }
  }

  none
}

pub fn read_pouring(given: Block?) -> Pouring? {
  line = try given
  form = "pours MILLIMETRES projection MILLIMETRES [clear MILLIMETRES]"
  words = line.leaf()
  [_, height, "projection", projection, ..] = words else fail line.expected(form)
  Pouring {
    height: line.length(height),
    projection: line.length(projection),
    clearance: match words[4..] {
      [] => none
      ["clear", clearance] => line.length(clearance)
      else => fail line.expected(form)
    },
  }
}

// Returns the pours of a pier of this height, given its design's line and its own.
pub fn read(given: Pouring?, own_joints: Block?, height: Length) -> Pours? {
  pouring = given else {
    line = try own_joints
    fail line.mistake("joints need a 'pours' line in the pier's design")
  }

  between = if own_joints is some(line) {
    read_joints(line, height)
  } else {
    List.filled_by((height - 1) / pouring.height, i => (i + 1) * pouring.height)
  }

  Pours {
    joints: [0] + between + [height],
    projection: pouring.projection,
    clearance: pouring.clearance,
  }
}

fn read_joints(line: Block, height: Length) -> List<Int> {
  var levels = Set<Int>()
  for word in line.leaf()[1..] {
    level = read_offset(line, word, :up).along(height)
    if not (0 < level < height) {
      fail line.mistake("'{word}' is level {level}, which isn't between the base and the top")
    }

    if levels.has(level) {
      fail line.mistake("the joint at level {level} is given twice")
    }

    levels.add(level)
  }

  if levels.is_empty() { fail line.expected("joints PLACE...") }
  levels.keys().sorted()
}
