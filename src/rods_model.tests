// A slow model of how the bars of a random mix lie: which are neighbours, and which clash. Only
// each bar's place on its face, and its pieces, are taken from the program.
import ./lists
import ./marks { Marks }
import ./outline { Mistake }
import ./project
import ./random_mixes { Mix, Rule, overlap_of }
import ./schedule { Entry }

// A vertical bar has a face, and its ends in plan, in half millimetres from the pier's axis. A
// horizontal one has only a level.
pub data Rod {
  rule: Rule,
  diameter: Int,
  face: Int = 0,
  ends: [(Int, Int); 2] = [(0, 0); 2],
  level: Int = 0,
  length: Int = 0,
  laps: List<Int>? = none,  // where its overlaps start, from its bottom, if it's resolved
  reason: Text = "",        // why it isn't
}

pub fn Rod.rise(self) -> Int { @rule.levels[1] - @rule.levels[0] }

// The bars of each rule, and the notes in the pier's heading.
pub data Built { rods: List<List<Rod>>, notes: List<Text> }

// Returns none if the file is refused.
pub fn build(mix: Mix) -> Built? {
  compiled = schedule.compile(project.read(mix.text())) catch Mistake { message, .. } {
    expect message.contains("doesn't fit pier P")
    return none
  }

  pier = compiled.piers[0]
  Built {
    rods: List.filled_by(mix.rules.size, i => {
      pier.bars
        .filter(bar => bar.rule == "r{i}")
        .map(bar => mix.rod(mix.rules[i], bar, compiled.marks))
    }),
    notes: lists.write(pier, compiled.marks, [])
      .lines()
      .filter_map(line => { line.strip_prefix("Note: ").map(note => "{note}") }),
  }
}

fn Mix.rod(self, rule: Rule, bar: Entry, marks: Marks) -> Rod {
  match bar.place {
    :horizontal(flat) => Rod { rule, diameter: bar.diameter, level: flat.level }
    :vertical(upright) => {
      face = Int(upright.face)
      ends = [
        @point(rule, face, upright.from_edge.bottom, rule.levels[0]),
        @point(rule, face, upright.from_edge.top, rule.levels[1]),
      ]
      (x, y) = (ends[1].0 - ends[0].0, ends[1].1 - ends[0].1)
      length = (x * x + y * y + 4 * (rule.levels[1] - rule.levels[0]).pow(2)).isqrt() / 2
      reason = if bar.supply is :unresolved(obstacle) { obstacle.name } else { "" }
      Rod {
        rule,
        diameter: bar.diameter,
        face,
        ends,
        length,
        laps: laps_of(rule, bar, marks),
        reason,
      }
    }
  }
}

// Lays the pieces that are ordered for a bar one after another.
fn laps_of(rule: Rule, bar: Entry, marks: Marks) -> List<Int>? {
  :pieces(numbers, _, _) = bar.supply else return none
  advances = numbers.map(mark => marks.shapes[mark - 1].cut_length() - overlap_of(bar.diameter))
  List.filled_by(numbers.size - 1, i => advances[..i + 1].sum() - rule.hook_steel())
}

fn Mix.point(self, rule: Rule, face: Int, from_edge: Int, level: Int) -> (Int, Int) {
  inset = @pier.inset(face, rule.cover + max(rule.diameters[0], rule.diameters[1]) / 2)
  var point = (2 * from_edge - @pier.width(face, level), 2 * inset - @pier.width(face + 1, level))
  for _ in 0..face { point = (-point.1, point.0) }
  point
}

fn Rod.distance_at(self, other: Rod, level: F64) -> F64 {
  var x = 0.0, y = 0.0
  for (rod, sign) in [(@ends, 1.0), (other.ends, -1.0)] {
    levels = if sign > 0.0 { @rule.levels } else { other.rule.levels }
    share = (level - F64(levels[0])) / F64(levels[1] - levels[0])
    x += sign * (F64(rod[0].0) * (1.0 - share) + F64(rod[1].0) * share)
    y += sign * (F64(rod[0].1) * (1.0 - share) + F64(rod[1].1) * share)
  }

  (x * x + y * y).sqrt()
}

// How many millimetres of height two vertical bars share. It's negative if they share no level.
fn Rod.shared_height(self, other: Rod) -> Int {
  min(@rule.levels[1], other.rule.levels[1]) - max(@rule.levels[0], other.rule.levels[0])
}

// Returns the least distance between two vertical bars' centres, in half millimetres.
fn Rod.least_distance(self, other: Rod) -> F64 {
  var low = F64(max(@rule.levels[0], other.rule.levels[0])), high = low + F64(@shared_height(other))
  at_ends = min(@distance_at(other, low), @distance_at(other, high))
  for _ in 0..50 {
    (a, b) = ((2.0 * low + high) / 3.0, (low + 2.0 * high) / 3.0)
    if @distance_at(other, a) < @distance_at(other, b) { high = b } else { low = a }
  }

  min(at_ends, @distance_at(other, low))
}

// Distances that differ by less than this are equal, but for the rounding of floats.
const tie = 1e-8

// Whether two bars, which are of different rules, should be staggered.
pub fn Rod.is_neighbour_of(self, other: Rod) -> Bool {
  @rule.is_vertical
    and other.rule.is_vertical
    and @rule.cover == other.rule.cover
    and @shared_height(other) >= 0
    and [@rule.spacings, other.rule.spacings].any(spacings => {
      @least_distance(other) <= F64(2 * max(spacings[0], spacings[1])) + tie
    })
}

// The level of a point that's some way along a bar, times the bar's length.
fn Rod.scaled_level(self, along: Int) -> Int { @rule.levels[0] * @length + along * @rise() }

// Whether an overlap that starts here would be `stagger` above or below all those of another bar.
pub fn Rod.is_staggered_at(self, start: Int, other: Rod, stagger: Int) -> Bool {
  laps = other.laps else return true
  clear = stagger * @length * other.length
  (low, high) = (@scaled_level(start), @scaled_level(start + overlap_of(@diameter)))
  laps.all(lap => {
    high * other.length + clear <= other.scaled_level(lap) * @length
      or other.scaled_level(lap + overlap_of(other.diameter)) * @length + clear
        <= low * other.length
  })
}

// Returns twice how far in from a face a horizontal bar's leg is. Once it's made, a leg that's
// joined to one on the opposite face is held in by the leg between them.
fn Mix.leg_inset(self, rod: Rod, face: Int, is_made: Bool) -> Int {
  inset = 2 * @pier.inset(face, rod.rule.cover)
  if not is_made or not rod.rule.faces.has((face + 2) % 4) { return inset }
  inset + (@pier.width(face + 1, rod.level) - inset) % @round
}

fn Mix.legs_clash(self, a: Rod, a_face: Int, b: Rod, b_face: Int, is_made: Bool) -> Bool {
  (a_in, b_in) = (@leg_inset(a, a_face, is_made), @leg_inset(b, b_face, is_made))

  // How far b's steel starts past a's, going in from a's face.
  apart = if a_face != b_face {
    @pier.width(a_face + 1, a.level)
      + @pier.width(a_face + 1, b.level)
      - b_in
      - 2 * b.diameter
      - a_in
  } else if is_made {
    b_in - a_in
  } else {
    2 * (b.rule.cover - a.rule.cover)
  }

  a_face % 2 == b_face % 2 and -2 * b.diameter < apart < 2 * a.diameter
}

pub fn clash(mix: Mix, a: Rod, b: Rod) -> Bool {
  if a.rule.is_vertical != b.rule.is_vertical { return false }
  if a.rule.is_vertical {
    return a.shared_height(b) > 0 and a.least_distance(b) < F64(a.diameter + b.diameter) - tie
  }

  2 * (a.level - b.level).abs() < a.diameter + b.diameter and a.rule.faces.any(a_face => {
    b.rule.faces.any(
      b_face => [false, true].any(made => mix.legs_clash(a, a_face, b, b_face, made))
    )
  })
}
