// A slow model of how a rule's vertical bars are divided, which tries every millimetre. It follows
// NOTES.md, and uses none of the program's code.
import ./random_mixes { Mix, overlap_of, stock }
import ./rods_model { Rod }

// Where each overlap of a bar starts, along it from its bottom. It's none if the bar is unresolved.
pub type Laps = List<Int>?

// Returns how far along a bar a level is, rounded down and rounded up.
fn along(mix: Mix, rod: Rod, level: Int) -> (Int, Int) {
  (scaled, rise) = ((level - rod.rule.levels[0]) * rod.length, rod.rise() * mix.round)
  (scaled.floor_div(rise) * mix.round, scaled.ceil_div(rise) * mix.round)
}

// Whether an overlap may start here, whatever the other bars do.
fn is_allowed(rod: Rod, zones: [(Int, Int)], start: Int) -> Bool {
  (not rod.rule.has_hook or start >= 4 + rod.diameter)
    and zones.all(((from, to)) => start + overlap_of(rod.diameter) <= from or to <= start)
}

// Whether one piece can have its straight leg between these two places.
fn can_span(mix: Mix, rod: Rod, joints: [Int], start: Int, end: Int) -> Bool {
  hook = if start == 0 { rod.rule.hook_steel() } else { 0 }
  if hook + end - start > stock { return false }

  pours = mix.pours else return true
  level = rod.rule.levels[0] + start * rod.rise() / rod.length
  top_of_pour = joints.first_where(joint => joint > level) else return true
  end <= along(mix, rod, top_of_pour + pours.projection).0
}

// Returns the last of these starts that can come before an overlap, with one piece between them.
fn last_before(mix: Mix, rod: Rod, joints: [Int], starts: [Int], start: Int) -> Int? {
  overlap = overlap_of(rod.diameter)
  before = try starts.get(starts.partition_point(each => each + overlap <= start) - 1)
  if can_span(mix, rod, joints, before, start + overlap) { before } else { none }
}

fn divide(mix: Mix, rod: Rod, prefers_long_end: Bool, is_clear: fn(Int) -> Bool) -> Laps {
  (top, overlap) = (rod.length - rod.length % mix.round, overlap_of(rod.diameter))
  joints = mix.pours?.joints(mix.pier.height) else []
  if can_span(mix, rod, joints, 0, top) { return [] }

  zones = joints.map(joint => along(mix, rod, joint))
    + [(along(mix, rod, mix.forbidden[0]).0, along(mix, rod, mix.forbidden[1]).1)]

  // Where the first overlap can start, then the second, and so on until one is near enough the top.
  free = List
    .filled_by(top - overlap - 1, i => i + 1)
    .filter(start => is_allowed(rod, zones, start) and is_clear(start))
  var rounds: List<List<Int>> = [
    free.filter(start => can_span(mix, rod, joints, 0, start + overlap)),
  ]
  while not can_span(mix, rod, joints, try rounds[rounds.size - 1].last(), top) {
    rounds.push(
      free.filter(
        start => last_before(mix, rod, joints, rounds[rounds.size - 1], start) is not none
      )
    )
  }

  ends = (try rounds.pop()).filter(start => can_span(mix, rod, joints, start, top))
  long_ends = ends.filter(start => prefers_long_end and top - start >= 2 * overlap)
  var starts: List<Int> = [try (long_ends.last() else ends.last())]
  for round in reverse rounds {
    starts.insert(0, try last_before(mix, rod, joints, round, starts[0]))
  }

  starts
}

// Returns why a bar would be unresolved.
pub fn reason(mix: Mix, rod: Rod) -> Text {
  if divide(Mix { ..mix, pours: none }, rod, true, _ => true) is none { return "no_room" }
  if divide(mix, rod, true, _ => true) is none { "pours" } else { "neighbour" }
}

fn divide_row(mix: Mix, row: [Rod], earlier: [Rod], prefers_long_ends: Bool) -> List<Laps> {
  var laps = List<Laps>.filled(row.size, none)
  for i in List.filled_by(row.size, i => i).sorted_by(i => i % 2) {
    beside = [i - 1, i + 1]
      .map(j => if row[i].rule.faces.size == 4 { j.floor_mod(row.size) } else { j })
      .filter(j => 0 <= j < row.size)
      .flat_map(j => (laps[j] else []).map(start => (start, start + overlap_of(row[j].diameter))))
    neighbours = earlier.filter(other => row[i].is_neighbour_of(other))
    laps[i] = divide(mix, row[i], prefers_long_ends, start => {
      end = start + overlap_of(row[i].diameter)
      beside.all(((from, to)) => end + mix.stagger <= from or to + mix.stagger <= start)
        and neighbours.all(other => row[i].is_staggered_at(start, other, mix.stagger))
    })
  }

  laps
}

// Returns the overlaps of a rule's bars, and which way each of its rows took, counting from 1.
// `earlier` has the bars of the rules before it.
pub fn divide_rule(mix: Mix, rods: [Rod], earlier: [Rod]) -> (List<Laps>, List<Int>) {
  faces = rods[0].rule.faces
  is_two_rows = faces.size == 2 and faces[0] % 2 == faces[1] % 2
  var laps = List<Laps>(), taken = List<Int>()
  for row in rods.chunks_by(rod => is_two_rows and rod.face == faces[0]) {
    ways = [
      divide_row(mix, row, earlier, prefers_long_ends: true),
      divide_row(mix, row, earlier, prefers_long_ends: false),
      divide_row(mix, row, [], prefers_long_ends: true),
      divide_row(mix, row, [], prefers_long_ends: false),
    ]
    counts = ways.map(way => way.count(each => each is none))
    best = counts.find_where(count => count == counts.min()) else panic("there are ways")
    laps.extend(ways[best])
    taken.push(best + 1)
  }

  (laps, taken)
}
