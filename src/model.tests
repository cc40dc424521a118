// A slow model of how a rule's vertical bars are divided, which tries every millimetre. It follows
// NOTES.md, and uses none of the program's code.
import ./mixes { Mix, Rod, overlap_of, stock }

// Where each overlap of a bar starts, along it from its bottom. It's none if the bar is unresolved.
pub type Laps = List<Int>?

// Whether an overlap may start here, whatever the other bars do.
fn is_allowed(mix: Mix, rod: Rod, start: Int) -> Bool {
  (bottom, rise) = (rod.rule.levels[0], rod.rise() * mix.round)
  from = ((mix.forbidden[0] - bottom) * rod.length).floor_div(rise) * mix.round
  to = ((mix.forbidden[1] - bottom) * rod.length).ceil_div(rise) * mix.round
  (not rod.rule.has_hook or start >= 4 + rod.diameter)
    and (start + overlap_of(rod.diameter) <= from or to <= start)
}

// Returns the last of these starts that can come before an overlap, with one piece between them.
fn last_before(starts: [Int], start: Int, overlap: Int) -> Int? {
  before = try starts.get(starts.partition_point(each => each + overlap <= start) - 1)
  if start + overlap - before <= stock { before } else { none }
}

fn divide(mix: Mix, rod: Rod, prefers_long_end: Bool, is_clear: fn(Int) -> Bool) -> Laps {
  (top, overlap) = (rod.length - rod.length % mix.round, overlap_of(rod.diameter))
  hook = rod.rule.hook_steel()
  if hook + top <= stock { return [] }

  // Where the first overlap can start, then the second, and so on until one is near enough the top.
  free = List
    .filled_by(top - overlap - 1, i => i + 1)
    .filter(start => is_allowed(mix, rod, start) and is_clear(start))
  var rounds: List<List<Int>> = [free.filter(start => hook + start + overlap <= stock)]
  while (try rounds[rounds.size - 1].last()) < top - stock {
    rounds.push(
      free.filter(start => last_before(rounds[rounds.size - 1], start, overlap) is not none)
    )
  }

  ends = (try rounds.pop()).filter(start => top - start <= stock)
  long_ends = ends.filter(start => prefers_long_end and top - start >= 2 * overlap)
  var starts: List<Int> = [try (long_ends.last() else ends.last())]
  for round in reverse rounds { starts.insert(0, try last_before(round, starts[0], overlap)) }
  starts
}

fn divide_row(mix: Mix, row: [Rod], earlier: [Rod], prefers_long_ends: Bool) -> List<Laps> {
  var laps = List<Laps>.filled(row.size, none)
  for i in List.filled_by(row.size, i => i).sorted_by(i => i % 2) {
    beside = [i - 1, i + 1]
      .map(j => if row[i].rule.faces.size == 4 { j.floor_mod(row.size) } else { j })
      .filter(j => 0 <= j < row.size)
      .flat_map(j => (laps[j] else []).map(start => (start, start + overlap_of(row[j].diameter))))
    neighbours = earlier.filter(other => row[i].is_neighbour_of(other))
    laps[i] = divide(mix, row[i], prefers_long_ends, start => {
      end = start + overlap_of(row[i].diameter)
      beside.all(((from, to)) => end + mix.stagger <= from or to + mix.stagger <= start)
        and neighbours.all(other => row[i].is_staggered_at(start, other, mix.stagger))
    })
  }

  laps
}

// Returns the overlaps of a rule's bars, and which way each of its rows took, counting from 1.
// `earlier` has the bars of the rules before it.
pub fn divide_rule(mix: Mix, rods: [Rod], earlier: [Rod]) -> (List<Laps>, List<Int>) {
  faces = rods[0].rule.faces
  is_two_rows = faces.size == 2 and faces[0] % 2 == faces[1] % 2
  var laps = List<Laps>(), taken = List<Int>()
  for row in rods.chunks_by(rod => is_two_rows and rod.face == faces[0]) {
    ways = [
      divide_row(mix, row, earlier, prefers_long_ends: true),
      divide_row(mix, row, earlier, prefers_long_ends: false),
      divide_row(mix, row, [], prefers_long_ends: true),
      divide_row(mix, row, [], prefers_long_ends: false),
    ]
    counts = ways.map(way => way.count(each => each is none))
    best = counts.find_where(count => count == counts.min()) else panic("there are ways")
    laps.extend(ways[best])
    taken.push(best + 1)
  }

  (laps, taken)
}
