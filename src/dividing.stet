// Divides a long bar into overlapping pieces. Distances here run along the steel from the bar's
// start, as if it were straightened out.
import ./units { Length, Span }

// An overlap may touch a blocked span, but may not reach into it or cross it.
pub data Job { length: Int, stock: Length, overlap: Length, blocked: List<Span> }

// Whether these pieces make up the bar, with sound overlaps.
pub spec fn is_sound_division(job: Job, pieces: [Span]) -> Bool {
  pieces.size >= 1
    and pieces[0].start == 0
    and pieces[pieces.size - 1].end == job.length
    and (every piece in pieces { 0 <= piece.start < piece.end <= job.length })
    and (every piece in pieces { piece.end - piece.start <= job.stock })
    and (every i in 1..pieces.size { is_sound_joint(job, pieces[i - 1], pieces[i]) })
    // One overlap never runs into the next, which would stack three bars.
    and (every i in 2..pieces.size { pieces[i - 2].end <= pieces[i].start })
}

spec fn is_sound_joint(job: Job, before: Span, after: Span) -> Bool {
  before.start < after.start
    and before.end < after.end
    and before.end - after.start == job.overlap
    and every span in job.blocked { before.end <= span.start or span.end <= after.start }
}

// Returns the fewest pieces that make up the bar, or none if its overlaps can't all be placed.
pub fn divide(job: Job) -> List<Span>? {
  require job.length >= 1
  claim if result is some(pieces) { is_sound_division(job, pieces) }
  claim if job.length <= job.stock { result is some(pieces) and pieces.size == 1 }

  if job.length <= job.stock { return [Span { start: 0, end: job.length }] }

  var pieces = List<Span>(), start = 0
  for joint in try find_joints(job) {
    pieces.push(Span { start, end: joint + job.overlap })
    start = joint
  }

  pieces.push(Span { start, end: job.length })
  if not check(job, pieces) { panic("the search only proposes sound overlaps") }
  pieces
}

// The search is only tested, so each of its answers has to pass this.
fn check(job: Job, pieces: [Span]) -> Bool {
  claim result == is_sound_division(job, pieces)

  if pieces.is_empty() or pieces[0].start != 0 or pieces[pieces.size - 1].end != job.length {
    return false
  }

  for i, piece in pieces {
    if not (0 <= piece.start < piece.end <= job.length) { return false }
    if piece.end - piece.start > job.stock { return false }
    if i >= 2 and pieces[i - 2].end > piece.start { return false }
    if i == 0 { continue }

    before = pieces[i - 1]
    if before.start >= piece.start or before.end >= piece.end { return false }
    if before.end - piece.start != job.overlap { return false }
    if job.blocked.any(span => span.start < before.end and piece.start < span.end) { return false }
  }

  true
}

// A joint is where an overlap starts. A window is a range of joints, with both ends included.
data Window { first: Int, last: Int }

// Taking each overlap as late as the stock allows can leave no room for the next one. So this
// works out every place that the first joint can be, then the second and so on, until one is close
// enough to the bar's end. Then it chooses among them, from the last joint back to the first.
fn find_joints(job: Job) -> List<Int>? {
  free = free_windows(job)
  reach = job.stock - job.overlap
  var rounds = List<List<Window>>(), windows = common([Window { first: 1, last: reach }], free)
  while (try windows.last()).last < job.length - job.stock {
    next = common(one_piece_on(windows, job.overlap, reach), free)
    rounds.push(replace(edit windows, next))
  }

  // Where there's a choice, the last piece isn't left as a stub that's nearly all overlap.
  var joint = latest(windows, job.length - job.stock, job.length - 2 * job.overlap)
    else windows[windows.size - 1].last
  var joints: List<Int> = [joint]
  for earlier in reverse rounds {
    joint = latest(earlier, joint - reach, joint - job.overlap)
      else panic("each joint was reached from the round before")
    joints.push(joint)
  }

  joints.reversed()
}

// Returns the joints whose overlaps are inside the bar and clear of all that's blocked, in order.
fn free_windows(job: Job) -> List<Window> {
  last_joint = job.length - job.overlap - 1
  var windows = List<Window>(), first = 1
  for span in job.blocked.sorted_by(span => span.start) {
    last = min(span.start - job.overlap, last_joint)
    if first <= last { windows.push(Window { first, last }) }
    first = max(first, span.end)
  }

  if first <= last_joint { windows.push(Window { first, last: last_joint }) }
  windows
}

// Returns the joints that are from `nearest` to `farthest` past one of these, in order.
fn one_piece_on(windows: [Window], nearest: Int, farthest: Int) -> List<Window> {
  var moved = List<Window>()
  if farthest < nearest { return moved }

  for window in windows {
    next = Window { first: window.first + nearest, last: window.last + farthest }
    if not moved.is_empty() and next.first <= moved[moved.size - 1].last {
      moved[moved.size - 1].last = next.last
    } else {
      moved.push(next)
    }
  }

  moved
}

fn common(these: [Window], those: [Window]) -> List<Window> {
  var both = List<Window>()
  for this in these {
    for that in those {
      window = Window { first: max(this.first, that.first), last: min(this.last, that.last) }
      if window.first <= window.last { both.push(window) }
    }
  }

  both
}

// Returns the last joint in these windows that's from `low` to `high`.
fn latest(windows: [Window], low: Int, high: Int) -> Int? {
  window = try windows.last_where(window => window.first <= high)
  joint = min(window.last, high)
  if joint >= low { joint } else { none }
}
