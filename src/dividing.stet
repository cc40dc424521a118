// Divides a long bar into overlapping pieces. Distances here run along the steel from the bar's
// start, as if it were straightened out.
import ./units { Length, Span }

// A piece that starts before one place may end no later than another.
pub data Ceiling { before: Int, end: Int }

// An overlap may touch a blocked span, but may not reach into it or cross it. The ceilings are in
// rising order, and each one's `before` is the end of a blocked span.
pub data Job {
  length: Int,
  stock: Length,
  overlap: Length,
  blocked: List<Span>,
  ceilings: List<Ceiling> = [],
  prefers_long_end: Bool = true,  // the last piece is two overlaps long, where there's a choice
}

pub spec fn is_under(ceilings: [Ceiling], start: Int, end: Int) -> Bool {
  every ceiling in ceilings { ceiling.before <= start or end <= ceiling.end }
}

// Returns how far a piece that starts here may reach. One that starts earlier reaches no farther.
fn Job.farthest_end(self, start: Int) -> Int {
  claim every piece: Span {
    if piece.start <= start
        and piece.end - piece.start <= @stock
        and is_under(@ceilings, piece.start, piece.end) {
      piece.end <= result
    }
  }

  by_stock = start + @stock
  lowest = @ceilings.get(@ceilings.partition_point(ceiling => ceiling.before <= start))
    else return by_stock
  min(by_stock, lowest.end)
}

// Whether these pieces make up the bar, with sound overlaps.
pub spec fn is_sound_division(job: Job, pieces: [Span]) -> Bool {
  pieces.size >= 1
    and pieces[0].start == 0
    and pieces[pieces.size - 1].end == job.length
    and (every piece in pieces { 0 <= piece.start < piece.end <= job.length })
    and (every piece in pieces { piece.end - piece.start <= job.stock })
    and (every piece in pieces { is_under(job.ceilings, piece.start, piece.end) })
    and (every i in 1..pieces.size { is_sound_overlap(job, pieces[i - 1], pieces[i]) })
    // One overlap never runs into the next, which would stack three bars.
    and (every i in 2..pieces.size { pieces[i - 2].end <= pieces[i].start })
}

spec fn is_sound_overlap(job: Job, before: Span, after: Span) -> Bool {
  before.start < after.start
    and before.end < after.end
    and before.end - after.start == job.overlap
    and every span in job.blocked { before.end <= span.start or span.end <= after.start }
}

pub spec fn run_forward(spans: [Span]) -> Bool {
  every span in spans { span.start <= span.end }
}

// Returns the fewest pieces that make up the bar, or none if its overlaps can't all be placed.
pub fn divide(job: Job) -> List<Span>? {
  require job.length >= 1
  claim if result is some(pieces) { is_sound_division(job, pieces) }
  claim if job.length <= job.stock and is_under(job.ceilings, 0, job.length) {
    result is some(pieces) and pieces.size == 1
  }

  // It gives up only if there's no sound division, and none has fewer pieces.
  claim every other: List<Span> {
    if run_forward(job.blocked) and is_sound_division(job, other) {
      result is some(pieces) and pieces.size <= other.size
    }
  }

  var pieces = List<Span>(), start = 0
  for next_start in try find_overlap_starts(job) {
    pieces.push(Span { start, end: next_start + job.overlap })
    start = next_start
  }

  pieces.push(Span { start, end: job.length })
  if not check(job, pieces) { panic("the search only proposes sound overlaps") }
  pieces
}

// The search is proved to miss nothing, but not to be sound, so each of its answers has to pass
// this.
fn check(job: Job, pieces: [Span]) -> Bool {
  claim result == is_sound_division(job, pieces)

  if pieces.is_empty() or pieces[0].start != 0 or pieces[pieces.size - 1].end != job.length {
    return false
  }

  for i, piece in pieces {
    if not (0 <= piece.start < piece.end <= job.length) { return false }
    if piece.end - piece.start > job.stock { return false }
    if job.ceilings.any(ceiling => piece.start < ceiling.before and ceiling.end < piece.end) {
      return false
    }

    if i >= 2 and pieces[i - 2].end > piece.start { return false }
    if i == 0 { continue }

    before = pieces[i - 1]
    if before.start >= piece.start or before.end >= piece.end { return false }
    if before.end - piece.start != job.overlap { return false }
    if job.blocked.any(span => span.start < before.end and piece.start < span.end) { return false }
  }

  true
}

// A range of places where an overlap could start, with both ends included.
data Window { first: Int, last: Int }

spec fn covers(windows: [Window], start: Int) -> Bool {
  any window in windows { window.first <= start <= window.last }
}

spec fn are_in_order(windows: [Window]) -> Bool {
  every j in 0..windows.size {
    every i in 0..j { windows[i].last < windows[j].first }
  }
}

spec fn are_open(windows: [Window]) -> Bool {
  every window in windows { window.first <= window.last }
}

spec fn is_free(job: Job, start: Int) -> Bool {
  1 <= start < job.length - job.overlap
    and every span in job.blocked { start + job.overlap <= span.start or span.end <= start }
}

// Taking each overlap as late as the stock allows can leave no room for the next one. So this
// works out every place that the first overlap can start, then the second and so on, until one is
// close enough to the bar's end. Then it chooses among them, from the last back to the first.
fn find_overlap_starts(job: Job) -> List<Int>? {
  claim every pieces: List<Span> {
    if run_forward(job.blocked) and is_sound_division(job, pieces) {
      result is some(starts) and starts.size < pieces.size
    }
  }

  if job.length <= job.farthest_end(0) { return [] }

  free = free_windows(job)
  var rounds = List<List<Window>>()
  var windows = common([Window { first: 1, last: job.farthest_end(0) - job.overlap }], free)
  while job.farthest_end((try windows.last()).last) < job.length {
    invariant if run_forward(job.blocked) { are_in_order(windows) and are_open(windows) }

    // Any sound division has another overlap, and it starts in these windows.
    invariant every pieces: List<Span> {
      if run_forward(job.blocked) and is_sound_division(job, pieces) {
        rounds.size + 1 < pieces.size and covers(windows, pieces[rounds.size + 1].start)
      }
    }

    next = common(one_piece_on(windows, job), free)

    rounds.push(replace(edit windows, next))
  }

  // The latest start may leave the last piece as a stub that's nearly all overlap.
  var start = windows[windows.size - 1].last
  if job.prefers_long_end { start = latest_start(job, windows, job.length) else start }

  var starts: List<Int> = [start]
  for earlier in reverse rounds {
    start = latest_start(job, earlier, start + job.overlap)
      else panic("each start was reached from the round before")
    starts.push(start)
  }

  starts.reversed()
}

// Returns, in order, where an overlap can start and be inside the bar, clear of all that's blocked.
fn free_windows(job: Job) -> List<Window> {
  claim if run_forward(job.blocked) { are_in_order(result) }
  claim every start: Int {
    if is_free(job, start) { covers(result, start) }
  }

  last_start = job.length - job.overlap - 1
  var windows = List<Window>(), first = 1
  for span in job.blocked.sorted_by(span => span.start) {
    invariant if run_forward(job.blocked) {
      are_in_order(windows) and every window in windows { window.last < first }
    }

    invariant every start: Int {
      if is_free(job, start) { covers(windows, start) or first <= start }
    }

    last = min(span.start - job.overlap, last_start)
    if first <= last { windows.push(Window { first, last }) }
    first = max(first, span.end)
  }

  if first <= last_start { windows.push(Window { first, last: last_start }) }
  windows
}

// Returns where the next overlap can start after one in these windows, in order. Each window is
// under one ceiling, since it can't cross a blocked span.
fn one_piece_on(windows: [Window], job: Job) -> List<Window> {
  claim if are_in_order(windows) and are_open(windows) {
    are_in_order(result) and every window in windows {
      every start: Int {
        if 2 * job.overlap <= job.stock
            and window.first + job.overlap <= start <= job.farthest_end(window.last) - job.overlap {
          covers(result, start)
        }
      }
    }
  }

  var moved = List<Window>()
  if job.stock < 2 * job.overlap { return moved }

  for at, window in windows {
    invariant if are_in_order(windows) and are_open(windows) {
      are_in_order(moved)
        and are_open(moved)
        and (moved.size == 0
          or (at > 0 and moved[moved.size - 1].first <= windows[at - 1].first + job.overlap))
    }

    next = Window {
      first: window.first + job.overlap,
      last: job.farthest_end(window.last) - job.overlap,
    }

    if next.last < next.first { continue }
    if not moved.is_empty() and next.first <= moved[moved.size - 1].last {
      moved[moved.size - 1].last = max(moved[moved.size - 1].last, next.last)
    } else {
      moved.push(next)
    }
  }

  moved
}

// Both lists are in order, so one pass finds all that they share.
fn common(these: [Window], those: [Window]) -> List<Window> {
  claim are_open(result)
  claim if are_in_order(these) and are_in_order(those) {
    are_in_order(result) and every start: Int {
      if covers(these, start) and covers(those, start) { covers(result, start) }
    }
  }

  var both = List<Window>(), i = 0, j = 0
  while i < these.size and j < those.size {
    invariant if are_in_order(these) and are_in_order(those) {
      are_in_order(both) and every window in both {
        (every k in i..these.size { window.last < these[k].first })
          or every k in j..those.size { window.last < those[k].first }
      }
    }

    (this, that) = (these[i], those[j])
    window = Window { first: max(this.first, that.first), last: min(this.last, that.last) }
    if window.first <= window.last { both.push(window) }
    if this.last < that.last { i += 1 } else { j += 1 }
  }

  both
}

// Returns the last start in these windows from which a piece, at least two overlaps long, can reach
// to `end`.
fn latest_start(job: Job, windows: [Window], end: Int) -> Int? {
  high = end - 2 * job.overlap
  window = try windows.last_where(window => window.first <= high)
  start = min(window.last, high)
  if end <= job.farthest_end(start) { start } else { none }
}
