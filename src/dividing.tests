fn spans(pairs: [(Int, Int)]) -> List<Span> { pairs.map(((start, end)) => Span { start, end }) }

fn usual_job(length: Int, blocked: [(Int, Int)] = []) -> Job {
  Job { length, stock: 12_000, overlap: 1000, blocked: spans(blocked) }
}

test "a bar as long as the stock isn't divided" {
  expect divide(usual_job(12_000, [(0, 12_000)])) == spans([(0, 12_000)])
}

test "a long bar uses whole lengths of stock first" {
  expect divide(usual_job(23_000)) == spans([(0, 12_000), (11_000, 23_000)])
  expect divide(usual_job(30_000)) == spans([(0, 12_000), (11_000, 23_000), (22_000, 30_000)])
}

test "the last piece is a stub only if it has to be" {
  expect divide(usual_job(12_001)) == spans([(0, 11_001), (10_001, 12_001)])
  expect divide(usual_job(12_001, [(0, 11_000)])) == spans([(0, 12_000), (11_000, 12_001)])
}

test "an overlap moves back to the edge of a blocked span" {
  expect divide(usual_job(20_000, [(11_500, 15_000)])) == spans([(0, 11_500), (10_500, 20_000)])
}

test "an overlap doesn't cross a blocked line" {
  expect divide(usual_job(20_000, [(11_500, 11_500)])) == spans([(0, 11_500), (10_500, 20_000)])
}

test "an early overlap gives way when the latest one would crowd the next" {
  expect divide(usual_job(23_500, [(12_500, 23_500)]))
    == spans([(0, 11_500), (10_500, 12_500), (11_500, 23_500)])
}

test "there's no division if an overlap would be a millimetre short" {
  expect divide(usual_job(20_000, [(0, 10_000), (11_000, 20_000)])) is not none
  expect divide(usual_job(20_000, [(0, 10_000), (10_999, 20_000)])) is none
}

// Each ceiling is a line that's blocked, and where a piece that starts before it has to end.
fn Job.under(self, ceilings: [(Int, Int)]) -> Job {
  Job {
    ..self,
    blocked: @blocked + ceilings.map(((line, _)) => Span { start: line, end: line }),
    ceilings: ceilings.map(((before, end)) => Ceiling { before, end }),
  }
}

test "a bar that's shorter than the stock is divided if it would pass its ceiling" {
  expect divide(usual_job(8000).under([(3000, 8000)])) == spans([(0, 8000)])
  expect divide(usual_job(8000).under([(3000, 7999)])) == spans([(0, 7000), (6000, 8000)])
}

test "a piece that starts on a ceiling's line isn't under it" {
  expect divide(usual_job(9000).under([(3000, 4000)])) == spans([(0, 4000), (3000, 9000)])
  expect divide(usual_job(9000).under([(3000, 3999)])) is none
}

test "the last piece is a stub if a longer one would start under a ceiling" {
  expect divide(usual_job(4500).under([(3000, 4000)])) == spans([(0, 4000), (3000, 4500)])
}

fn can_span(job: Job, start: Int, end: Int) -> Bool {
  end - start <= job.stock
    and job.ceilings.all(ceiling => start >= ceiling.before or end <= ceiling.end)
}

// Tries every place for the next overlap, given the fewest pieces that finish the bar from each
// later place.
fn fewest_pieces(job: Job) -> Int? {
  var from = List<Int?>.filled(job.length, none)
  for start in reverse 0..job.length {
    if can_span(job, start, job.length) {
      from[start] = 1
      continue
    }

    for next_start in start + 1..job.length {
      end = next_start + job.overlap
      if not can_span(job, start, end) or end >= job.length { continue }
      if start > 0 and next_start < start + job.overlap { continue }
      if job.blocked.any(span => span.start < end and next_start < span.end) { continue }
      rest = from[next_start] else continue
      from[start] = min(rest + 1, from[start] else rest + 1)
    }
  }

  from[0]
}

test "every small bar gets the fewest pieces, and is given up only if nothing works" {
  for length in 1..=16 {
    for (stock, overlap) in [(7, 1), (7, 2), (7, 3), (5, 3), (3, 3), (2, 3)] {
      for start in -1..=length {
        for end in start..=start + 6 {
          job = Job { length, stock, overlap, blocked: spans([(start, end), (5, 5)]) }
          expect divide(job).map(pieces => pieces.size) == fewest_pieces(job)
        }
      }
    }
  }
}

type Small = Int where 1 <= it <= 12
type Spot = Int where -5 <= it <= 90

test "a bar with many blocked spans gets the fewest pieces" (
  extra: Spot,
  reach: Small,
  overlap: Small,
  gaps: List<(Spot, Small)>,
) {
  blocked = gaps.map(((start, size)) => Span { start, end: start + size - 1 })
  job = Job { length: 6 + extra, stock: overlap + 2 * reach, overlap, blocked }
  expect divide(job).map(pieces => pieces.size) == fewest_pieces(job)
}

test "a bar under ceilings gets the fewest pieces" (
  extra: Spot,
  reach: Small,
  overlap: Small,
  gaps: List<(Spot, Small)>,
  lines: List<Spot>,
  projection: Small,
) {
  blocked = gaps.first_items(2).map(((start, size)) => Span { start, end: start + size - 1 })
  job = Job { length: 6 + extra, stock: overlap + 2 * reach, overlap, blocked }.under(
    lines.sorted().map(line => (line, line + overlap + projection - 2))
  )
  expect divide(job).map(pieces => pieces.size) == fewest_pieces(job)
}

test "every small bar under evenly spaced ceilings gets the fewest pieces" {
  for length in 1..=24 {
    for (stock, overlap) in [(9, 1), (9, 2), (9, 3), (5, 3), (30, 2)] {
      for step in 1..=8 {
        for projection in 1..=8 {
          job = Job { length, stock, overlap, blocked: spans([(10, 12)]) }.under(
            List.filled_by(length / step, i => ((i + 1) * step, (i + 1) * step + projection))
          )
          expect divide(job).map(pieces => pieces.size) == fewest_pieces(job)
        }
      }
    }
  }
}
