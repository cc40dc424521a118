// Cuts placed bars into pieces, and staggers their overlaps.
import ./bars { Bar, Row }
import ./dividing { Job, divide }
import ./shapes { Shape, developed_length, is_part }
import ./steel { Steel }
import ./units { Length, Span }

// `run` is an index into the bar's runs, and `span` is measured from that run's datum.
pub data Overlap { run: Size, span: Span }

// Overlap i joins pieces i and i + 1.
pub data Spliced { pieces: List<Shape>, overlaps: List<Overlap> }

pub type Outcome = spliced(Spliced) | unresolved(Obstacle)

pub table Obstacle | text: Str {
  no_room          | "no room for its overlaps, clear of forbidden zones and bends, within the stock length"
  neighbour        | "no room to stagger its overlaps from those of the bar beside it"
}

pub fn Outcome.overlaps(self) -> List<Overlap> {
  if self is :spliced(spliced) { spliced.overlaps } else { [] }
}

spec fn are_staggered(these: [Overlap], those: [Overlap], stagger: Int) -> Bool {
  every this in these {
    every that in those {
      this.run != that.run
        or this.span.end + stagger <= that.span.start
        or that.span.end + stagger <= this.span.start
    }
  }
}

// Whether an overlap has its full length, and is on a straight leg and out of forbidden zones.
spec fn is_sound(overlap: Overlap, bar: Bar) -> Bool {
  run = bar.runs.get(overlap.run) else return false
  (start, end) = (run.datum + overlap.span.start, run.datum + overlap.span.end)
  end - start == bar.overlap
    and run.straight.start <= start
    and end <= run.straight.end
    and every zone in bar.forbidden { end <= zone.start or zone.end <= start }
}

// How far along a bar's steel an overlap starts. It may be the overlap of the bar beside it.
spec fn Overlap.start_on(self, bar: Bar) -> Int { (bar.runs.get(@run)?.datum else 0) + @span.start }

spec fn Overlap.end_on(self, bar: Bar) -> Int { (bar.runs.get(@run)?.datum else 0) + @span.end }

// Whether the pieces are the parts of the bar that run from each overlap to the next.
spec fn makes_up(spliced: Spliced, bar: Bar) -> Bool {
  every i, piece in spliced.pieces {
    start = if spliced.overlaps.get(i - 1) is some(before) { before.start_on(bar) } else { 0 }
    end = if spliced.overlaps.get(i) is some(after) {
      after.end_on(bar)
    } else {
      developed_length(bar.shape)
    }

    is_part(piece, bar.shape, start, end)
  }
}

spec fn is_buildable(spliced: Spliced, bar: Bar, stock: Length) -> Bool {
  spliced.pieces.size == spliced.overlaps.size + 1
    and (every piece in spliced.pieces { developed_length(piece) <= stock })
    and (every overlap in spliced.overlaps { is_sound(overlap, bar) })
    and (every i in 1..spliced.overlaps.size {
      spliced.overlaps[i - 1].end_on(bar) <= spliced.overlaps[i].start_on(bar)
    })
    and makes_up(spliced, bar)
    // The pieces have all the steel of the bar and of its overlaps, and no more.
    and spliced.pieces.sum(piece => developed_length(piece))
      == developed_length(bar.shape) + spliced.overlaps.size * bar.overlap
}

// Whether each bar is buildable or unresolved, and staggered from those on either side of it.
spec fn is_sound_row(outcomes: [Outcome], row: Row, steel: Steel) -> Bool {
  last = outcomes.size - 1
  outcomes.size == row.bars.size
    and (every i, outcome in outcomes {
      if outcome is :spliced(spliced) { is_buildable(spliced, row.bars[i], steel.stock) }
    })
    and (every i in 0..last {
      are_staggered(outcomes[i].overlaps(), outcomes[i + 1].overlaps(), steel.stagger)
    })
    and if row.is_ring and last > 0 {
      are_staggered(outcomes[last].overlaps(), outcomes[0].overlaps(), steel.stagger)
    }
}

// Every second bar takes the overlaps that suit it, and then the bars between fit around those on
// both sides. Going straight along the row would let a bar take the only place that the next can
// use, when that one leans a little differently or has a longer overlap.
pub fn splice_row(row: Row, steel: Steel) -> List<Outcome> {
  claim is_sound_row(result, row, steel)

  // A bar that hasn't had its turn has no overlaps for others to avoid.
  var outcomes = List.filled(row.bars.size, Outcome.unresolved(:no_room))
  for first in 0..2 {
    for i in first..row.bars.size by 2 {
      beside = row.neighbours(i).flat_map(neighbour => outcomes[neighbour].overlaps())
      outcomes[i] = settle(row.bars[i], beside, steel)
    }
  }

  outcomes
}

fn settle(bar: Bar, beside: [Overlap], steel: Steel) -> Outcome {
  if splice(bar, beside, steel) is some(spliced) { return :spliced(spliced) }
  :unresolved(if splice(bar, [], steel) is none { :no_room } else { :neighbour })
}

fn splice(bar: Bar, beside: [Overlap], steel: Steel) -> Spliced? {
  claim if result is some(spliced) {
    is_buildable(spliced, bar, steel.stock)
      and are_staggered(spliced.overlaps, beside, steel.stagger)
  }

  taken = beside.map(overlap => {
    datum = bar.runs[overlap.run].datum
    Span {
      start: datum + overlap.span.start - steel.stagger,
      end: datum + overlap.span.end + steel.stagger,
    }
  })

  spans = try divide(Job {
    length: bar.shape.cut_length(),
    stock: steel.stock,
    overlap: bar.overlap,
    blocked: bar.forbidden + taken + bends_and_hooks(bar),
  })

  var spliced = Spliced { pieces: [bar.shape.part(spans[0].start, spans[0].end)], overlaps: [] }
  for i in 1..spans.size {
    invariant every overlap in spliced.overlaps { is_sound(overlap, bar) }
    invariant spliced.pieces.sum(piece => developed_length(piece))
      == spans[i - 1].end + (i - 1) * bar.overlap
    invariant spliced.pieces.size == i and spliced.overlaps.size == i - 1
    invariant every k, overlap in spliced.overlaps {
      overlap.start_on(bar) == spans[k + 1].start and overlap.end_on(bar) == spans[k].end
    }

    invariant every k, piece in spliced.pieces {
      is_part(piece, bar.shape, spans[k].start, spans[k].end)
    }

    spliced.overlaps.push(overlap_at(bar, spans[i].start, spans[i - 1].end))
    spliced.pieces.push(bar.shape.part(spans[i].start, spans[i].end))
  }

  spliced
}

// Returns all of the steel that isn't in the straight part of a run.
fn bends_and_hooks(bar: Bar) -> List<Span> {
  var spans = List<Span>(), start = 0
  for run in bar.runs {
    spans.push(Span { start, end: run.straight.start })
    start = run.straight.end
  }

  spans.push(Span { start, end: bar.shape.cut_length() })
  spans
}

fn overlap_at(bar: Bar, start: Int, end: Int) -> Overlap {
  run = bar.runs.find_where(run => run.straight.start <= start and end <= run.straight.end)
    else panic("all that's outside the runs was blocked")
  datum = bar.runs[run].datum
  Overlap { run, span: Span { start: start - datum, end: end - datum } }
}
