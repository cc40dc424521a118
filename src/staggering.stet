// Staggers the overlaps of vertical bars from those of their neighbours in other rules. These may
// start at other levels and lean differently, so the stagger is measured by level.
import ./axes { Axis }
import ./bars { Bar }
import ./dividing { run_forward }
import ./nearby
import ./splicing { Overlap }
import ./units { Span }

// The bars of a row, and the overlaps that each was given.
pub data Divided { bars: [Bar], overlaps: List<List<Overlap>> } where overlaps.size == bars.size

// Returns the stretches of each bar's steel that are too near the overlaps of its neighbours, given
// the rows of each earlier rule.
pub fn taken(bars: [Bar], earlier: [List<Divided>], stagger: Size) -> List<List<Span>> {
  claim result.size == bars.size and every spans in result { run_forward(spans) }

  var spans = List.filled(bars.size, List<Span>())
  for rows in earlier {
    for row in rows {
      for (i, j) in nearby.neighbours(bars, row.bars) {
        datum = bars[i].runs[0].datum
        for overlap in row.overlaps[j] {
          near = axis_of(bars[i]).stretch_near(axis_of(row.bars[j]), overlap.span, stagger)
          spans[i].push(Span { start: datum + near.start, end: datum + near.end })
        }
      }
    }
  }

  spans
}

// Whether the overlaps in two rules' rows are staggered wherever their bars are neighbours.
pub fn are_staggered(these: [Divided], those: [Divided], stagger: Size) -> Bool {
  these.all(this => those.all(that => {
    nearby.neighbours(this.bars, that.bars).all(((i, j)) => {
      are_apart(
        axis_of(this.bars[i]),
        this.overlaps[i],
        axis_of(that.bars[j]),
        that.overlaps[j],
        stagger,
      )
    })
  }))
}

fn are_apart(axis: Axis, these: [Overlap], other: Axis, those: [Overlap], stagger: Size) -> Bool {
  claim result == every that in those {
    every this in these {
      axis.is_below(this.span.end, other, that.span.start, stagger)
        or other.is_below(that.span.end, axis, this.span.start, stagger)
    }
  }

  for that in those {
    near = axis.stretch_near(other, that.span, stagger)
    if these.any(this => near.start < this.span.end and this.span.start < near.end) { return false }
  }

  true
}

fn axis_of(bar: Bar) -> Axis {
  :vertical(upright) = bar.place else panic("only vertical bars have neighbours in other rules")
  upright.axis
}
