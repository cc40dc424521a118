// Cuts placed bars into pieces, and staggers their overlaps.
import ./bars { Bar, PourLimits, Row }
import ./designs { Rule }
import ./dividing { Job, divide, is_sound_division, is_under, run_forward }
import ./piers { Pier }
import ./shapes { Shape, developed_length, is_part }
import ./steel { Steel }
import ./units { Length, Span }

// `run` is an index into the bar's runs, and `span` is measured from that run's datum.
pub data Overlap { run: Size, span: Span } where span.start <= span.end

// Overlap i joins pieces i and i + 1.
pub data Spliced { pieces: List<Shape>, overlaps: List<Overlap> }

pub type Outcome = spliced(Spliced) | unresolved(Obstacle)

pub table Obstacle | text: Str {
  no_room          | "no room for its overlaps, clear of forbidden zones and bends, within the stock length"
  pours            | "no room for its overlaps between the joints, within the projection"
  neighbour        | "no room to stagger its overlaps from those of the bar beside it"
}

pub fn Outcome.overlaps(self) -> List<Overlap> {
  if self is :spliced(spliced) { spliced.overlaps } else { [] }
}

spec fn are_staggered(these: [Overlap], those: [Overlap], stagger: Int) -> Bool {
  every this in these {
    every that in those {
      this.run != that.run
        or this.span.end + stagger <= that.span.start
        or that.span.end + stagger <= this.span.start
    }
  }
}

// Whether an overlap has its full length, and is on a straight leg and out of forbidden zones and
// the joints between pours.
spec fn is_sound(overlap: Overlap, bar: Bar) -> Bool {
  run = bar.runs.get(overlap.run) else return false
  (start, end) = (run.datum + overlap.span.start, run.datum + overlap.span.end)
  end - start == bar.overlap
    and run.straight.start <= start
    and end <= run.straight.end
    and keeps_out_of(bar.pour_limits.joints, start, end)
    and every zone in bar.forbidden { end <= zone.start or zone.end <= start }
}

// How far along a bar's steel an overlap starts. It may be the overlap of the bar beside it.
spec fn Overlap.start_on(self, bar: Bar) -> Int { (bar.runs.get(@run)?.datum else 0) + @span.start }

spec fn Overlap.end_on(self, bar: Bar) -> Int { (bar.runs.get(@run)?.datum else 0) + @span.end }

// How far along a bar's steel one of its pieces starts.
spec fn Spliced.start_of(self, piece: Int, bar: Bar) -> Int {
  if @overlaps.get(piece - 1) is some(before) { before.start_on(bar) } else { 0 }
}

spec fn Spliced.end_of(self, piece: Int, bar: Bar) -> Int {
  if @overlaps.get(piece) is some(after) { after.end_on(bar) } else { developed_length(bar.shape) }
}

// Whether the pieces are the parts of the bar that run from each overlap to the next.
spec fn makes_up(spliced: Spliced, bar: Bar) -> Bool {
  every i, piece in spliced.pieces {
    is_part(piece, bar.shape, spliced.start_of(i, bar), spliced.end_of(i, bar))
  }
}

spec fn is_buildable(spliced: Spliced, bar: Bar, stock: Length) -> Bool {
  spliced.pieces.size == spliced.overlaps.size + 1
    and (every piece in spliced.pieces { developed_length(piece) <= stock })
    and (every overlap in spliced.overlaps { is_sound(overlap, bar) })
    and (every i in 1..spliced.overlaps.size {
      spliced.overlaps[i - 1].end_on(bar) <= spliced.overlaps[i].start_on(bar)
    })
    and makes_up(spliced, bar)
    and (every i in 0..spliced.pieces.size {
      is_under(bar.pour_limits.ceilings, spliced.start_of(i, bar), spliced.end_of(i, bar))
    })
    // The pieces have all the steel of the bar and of its overlaps, and no more.
    and spliced.pieces.sum(piece => developed_length(piece))
      == developed_length(bar.shape) + spliced.overlaps.size * bar.overlap
}

// Whether each bar is buildable or unresolved, and staggered from those on either side of it.
spec fn is_sound_row(outcomes: [Outcome], row: Row, steel: Steel) -> Bool {
  last = outcomes.size - 1
  outcomes.size == row.bars.size
    and (every i, outcome in outcomes {
      if outcome is :spliced(spliced) { is_buildable(spliced, row.bars[i], steel.stock) }
    })
    and (every i in 0..last {
      are_staggered(outcomes[i].overlaps(), outcomes[i + 1].overlaps(), steel.stagger)
    })
    and if row.is_ring and last > 0 {
      are_staggered(outcomes[last].overlaps(), outcomes[0].overlaps(), steel.stagger)
    }
}

// Whether a stretch of a bar's steel is staggered from an overlap of the bar beside it. A link's
// end is beside its start, so the overlap is also there one turn earlier and one turn later.
spec fn is_clear_of(other: Overlap, bar: Bar, start: Int, end: Int, stagger: Int) -> Bool {
  (from, to) = (other.start_on(bar) - stagger, other.end_on(bar) + stagger)
  turn = bar.girth else 0
  (end <= from or to <= start)
    and (end <= from - turn or to - turn <= start)
    and (end <= from + turn or to + turn <= start)
}

// Whether two bars' overlaps are staggered along the steel of one of them, whatever their legs.
spec fn are_apart_on(bar: Bar, these: [Overlap], those: [Overlap], stagger: Int) -> Bool {
  every this in these {
    every that in those {
      is_clear_of(that, bar, this.start_on(bar), this.end_on(bar), stagger)
    }
  }
}

spec fn staggers_round_corners(outcomes: [Outcome], row: Row, steel: Steel) -> Bool {
  outcomes.size == row.bars.size and every i, this in outcomes {
    every j, that in outcomes {
      if row.are_beside(i, j) {
        are_apart_on(row.bars[i], this.overlaps(), that.overlaps(), steel.stagger)
          or are_apart_on(row.bars[j], that.overlaps(), this.overlaps(), steel.stagger)
      }
    }
  }
}

// Whether a bar could be cut into these stretches, if it had no neighbours.
spec fn can_be_cut(bar: Bar, spans: [Span], stock: Length) -> Bool {
  length = developed_length(bar.shape)
  spans.size >= 1
    and spans[0].start == 0
    and spans[spans.size - 1].end == length
    and (every span in spans {
      0 <= span.start < span.end <= min(length, span.start + stock)
    })
    and (every span in spans { is_under(bar.pour_limits.ceilings, span.start, span.end) })
    and (every i in 1..spans.size {
      spans[i - 1].start < spans[i].start
        and spans[i - 1].end < spans[i].end
        and can_overlap(bar, spans[i].start, spans[i - 1].end)
    })
    and every i in 2..spans.size { spans[i - 2].end <= spans[i].start }
}

spec fn can_overlap(bar: Bar, start: Int, end: Int) -> Bool {
  end - start == bar.overlap
    and (any run in bar.runs { run.straight.start <= start and end <= run.straight.end })
    and keeps_out_of(bar.pour_limits.joints, start, end)
    and every zone in bar.forbidden { end <= zone.start or zone.end <= start }
}

// Whether the overlaps between these stretches would be staggered from those of another bar.
spec fn would_stagger(bar: Bar, spans: [Span], others: [Overlap], stagger: Int) -> Bool {
  every i in 1..spans.size {
    every other in others {
      is_clear_of(other, bar, spans[i].start, spans[i - 1].end, stagger)
    }
  }
}

spec fn keeps_out_of(spans: [Span], start: Int, end: Int) -> Bool {
  every span in spans { end <= span.start or span.end <= start }
}

// Whether the overlaps between these stretches would be out of all that other rules have taken.
spec fn would_avoid(spans: [Span], taken: [Span]) -> Bool {
  every i in 1..spans.size { keeps_out_of(taken, spans[i].start, spans[i - 1].end) }
}

spec fn avoids(overlaps: [Overlap], bar: Bar, taken: [Span]) -> Bool {
  every overlap in overlaps {
    keeps_out_of(taken, overlap.start_on(bar), overlap.end_on(bar))
  }
}

spec fn Outcome.has_at_most(self, pieces: Int) -> Bool {
  self is :spliced(spliced) and spliced.pieces.size <= pieces
}

// Whether a bar is spliced, in the fewest pieces, if there's any way to fit it beside the overlaps
// that its neighbours have, and out of the stretches that other rules have taken.
spec fn misses_nothing(
  outcomes: [Outcome],
  row: Row,
  taken: [Span],
  steel: Steel,
  index: Int,
) -> Bool {
  opaque
  (some(bar), some(outcome)) = (row.bars.get(index), outcomes.get(index)) else return false
  every spans: List<Span> {
    if can_be_cut(bar, spans, steel.stock)
        and would_avoid(spans, taken)
        and every j, other in outcomes {
          if row.are_beside(index, j) { would_stagger(bar, spans, other.overlaps(), steel.stagger) }
        } {
      outcome.has_at_most(spans.size)
    }
  }
}

// Whether no overlap crosses a joint, and no piece rises more than the projection above its pour.
spec fn suits_pours(spliced: Spliced, bar: Bar, pier: Pier) -> Bool {
  pours = pier.pours else return true
  (every overlap in spliced.overlaps {
    bar.crosses_no_joint(overlap.start_on(bar), overlap.end_on(bar), pours)
  })
    and every i in 0..spliced.pieces.size {
      bar.is_within_projection(spliced.start_of(i, bar), spliced.end_of(i, bar), pours)
    }
}

// Whether a bar is unresolved, or is buildable, suits the pier's pours, and has its overlaps out of
// its rule's forbidden zones.
pub spec fn is_safe_to_make(
  outcome: Outcome,
  bar: Bar,
  rule: Rule,
  pier: Pier,
  stock: Length,
) -> Bool {
  :spliced(spliced) = outcome else return true
  is_buildable(spliced, bar, stock)
    and suits_pours(spliced, bar, pier)
    and every overlap in spliced.overlaps {
      every band in rule.no_overlaps {
        bar.is_outside(
          overlap.start_on(bar),
          overlap.end_on(bar),
          band.lowest(pier),
          band.highest(pier),
        )
      }
    }
}

// A bar that keeps to the limits that were worked out for it keeps to its rule's forbidden zones
// and its pier's pours.
pub proof fn keeps_to_zones_and_pours(
  outcomes: [Outcome],
  row: Row,
  index: Int,
  rule: Rule,
  pier: Pier,
  steel: Steel,
) {
  require is_sound_row(outcomes, row, steel), 0 <= index < row.bars.size
  require row.bars[index].forbids_zones_of(rule, pier) and row.bars[index].has_limits_of(pier)
  claim is_safe_to_make(outcomes[index], row.bars[index], rule, pier, steel.stock)
}

// Whether each bar keeps out of its stretches in `taken`, and misses no division that does.
spec fn fits_around(outcomes: [Outcome], row: Row, taken: [List<Span>], steel: Steel) -> Bool {
  outcomes.size == row.bars.size and taken.size == row.bars.size and every i, bar in row.bars {
    avoids(outcomes[i].overlaps(), bar, taken[i])
      and misses_nothing(outcomes, row, taken[i], steel, i)
  }
}

fn unresolved_count(outcomes: [Outcome]) -> Int {
  outcomes.count(outcome => outcome is :unresolved(_))
}

// Divides a row in the first of four ways that leave the fewest bars unresolved. `taken` has the
// stretches of each bar that are too near the overlaps of earlier rules.
pub fn splice_row(row: Row, taken: [List<Span>], steel: Steel) -> List<Outcome> {
  require taken.size == row.bars.size
  proved require every spans in taken { run_forward(spans) }
  claim is_sound_row(result, row, steel)
  claim staggers_round_corners(result, row, steel)

  // Other rules never cost a bar, and they're ignored only if that saves one.
  claim unresolved_count(result) <= unresolved_count(splice_around(row, nothing_taken(row), steel))
  claim fits_around(result, row, taken, steel)
    or (fits_around(result, row, nothing_taken(row), steel)
      and unresolved_count(result) < unresolved_count(splice_around(row, taken, steel)))

  staggered = splice_around(row, taken, steel)
  if unresolved_count(staggered) == 0 or taken == nothing_taken(row) { return staggered }
  alone = splice_around(row, nothing_taken(row), steel)
  if unresolved_count(alone) < unresolved_count(staggered) { alone } else { staggered }
}

fn nothing_taken(row: Row) -> List<List<Span>> { List.filled(row.bars.size, List<Span>()) }

// Moving an overlap back for a long last piece can take the room that the next bar needs.
fn splice_around(row: Row, taken: [List<Span>], steel: Steel) -> List<Outcome> {
  require taken.size == row.bars.size
  proved require every spans in taken { run_forward(spans) }
  claim is_sound_row(result, row, steel)
  claim staggers_round_corners(result, row, steel)
  claim fits_around(result, row, taken, steel)
  claim every long_ends: Bool {
    unresolved_count(result) <= unresolved_count(try_way(row, taken, steel, long_ends))
  }

  long = try_way(row, taken, steel, long_ends: true)
  if unresolved_count(long) == 0 { return long }
  short = try_way(row, taken, steel, long_ends: false)
  if unresolved_count(short) < unresolved_count(long) { short } else { long }
}

// Every second bar takes the overlaps that suit it, and then the bars between fit around those on
// both sides. Going straight along the row would let a bar take the only place that the next can
// use, when that one leans a little differently or has a longer overlap.
fn try_way(row: Row, taken: [List<Span>], steel: Steel, long_ends: Bool) -> List<Outcome> {
  require taken.size == row.bars.size
  proved require every spans in taken { run_forward(spans) }
  claim is_sound_row(result, row, steel)
  claim staggers_round_corners(result, row, steel)
  claim fits_around(result, row, taken, steel)

  // A bar that hasn't had its turn has no overlaps for others to avoid.
  var outcomes = List.filled(row.bars.size, Outcome.unresolved(:no_room))
  for first in 0..2 {
    for i in 0..row.bars.size {
      invariant every k, outcome in outcomes {
        if k % 2 < first or (k % 2 == first and k < i) {
          avoids(outcome.overlaps(), row.bars[k], taken[k])
            and misses_nothing(outcomes, row, taken[k], steel, k)
        } else {
          outcome is :unresolved(_)
        }
      }

      if i % 2 == first { take_turn(edit outcomes, row, i, taken, steel, long_ends) }
    }
  }

  outcomes
}

fn take_turn(
  edit outcomes: [Outcome],
  row: Row,
  index: Size,
  taken: [List<Span>],
  steel: Steel,
  long_ends: Bool,
) {
  require index < outcomes.size, outcomes.size == row.bars.size, taken.size == row.bars.size
  proved require outcomes[index] is :unresolved(_) and run_forward(taken[index])
  proved require is_sound_row(outcomes, row, steel) and staggers_round_corners(outcomes, row, steel)
  claim is_sound_row(outcomes, row, steel) and staggers_round_corners(outcomes, row, steel)
  claim avoids(outcomes[index].overlaps(), row.bars[index], taken[index])
  claim misses_nothing(outcomes, row, taken[index], steel, index)
  claim every k in 0..outcomes.size {
    if k != index {
      outcomes[k] == (old outcomes)[k]
        and if misses_nothing(old outcomes, row, taken[k], steel, k) {
          misses_nothing(outcomes, row, taken[k], steel, k)
        }
    }
  }

  beside = row.neighbours(index).flat_map(neighbour => outcomes[neighbour].overlaps())
  prove every j, other in outcomes {
    if row.are_beside(index, j) {
      every overlap in other.overlaps() { beside.has(overlap) }
    }
  }

  prove every overlap in beside {
    any j, other in outcomes { row.are_beside(index, j) and other.overlaps().has(overlap) }
  }

  outcomes[index] = settle(row.bars[index], beside, taken[index], steel, long_ends)
}

fn settle(bar: Bar, beside: [Overlap], taken: [Span], steel: Steel, long_ends: Bool) -> Outcome {
  proved require run_forward(taken)
  claim if result is :spliced(spliced) {
    is_buildable(spliced, bar, steel.stock)
      and are_staggered(spliced.overlaps, beside, steel.stagger)
      and are_apart_on(bar, spliced.overlaps, beside, steel.stagger)
      and avoids(spliced.overlaps, bar, taken)
  }

  claim every spans: List<Span> {
    if can_be_cut(bar, spans, steel.stock) {
      result != :unresolved(:no_room)
        and result != :unresolved(:pours)
        and if would_stagger(bar, spans, beside, steel.stagger) and would_avoid(spans, taken) {
          result.has_at_most(spans.size)
        }
    }
  }

  claim every spans: List<Span> {
    if can_be_cut(without_pours(bar), spans, steel.stock) { result != :unresolved(:no_room) }
  }

  if splice(bar, beside, taken, steel, long_ends) is some(spliced) { return :spliced(spliced) }
  if splice(bar, [], [], steel, long_ends) is not none { return :unresolved(:neighbour) }
  if bar.pour_limits != PourLimits {}
      and splice(without_pours(bar), [], [], steel, long_ends) is not none {
    return :unresolved(:pours)
  }

  :unresolved(:no_room)
}

fn without_pours(bar: Bar) -> Bar { Bar { ..bar, pour_limits: PourLimits {} } }

fn splice(bar: Bar, beside: [Overlap], taken: [Span], steel: Steel, long_ends: Bool) -> Spliced? {
  proved require run_forward(taken)
  claim if result is some(spliced) {
    is_buildable(spliced, bar, steel.stock)
      and are_staggered(spliced.overlaps, beside, steel.stagger)
      and are_apart_on(bar, spliced.overlaps, beside, steel.stagger)
      and avoids(spliced.overlaps, bar, taken)
  }

  claim every spans: List<Span> {
    if can_be_cut(bar, spans, steel.stock)
        and would_stagger(bar, spans, beside, steel.stagger)
        and would_avoid(spans, taken) {
      result is some(spliced) and spliced.pieces.size <= spans.size
    }
  }

  var crowded = too_near(beside, bar, steel.stagger, 0)
  if bar.girth is some(girth) {
    crowded += too_near(beside, bar, steel.stagger, -girth)
      + too_near(beside, bar, steel.stagger, girth)
  }

  job = Job {
    length: bar.shape.cut_length(),
    stock: steel.stock,
    overlap: bar.overlap,
    blocked: bar.forbidden + bar.pour_limits.joints + crowded + taken + bends_and_hooks(bar),
    ceilings: bar.pour_limits.ceilings,
    prefers_long_end: long_ends,
  }

  prove run_forward(job.blocked)
  prove every other: List<Span> {
    if can_be_cut(bar, other, steel.stock)
        and would_stagger(bar, other, beside, steel.stagger)
        and would_avoid(other, taken) {
      is_sound_division(job, other)
    }
  }

  spans = try divide(job)
  var spliced = Spliced { pieces: [bar.shape.part(spans[0].start, spans[0].end)], overlaps: [] }
  for i in 1..spans.size {
    // So far, the pieces and overlaps are just those of the first i spans.
    invariant every overlap in spliced.overlaps { is_sound(overlap, bar) }
    invariant spliced.pieces.sum(piece => developed_length(piece))
      == spans[i - 1].end + (i - 1) * bar.overlap
    invariant spliced.pieces.size == i and spliced.overlaps.size == i - 1
    invariant every k, overlap in spliced.overlaps {
      overlap.start_on(bar) == spans[k + 1].start and overlap.end_on(bar) == spans[k].end
    }

    invariant every k, piece in spliced.pieces {
      is_part(piece, bar.shape, spans[k].start, spans[k].end)
    }

    // The joints were among what was blocked. Saying so keeps the proof quick.
    prove keeps_out_of(bar.pour_limits.joints, spans[i].start, spans[i - 1].end)
    spliced.overlaps.push(overlap_at(bar, spans[i].start, spans[i - 1].end))
    spliced.pieces.push(bar.shape.part(spans[i].start, spans[i].end))
  }

  spliced
}

// Returns the stretches of a bar that are within the stagger of these overlaps, moved on by
// `shift`.
fn too_near(beside: [Overlap], bar: Bar, stagger: Size, shift: Int) -> List<Span> {
  beside.map(overlap => {
    datum = bar.runs[overlap.run].datum + shift
    Span { start: datum + overlap.span.start - stagger, end: datum + overlap.span.end + stagger }
  })
}

// Returns all of the steel that isn't in the straight part of a run.
fn bends_and_hooks(bar: Bar) -> List<Span> {
  claim run_forward(result)
  claim every span in result {
    every run in bar.runs {
      run.straight.end <= span.start or span.end <= run.straight.start
    }
  }

  var spans = List<Span>(), start = 0
  for at, run in bar.runs {
    invariant start == if at == 0 { 0 } else { bar.runs[at - 1].straight.end }

    spans.push(Span { start, end: run.straight.start })
    start = run.straight.end
  }

  spans.push(Span { start, end: bar.shape.cut_length() })
  spans
}

fn overlap_at(bar: Bar, start: Int, end: Int) -> Overlap {
  run = bar.runs.find_where(run => run.straight.start <= start and end <= run.straight.end)
    else panic("all that's outside the runs was blocked")
  datum = bar.runs[run].datum
  Overlap { run, span: Span { start: start - datum, end: end - datum } }
}
