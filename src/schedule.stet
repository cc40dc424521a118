// Compiles a project: places every bar of every pier, cuts it, and marks its pieces.
import ./bars { Bar, Place, Placed }
import ./clashes
import ./clearing
import ./designs { Design, Rule }
import ./marks { Marks }
import ./piers { Face, Pier }
import ./placing
import ./pours { Pours }
import ./project { Project }
import ./shapes { Shape, is_same_bar }
import ./splicing { Obstacle, Outcome, Overlap, is_safe_to_make }
import ./staggering { Divided }
import ./stations { Squeeze }
import ./steel { Steel }
import ./units { Length }

pub data Schedule { marks: Marks, piers: List<PierSchedule> }

// A bar's number is its position in `bars`, counting from 1.
pub data PierSchedule { pier: Pier, bars: List<Entry>, notes: List<Note> }

pub type Note =
  | squeezed(rule: Text, Squeeze)
  | unstaggered(later: Text, earlier: Text)
  | clash(later: Text, earlier: Text)
  | cramped(rule: Text, below: Int, above: Int)

pub data Entry { rule: Text, place: Place, diameter: Length, supply: Supply }

// The marks and the overlaps' starts are in order from the bar's start.
pub type Supply =
  | pieces(marks: List<Int>, overlap: Length, overlap_starts: List<OverlapStart>)
  | unresolved(Obstacle)

// Where an overlap starts: up a vertical bar, or along a face from its middle.
pub type OverlapStart = level(Int) | on_face(Face, from_middle: Int)

pub fn compile(project: Project) -> Schedule {
  var marks = Marks(), piers = List<PierSchedule>()
  for _, pier in project.piers {
    piers.push(compile_pier(pier, project.designs[pier.design], project.steel, edit marks))
  }

  Schedule { marks, piers }
}

fn compile_pier(pier: Pier, design: Design, steel: Steel, edit marks: Marks) -> PierSchedule {
  var schedule = PierSchedule { pier, bars: [], notes: [] }
  by_rule = placing.place(design, pier, steel.rounding)
  var divided = List<List<Divided>>()
  for index, placed in by_rule {
    rule = design.rules[index].name
    for squeeze in placed.squeezes { schedule.notes.push(:squeezed(rule, squeeze)) }
    var rows = List<Divided>()
    for row in placed.rows {
      outcomes = splicing.splice_row(row, staggering.taken(row.bars, divided, steel.stagger), steel)
      for i, outcome in outcomes {
        bar = row.bars[i]
        proof splicing.keeps_to_zones_and_pours(outcomes, row, i, design.rules[index], pier, steel)
        spec limits = (design.rules[index], pier, steel.stock)
        supply = supply_of(bar, outcome, edit marks, proof_only(limits))
        schedule.bars.push(Entry { rule, place: bar.place, diameter: bar.shape.diameter, supply })
      }

      rows.push(Divided { bars: row.bars, overlaps: outcomes.map(outcome => outcome.overlaps()) })
    }

    divided.push(rows)
  }

  schedule.notes += notes_on_pairs(design, by_rule, divided, steel.stagger)
  schedule.notes += notes_on_room(design, by_rule)
  schedule
}

fn notes_on_pairs(
  design: Design,
  by_rule: [Placed],
  divided: [List<Divided>],
  stagger: Size,
) -> List<Note> {
  var notes = List<Note>()
  for i, later in design.rules {
    for j, earlier in design.rules[..i] {
      if not staggering.are_staggered(divided[i], divided[j], stagger) {
        notes.push(:unstaggered(later.name, earlier.name))
      }

      if clashes.run_into_each_other(by_rule[i], by_rule[j]) {
        notes.push(:clash(later.name, earlier.name))
      }
    }
  }

  notes
}

fn notes_on_room(design: Design, by_rule: [Placed]) -> List<Note> {
  var notes = List<Note>()
  for i, rule in design.rules {
    for (below, above) in by_rule[i].rows.flat_map(row => clearing.cramped_pairs(row)) {
      notes.push(:cramped(rule.name, below, above))
    }
  }

  notes
}

fn supply_of(
  bar: Bar,
  outcome: Outcome,
  edit marks: Marks,
  limits: ProofOnly<(Rule, Pier, Length)>,
) -> Supply {
  proved require is_safe_to_make(outcome, bar, limits.0, limits.1, limits.2)

  // Each piece is ordered by the mark of its own shape, and earlier marks keep theirs.
  claim (old marks).shapes.is_prefix_of(marks.shapes)
  claim match outcome {
    :unresolved(obstacle) => result == :unresolved(obstacle)
    :spliced(spliced) => result is :pieces(numbers, overlap, _)
      and overlap == bar.overlap
      and numbers.size == spliced.pieces.size
      and every i, mark in numbers {
        marks.shapes.get(mark - 1) is some(shape) and is_same_bar(shape, spliced.pieces[i])
      }
  }

  match outcome {
    :unresolved(obstacle) => :unresolved(obstacle)
    :spliced(spliced) => {
      var numbers = List<Int>()
      for at, piece in spliced.pieces {
        invariant numbers.size == at and (old marks).shapes.is_prefix_of(marks.shapes)

        numbers.push(marks.assign(piece))
      }

      :pieces(numbers, bar.overlap, spliced.overlaps.map(overlap => start_of(bar, overlap)))
    }
  }
}

fn start_of(bar: Bar, overlap: Overlap) -> OverlapStart {
  match bar.place {
    :vertical(upright) => :level(upright.axis.level_at(overlap.span.start))
    :horizontal(_) => :on_face(bar.runs[overlap.run].face, overlap.span.start)
  }
}

pub fn PierSchedule.unresolved_count(self) -> Int {
  @bars.count(bar => bar.supply is :unresolved(_))
}

// The pieces of one mark that a pier needs, or one of its pours.
pub data Batch { mark: Int, shape: Shape, count: Int }

spec fn Entry.pieces_marked(self, mark: Int) -> Int {
  if @supply is :pieces(numbers, _, _) { numbers.count(each => each == mark) } else { 0 }
}

fn Entry.marks(self) -> List<Int> {
  if @supply is :pieces(numbers, _, _) { numbers } else { [] }
}

// Returns the pour that one of the bar's pieces is fixed in. An overlap's level is rounded down,
// which moves none across a joint.
pub fn Entry.pour_of(self, piece: Size, pours: Pours) -> Size {
  pours.holding(match @place {
    :horizontal(flat) => flat.level - @diameter.ceil_div(2)
    :vertical(upright) if piece == 0 => upright.axis.levels.start
    :vertical(_) => {
      :pieces(_, _, overlap_starts) = @supply else panic("an unresolved bar has no pieces")
      :level(level) = overlap_starts[piece - 1] else panic("a vertical bar's overlaps have levels")
      level
    }
  })
}

pub fn Entry.has_piece_in(self, pour: Size, pours: Pours) -> Bool {
  :pieces(numbers, _, _) = @supply else return false
  for piece in 0..numbers.size {
    if @pour_of(piece, pours) == pour { return true }
  }

  false
}

// Returns the mark of each piece that's fixed in each pour, going up.
pub fn PierSchedule.deliveries(self, pours: Pours) -> List<List<Int>> {
  claim result.size == pours.count()

  // Together they have just the pieces of the whole pier.
  claim every mark: Int {
    result.sum(delivery => delivery.count(each => each == mark))
      == @bars.sum(bar => bar.pieces_marked(mark))
  }

  var by_pour = List.filled(pours.count(), List<Int>())
  for bar in @bars {
    for piece, mark in bar.marks() { by_pour[bar.pour_of(piece, pours)].push(mark) }
  }

  by_pour
}

// Returns what to make for a pier, in order of mark. Unresolved bars have no pieces.
pub fn PierSchedule.batches(self, marks: Marks) -> List<Batch> {
  claim every batch in result {
    marks.shapes.get(batch.mark - 1) == batch.shape
      and batch.count == @bars.sum(bar => bar.pieces_marked(batch.mark))
  }

  claim every mark: Int {
    if @bars.sum(bar => bar.pieces_marked(mark)) > 0 {
      any batch in result { batch.mark == mark }
    }
  }

  claim every j in 0..result.size {
    every i in 0..j { result[i].mark != result[j].mark }
  }

  var pieces = List<Int>()
  for at, bar in @bars {
    invariant every mark: Int {
      pieces.count(each => each == mark) == @bars[..at].sum(each => each.pieces_marked(mark))
    }

    pieces += bar.marks()
  }

  tally(pieces, marks)
}

// Returns what to make for pieces with these marks, in order of mark.
pub fn tally(pieces: [Int], marks: Marks) -> List<Batch> {
  claim every batch in result {
    marks.shapes.get(batch.mark - 1) == batch.shape
      and batch.count == pieces.count(each => each == batch.mark)
  }

  claim every mark: Int {
    if pieces.count(each => each == mark) > 0 {
      any batch in result { batch.mark == mark }
    }
  }

  claim every j in 0..result.size {
    every i in 0..j { result[i].mark != result[j].mark }
  }

  var counts = Map<Int, Int>()
  for at, number in pieces {
    invariant every mark: Int {
      (counts.get(mark) else 0) == pieces[..at].count(each => each == mark)
    }

    counts.get_or_insert(number, 0) += 1
  }

  counts
    .map((mark, count) => Batch { mark, shape: marks.shapes[mark - 1], count })
    .sorted_by(batch => batch.mark)
}
