// Compiles a project: places every bar of every pier, cuts it, and marks its pieces.
import ./bars { Bar, Place, Placed }
import ./clashes
import ./clearing
import ./designs { Design, Rule }
import ./marks { Marks }
import ./piers { Face, Pier }
import ./placing
import ./project { Project }
import ./shapes { is_same_bar }
import ./splicing { Obstacle, Outcome, Overlap, is_safe_to_make }
import ./staggering { Divided }
import ./stations { Squeeze }
import ./steel { Steel }
import ./units { Length }

pub data Schedule { marks: Marks, piers: List<PierSchedule> }

// A bar's number is its position in `bars`, counting from 1.
pub data PierSchedule { pier: Pier, bars: List<Entry>, notes: List<Note> }

pub type Note =
  | squeezed(rule: Text, Squeeze)
  | unstaggered(later: Text, earlier: Text)
  | clash(later: Text, earlier: Text)
  | cramped(rule: Text, below: Int, above: Int)

pub data Entry { rule: Text, place: Place, diameter: Length, supply: Supply }

// The marks and the overlaps' starts are in order from the bar's start.
pub type Supply =
  | pieces(marks: List<Int>, overlap: Length, overlap_starts: List<OverlapStart>)
  | unresolved(Obstacle)

// Where an overlap starts: up a vertical bar, or along a face from its middle.
pub type OverlapStart = level(Int) | on_face(Face, from_middle: Int)

pub fn compile(project: Project) -> Schedule {
  var marks = Marks(), piers = List<PierSchedule>()
  for _, pier in project.piers {
    piers.push(compile_pier(pier, project.designs[pier.design], project.steel, edit marks))
  }

  Schedule { marks, piers }
}

fn compile_pier(pier: Pier, design: Design, steel: Steel, edit marks: Marks) -> PierSchedule {
  var schedule = PierSchedule { pier, bars: [], notes: [] }
  by_rule = placing.place(design, pier, steel.rounding)
  var divided = List<List<Divided>>()
  for index, placed in by_rule {
    rule = design.rules[index].name
    for squeeze in placed.squeezes { schedule.notes.push(:squeezed(rule, squeeze)) }
    var rows = List<Divided>()
    for row in placed.rows {
      outcomes = splicing.splice_row(row, staggering.taken(row.bars, divided, steel.stagger), steel)
      for i, outcome in outcomes {
        bar = row.bars[i]
        proof splicing.keeps_to_zones_and_pours(outcomes, row, i, design.rules[index], pier, steel)
        spec limits = (design.rules[index], pier, steel.stock)
        supply = supply_of(bar, outcome, edit marks, proof_only(limits))
        schedule.bars.push(Entry { rule, place: bar.place, diameter: bar.shape.diameter, supply })
      }

      rows.push(Divided { bars: row.bars, overlaps: outcomes.map(outcome => outcome.overlaps()) })
    }

    divided.push(rows)
  }

  schedule.notes += notes_on_pairs(design, by_rule, divided, steel.stagger)
  schedule.notes += notes_on_room(design, by_rule)
  schedule
}

fn notes_on_pairs(
  design: Design,
  by_rule: [Placed],
  divided: [List<Divided>],
  stagger: Size,
) -> List<Note> {
  var notes = List<Note>()
  for i, later in design.rules {
    for j, earlier in design.rules[..i] {
      if not staggering.are_staggered(divided[i], divided[j], stagger) {
        notes.push(:unstaggered(later.name, earlier.name))
      }

      if clashes.run_into_each_other(by_rule[i], by_rule[j]) {
        notes.push(:clash(later.name, earlier.name))
      }
    }
  }

  notes
}

fn notes_on_room(design: Design, by_rule: [Placed]) -> List<Note> {
  var notes = List<Note>()
  for i, rule in design.rules {
    for (below, above) in by_rule[i].rows.flat_map(row => clearing.cramped_pairs(row)) {
      notes.push(:cramped(rule.name, below, above))
    }
  }

  notes
}

fn supply_of(
  bar: Bar,
  outcome: Outcome,
  edit marks: Marks,
  limits: ProofOnly<(Rule, Pier, Length)>,
) -> Supply {
  proved require is_safe_to_make(outcome, bar, limits.0, limits.1, limits.2)

  // Each piece is ordered by the mark of its own shape, and earlier marks keep theirs.
  claim (old marks).shapes.is_prefix_of(marks.shapes)
  claim match outcome {
    :unresolved(obstacle) => result == :unresolved(obstacle)
    :spliced(spliced) => result is :pieces(numbers, overlap, _)
      and overlap == bar.overlap
      and numbers.size == spliced.pieces.size
      and every i, mark in numbers {
        marks.shapes.get(mark - 1) is some(shape) and is_same_bar(shape, spliced.pieces[i])
      }
  }

  match outcome {
    :unresolved(obstacle) => :unresolved(obstacle)
    :spliced(spliced) => {
      var numbers = List<Int>()
      for at, piece in spliced.pieces {
        invariant numbers.size == at and (old marks).shapes.is_prefix_of(marks.shapes)

        numbers.push(marks.assign(piece))
      }

      :pieces(numbers, bar.overlap, spliced.overlaps.map(overlap => start_of(bar, overlap)))
    }
  }
}

fn start_of(bar: Bar, overlap: Overlap) -> OverlapStart {
  match bar.place {
    :vertical(upright) => :level(upright.axis.level_at(overlap.span.start))
    :horizontal(_) => :on_face(bar.runs[overlap.run].face, overlap.span.start)
  }
}

pub fn PierSchedule.unresolved_count(self) -> Int {
  @bars.count(bar => bar.supply is :unresolved(_))
}

// Returns the mark of each of the bar's pieces.
pub fn Entry.marks(self) -> List<Int> {
  if @supply is :pieces(numbers, _, _) { numbers } else { [] }
}
