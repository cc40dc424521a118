// Compiles a project: places every bar of every pier, cuts it, and marks its pieces.
import ./bars { Bar, Place }
import ./designs { Design }
import ./marks { Marks }
import ./piers { Face, Pier }
import ./placing
import ./project { Project }
import ./shapes { Shape }
import ./splicing { Obstacle, Outcome, Overlap }
import ./steel { Steel }
import ./units { Length }

pub data Schedule { marks: Marks, piers: List<PierSchedule> }

// A bar's number is its position in `bars`, counting from 1.
pub data PierSchedule { pier: Pier, bars: List<Entry>, rules_with_merged_zones: List<Text> }

pub data Entry { rule: Text, place: Place, diameter: Length, supply: Supply }

// The marks and joints are in order from the bar's start.
pub type Supply =
  | pieces(marks: List<Int>, overlap: Length, joints: List<Joint>)
  | unresolved(Obstacle)

// Where an overlap starts: up a vertical bar, or along a face from its middle.
pub type Joint = level(Int) | on_face(Face, from_middle: Int)

pub fn compile(project: Project) -> Schedule {
  var marks = Marks(), piers = List<PierSchedule>()
  for _, pier in project.piers {
    piers.push(compile_pier(pier, project.designs[pier.design], project.steel, edit marks))
  }

  Schedule { marks, piers }
}

fn compile_pier(pier: Pier, design: Design, steel: Steel, edit marks: Marks) -> PierSchedule {
  var schedule = PierSchedule { pier, bars: [], rules_with_merged_zones: [] }
  for index, placed in placing.place(design, pier, steel.rounding) {
    rule = design.rules[index].name
    if placed.has_merged_zones { schedule.rules_with_merged_zones.push(rule) }
    for row in placed.rows {
      for i, outcome in splicing.splice_row(row, steel) {
        bar = row.bars[i]
        supply = supply_of(bar, outcome, edit marks)
        schedule.bars.push(Entry { rule, place: bar.place, diameter: bar.shape.diameter, supply })
      }
    }
  }

  schedule
}

fn supply_of(bar: Bar, outcome: Outcome, edit marks: Marks) -> Supply {
  match outcome {
    :unresolved(obstacle) => :unresolved(obstacle)
    :spliced(spliced) => {
      var numbers = List<Int>()
      for piece in spliced.pieces { numbers.push(marks.assign(piece)) }
      :pieces(numbers, bar.overlap, spliced.overlaps.map(overlap => joint_of(bar, overlap)))
    }
  }
}

fn joint_of(bar: Bar, overlap: Overlap) -> Joint {
  match bar.place {
    :vertical(upright) => :level(upright.axis.level_at(overlap.span.start))
    :horizontal(_, _) => :on_face(bar.runs[overlap.run].face, overlap.span.start)
  }
}

pub fn PierSchedule.unresolved_count(self) -> Int {
  @bars.count(bar => bar.supply is :unresolved(_))
}

// The pieces of one mark that a pier needs.
pub data Batch { mark: Int, shape: Shape, count: Int }

// Returns what to make for a pier, in order of mark. Unresolved bars have no pieces.
pub fn PierSchedule.batches(self, marks: Marks) -> List<Batch> {
  var counts = Map<Int, Int>()
  for bar in @bars {
    :pieces(numbers, _, _) = bar.supply else continue
    for mark in numbers { counts.increment(mark) }
  }

  counts
    .map((mark, count) => Batch { mark, shape: marks.shapes[mark - 1], count })
    .sorted_by(batch => batch.mark)
}
