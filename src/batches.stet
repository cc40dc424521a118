// Counts the pieces of each mark that have to be made.
import ./marks { Marks }
import ./schedule { Entry, PierSchedule }
import ./shapes { Shape }

// The pieces of one mark that a pier needs, or one of its pours.
pub data Batch { mark: Int, shape: Shape, count: Int }

pub spec fn pieces_marked(bar: Entry, mark: Int) -> Int {
  if bar.supply is :pieces(numbers, _, _) { numbers.count(each => each == mark) } else { 0 }
}

// Returns the mark of each of a pier's pieces. Unresolved bars have none.
pub fn pieces_of(schedule: PierSchedule) -> List<Int> {
  claim every mark: Int {
    result.count(each => each == mark) == schedule.bars.sum(bar => pieces_marked(bar, mark))
  }

  var pieces = List<Int>()
  for bar in schedule.bars { pieces += bar.marks() }

  pieces
}

// Returns what to make for pieces with these marks, in order of mark.
pub fn tally(pieces: [Int], marks: Marks) -> List<Batch> {
  claim every batch in result {
    marks.shapes.get(batch.mark - 1) == batch.shape
      and batch.count == pieces.count(each => each == batch.mark)
  }

  claim every mark: Int {
    if pieces.count(each => each == mark) > 0 {
      any batch in result { batch.mark == mark }
    }
  }

  claim every j in 0..result.size {
    every i in 0..j { result[i].mark != result[j].mark }
  }

  var counts = Map<Int, Int>()
  for at, number in pieces {
    invariant every mark: Int {
      (counts.get(mark) else 0) == pieces[..at].count(each => each == mark)
    }

    counts.get_or_insert(number, 0) += 1
  }

  counts
    .map((mark, count) => Batch { mark, shape: marks.shapes[mark - 1], count })
    .sorted_by(batch => batch.mark)
}
