// Sorts a pier's pieces into the pours that they're fixed in.
import ./batches { pieces_marked }
import ./pours { Pours }
import ./schedule { Entry, PierSchedule }

// One of a pier's pours, and the mark of each piece that's fixed in it.
pub data Delivery { pours: read Pours, pour: Size, pieces: List<Int> }

pub fn Delivery.name(self) -> Text { @pours.name(@pour) }

// The footing has no joint below it, and the cap has none above.
pub fn Delivery.joint_below(self) -> Int? { @pours.joints.get(@pour - 1) }

pub fn Delivery.joint_above(self) -> Int? { @pours.joints.get(@pour) }

pub fn Delivery.has_piece_of(self, bar: Entry) -> Bool {
  :pieces(numbers, _, _) = bar.supply else return false
  for piece in 0..numbers.size {
    if pour_of(bar, piece, @pours) == @pour { return true }
  }

  false
}

// Returns the pour that one of a bar's pieces is fixed in. An overlap's level is rounded down,
// which moves none across a joint.
pub fn pour_of(bar: Entry, piece: Size, pours: Pours) -> Size {
  pours.holding(match bar.place {
    :horizontal(flat) => flat.level - bar.diameter.ceil_div(2)
    :vertical(upright) if piece == 0 => upright.axis.levels.start
    :vertical(_) => {
      :pieces(_, _, overlap_starts) = bar.supply else panic("an unresolved bar has no pieces")
      :level(level) = overlap_starts[piece - 1] else panic("a vertical bar's overlaps have levels")
      level
    }
  })
}

// Returns a delivery for each of the pier's pours, going up.
pub fn of_pier(schedule: PierSchedule, pours: Pours) -> List<Delivery> {
  claim result.size == pours.count()

  // Together they have just the pieces of the whole pier.
  claim every mark: Int {
    result.sum(delivery => delivery.pieces.count(each => each == mark))
      == schedule.bars.sum(bar => pieces_marked(bar, mark))
  }

  var by_pour = List.filled_by(pours.count(), pour => Delivery { pours, pour, pieces: [] })
  for bar in schedule.bars {
    for piece, mark in bar.marks() { by_pour[pour_of(bar, piece, pours)].pieces.push(mark) }
  }

  by_pour
}

// Returns the delivery for the pour with this name, if the pier has one.
pub fn find(schedule: PierSchedule, name: Str) -> Delivery? {
  pours = try schedule.pier.pours
  pour = try pours.find(name)
  of_pier(schedule, pours)[pour]
}
