// Writes the lists for one pier.
import math { pi }
import unicode { Align }
import ./batches { Batch, pieces_of, tally }
import ./deliveries { Delivery, pour_of }
import ./marks { Marks }
import ./pours { Pours }
import ./schedule { Entry, Note, OverlapStart, PierSchedule }
import ./shapes { Shape }

pub type Kind = bars | cutting | bending | pours

// The notes and the unresolved bars are given whichever lists were asked for. If one of the pier's
// deliveries is given, it's all that's listed.
pub fn write(
  schedule: PierSchedule,
  marks: Marks,
  kinds: [Kind],
  delivery: Delivery? = none,
) -> Text {
  batches = tally(delivery?.pieces else pieces_of(schedule), marks)
  var sections: List<Text> = [heading(schedule, delivery)]
  if kinds.has(:bars) { sections.push(bar_list(schedule, delivery)) }
  if kinds.has(:cutting) { sections.push(cutting_list(batches)) }
  if kinds.has(:bending) { sections.push(bending_list(batches)) }
  if kinds.has(:pours) and schedule.pier.pours is some(pours) {
    listed = if delivery is some(one) { [one] } else { deliveries.of_pier(schedule, pours) }
    sections.push(pour_list(listed, marks))
  }

  if schedule.unresolved_count() > 0 { sections.push(unresolved_list(schedule)) }
  sections.join("\n")
}

fn heading(schedule: PierSchedule, delivery: Delivery?) -> Text {
  pier = schedule.pier
  var text = "Pier {pier.name}: design {pier.design}, height {pier.height}"
  text.add(
    ", base {pier.base.width} x {pier.base.depth}, top {pier.top.width} x {pier.top.depth}\n"
  )
  if delivery is some(one) { text.add("Only for pour {one.name()}.\n") }
  for note in schedule.notes { text.add("Note: {note_text(note)}\n") }

  unresolved = schedule.unresolved_count()
  if unresolved > 0 {
    text.add(
      "INCOMPLETE: the cutting and bending lists leave out {unresolved.with_noun("unresolved bar", "unresolved bars")}.\n"
    )
  }

  text
}

fn note_text(note: Note) -> Text {
  match note {
    :squeezed(rule, :merged) =>
      "zones of {rule} meet or cross here, and were merged at the closest spacing."
    :squeezed(rule, :cut_short) =>
      "a zone of {rule} reaches past where its bars end, and has none there."
    :unstaggered(later, earlier) => "overlaps of {later} aren't staggered from those of {earlier}."
    :clash(later, earlier) => "bars of {later} run into bars of {earlier}."
    :cramped(rule, below, above) =>
      "bars of {rule} at levels {below} and {above} leave too little room for concrete."
  }
}

// A column whose title ends in ">" is aligned to the right.
fn titled_table(title: Str, columns: [Text], take rows: List<List<Text>>) -> Text {
  rows.insert(0, columns.map(column => "{column.trim_suffix(">")}"))
  alignments = columns.map(column => if column.ends_with(">") { Align.right } else { Align.left })
  "{title}\n{unicode.format_table(rows, alignments)}"
}

// A table with a row for each of some bars, which is built a column at a time.
data BarTable { bars: List<read Entry>, columns: List<Text>, rows: List<List<Text>> }

// Starts with the columns that say which bar is which. Their numbers are those of the whole pier.
fn BarTable.new(schedule: PierSchedule, is_listed: fn(Entry) -> Bool) -> BarTable {
  var table = BarTable { bars: [], columns: ["Bar>", "Rule", "Place", "Dia>"], rows: [] }
  for index, bar in schedule.bars {
    if not is_listed(bar) { continue }
    table.bars.push(bar)
    table.rows.push(["{index + 1}", bar.rule, bar.place.text(), "{bar.diameter}"])
  }

  table
}

fn BarTable.add_column(edit self, column: Str, cell: fn(Entry) -> Text) {
  @columns.push(column)
  for i, bar in @bars { @rows[i].push(cell(bar)) }
}

fn bar_list(schedule: PierSchedule, delivery: Delivery?) -> Text {
  var table = BarTable(schedule, bar => is_in_bar_list(bar, delivery))
  table.add_column("Marks", bar => marks_text(bar))
  if schedule.pier.pours is some(pours) { table.add_column("Pours", bar => pours_text(bar, pours)) }
  table.add_column("Overlaps", bar => overlaps_text(bar))
  titled_table("Bar list", table.columns, table.rows)
}

// An unresolved bar is in no pour, so every delivery shows it.
fn is_in_bar_list(bar: Entry, delivery: Delivery?) -> Bool {
  one = delivery else return true
  bar.supply is :unresolved(_) or one.has_piece_of(bar)
}

fn marks_text(bar: Entry) -> Text {
  :pieces(marks, _, _) = bar.supply else return "UNRESOLVED"
  marks.map(mark => "{mark}").join("+")
}

fn pours_text(bar: Entry, pours: Pours) -> Text {
  :pieces(marks, _, _) = bar.supply else return ""
  List.filled_by(marks.size, piece => pours.name(pour_of(bar, piece, pours))).join("+")
}

fn overlaps_text(bar: Entry) -> Text {
  :pieces(_, overlap, starts) = bar.supply else return ""
  if starts.is_empty() { return "" }
  "{overlap} from {starts.map(start => overlap_start_text(start)).join(", ")}"
}

fn overlap_start_text(start: OverlapStart) -> Text {
  match start {
    :level(level) => "level {level}"
    :on_face(face, distance) =>
      "{face.name} middle{if distance < 0 { "-" } else { "+" }}{distance.abs()}"
  }
}

// Marks that are cut alike share a line, however they're bent afterward.
fn cutting_list(batches: [Batch]) -> Text {
  ordered = batches.sorted_by(batch => (-batch.shape.diameter, -batch.shape.cut_length()))
  var rows = List<List<Text>>()
  for of_diameter in ordered.chunks_by(batch => batch.shape.diameter) {
    diameter = of_diameter[0].shape.diameter
    for alike in of_diameter.chunks_by(batch => batch.shape.cut_length()) {
      var row = totals("{diameter}", "{alike[0].shape.cut_length()}", alike)
      row.push(alike.map(batch => "{batch.mark}").join(" "))
      rows.push(row)
    }

    rows.push(totals("{diameter}", "total", of_diameter))
  }

  rows.push(totals("all", "total", ordered))
  titled_table("Cutting list", ["Dia>", "Cut>", "Pieces>", "Metres>", "Kg>", "Marks"], rows)
}

const steel_kg_per_cubic_mm = 7.85e-6

fn totals(diameter: Str, cut: Str, batches: [Batch]) -> List<Text> {
  length = batches.sum(batch => batch.count * batch.shape.cut_length())
  [
    diameter,
    cut,
    "{batches.sum(batch => batch.count)}",
    "{length / 1000}.{(length % 1000).zero_pad(3)}",
    kilograms(batches),
  ]
}

fn kilograms(batches: [Batch]) -> Text {
  volume = batches.sum(batch => {
    pi / 4.0 * F64(batch.shape.diameter).powi(2) * F64(batch.count * batch.shape.cut_length())
  })

  (volume * steel_kg_per_cubic_mm).to_fixed(1)
}

fn bending_list(batches: [Batch]) -> Text {
  var rows = List<List<Text>>()
  for Batch { mark, shape, count } in batches {
    rows.push([
      "{mark}",
      "{shape.diameter}",
      "{count}",
      "{shape.cut_length()}",
      radii(shape),
      legs_and_bends(shape),
    ])
  }

  titled_table(
    "Bending list",
    ["Mark>", "Dia>", "Pieces>", "Cut>", "Radius>", "Legs and bends"],
    rows,
  )
}

// One radius if all the bends have it, and otherwise each bend's in order.
fn radii(shape: Shape) -> Text {
  first = shape.bends.first() else return "-"
  if shape.bends.all(bend => bend.radius == first.radius) { return "{first.radius}" }
  shape.bends.map(bend => "{bend.radius}").join("/")
}

// As in "600 L90 2000 R90 600".
fn legs_and_bends(shape: Shape) -> Text {
  if shape.bends.is_empty() { return "straight" }

  var text = "{shape.legs[0]}"
  for i, bend in shape.bends {
    text.add(" {if bend.angle < 0 { "R" } else { "L" }}{bend.angle.abs()} {shape.legs[i + 1]}")
  }

  text
}

fn pour_list(listed: [Delivery], marks: Marks) -> Text {
  var rows = List<List<Text>>()
  for delivery in listed {
    batches = tally(delivery.pieces, marks)
    rows.push([
      delivery.name(),
      level_text(delivery.joint_below()),
      level_text(delivery.joint_above()),
      "{delivery.pieces.size}",
      kilograms(batches),
      batches.map(batch => "{batch.mark}").join(" "),
    ])
  }

  titled_table("Pour list", ["Pour", "From>", "To>", "Pieces>", "Kg>", "Marks"], rows)
}

fn level_text(joint: Int?) -> Text {
  if joint is some(level) { "{level}" } else { "-" }
}

fn unresolved_list(schedule: PierSchedule) -> Text {
  var table = BarTable(schedule, bar => bar.supply is :unresolved(_))
  table.add_column("Reason", bar => {
    :unresolved(obstacle) = bar.supply else panic("only unresolved bars are listed")
    obstacle.text
  })

  titled_table("Unresolved bars", table.columns, table.rows)
}
