// Writes the lists for one pier.
import math { pi }
import unicode { Align }
import ./marks { Marks }
import ./pours { Pours }
import ./schedule { Batch, Note, OverlapStart, PierSchedule, tally }
import ./shapes { Shape }

pub type Kind = bars | cutting | bending | pours

// The notes and the unresolved bars are given whichever lists were asked for. `only` is one of the
// pier's pours, whose delivery is then all that's listed.
pub fn write(schedule: PierSchedule, marks: Marks, kinds: [Kind], only: Size? = none) -> Text {
  require only is none or schedule.pier.pours is not none

  batches = if (only, schedule.pier.pours) is (some(pour), some(pours)) {
    tally(schedule.deliveries(pours)[pour], marks)
  } else {
    schedule.batches(marks)
  }

  var sections: List<Text> = [heading(schedule, only)]
  if kinds.has(:bars) { sections.push(bar_list(schedule, only)) }
  if kinds.has(:cutting) { sections.push(cutting_list(batches)) }
  if kinds.has(:bending) { sections.push(bending_list(batches)) }
  if kinds.has(:pours) and schedule.pier.pours is some(pours) {
    sections.push(pour_list(schedule, pours, marks, only))
  }

  if schedule.unresolved_count() > 0 { sections.push(unresolved_list(schedule)) }
  sections.join("\n")
}

fn heading(schedule: PierSchedule, only: Size?) -> Text {
  pier = schedule.pier
  var text = "Pier {pier.name}: design {pier.design}, height {pier.height}"
  text.add(
    ", base {pier.base.width} x {pier.base.depth}, top {pier.top.width} x {pier.top.depth}\n"
  )
  if (only, pier.pours) is (some(pour), some(pours)) {
    text.add("Only for pour {pours.name(pour)}.\n")
  }

  for note in schedule.notes { text.add("Note: {note_text(note)}\n") }

  unresolved = schedule.unresolved_count()
  if unresolved > 0 {
    text.add(
      "INCOMPLETE: the cutting and bending lists leave out {unresolved.with_noun("unresolved bar", "unresolved bars")}.\n"
    )
  }

  text
}

fn note_text(note: Note) -> Text {
  match note {
    :squeezed(rule, :merged) =>
      "zones of {rule} meet or cross here, and were merged at the closest spacing."
    :squeezed(rule, :cut_short) =>
      "a zone of {rule} reaches past where its bars end, and has none there."
    :unstaggered(later, earlier) => "overlaps of {later} aren't staggered from those of {earlier}."
    :clash(later, earlier) => "bars of {later} run into bars of {earlier}."
    :cramped(rule, below, above) =>
      "bars of {rule} at levels {below} and {above} leave too little room for concrete."
  }
}

// A column whose title ends in ">" is aligned to the right.
fn titled_table(title: Str, columns: [Str], rows: [List<Text>]) -> Text {
  var all: List<List<Text>> = [columns.map(column => "{column.trim_suffix(">")}")]
  all.extend(rows)
  alignments = columns.map(column => if column.ends_with(">") { Align.right } else { Align.left })
  "{title}\n{unicode.format_table(all, alignments)}"
}

fn bar_list(schedule: PierSchedule, only: Size?) -> Text {
  var rows = List<List<Text>>()
  for index, bar in schedule.bars {
    var row: List<Text> = ["{index + 1}", bar.rule, bar.place.text(), "{bar.diameter}"]
    match bar.supply {
      :unresolved(_) => row.push("UNRESOLVED")
      :pieces(marks, overlap, starts) => {
        row.push(marks.map(mark => "{mark}").join("+"))
        if schedule.pier.pours is some(pours) {
          if only is some(pour) and not bar.has_piece_in(pour, pours) { continue }
          row.push(List.filled_by(marks.size, i => pours.name(bar.pour_of(i, pours))).join("+"))
        }

        if not starts.is_empty() {
          row.push("{overlap} from {starts.map(start => overlap_start_text(start)).join(", ")}")
        }
      }
    }

    rows.push(row)
  }

  var columns: List<Str> = ["Bar>", "Rule", "Place", "Dia>", "Marks"]
  if schedule.pier.pours is not none { columns.push("Pours") }
  columns.push("Overlaps")
  titled_table("Bar list", columns, rows)
}

fn overlap_start_text(start: OverlapStart) -> Text {
  match start {
    :level(level) => "level {level}"
    :on_face(face, distance) =>
      "{face.name} middle{if distance < 0 { "-" } else { "+" }}{distance.abs()}"
  }
}

// Marks that are cut alike share a line, however they're bent afterward.
fn cutting_list(batches: [Batch]) -> Text {
  ordered = batches.sorted_by(batch => (-batch.shape.diameter, -batch.shape.cut_length()))
  var rows = List<List<Text>>()
  for of_diameter in ordered.chunks_by(batch => batch.shape.diameter) {
    diameter = of_diameter[0].shape.diameter
    for alike in of_diameter.chunks_by(batch => batch.shape.cut_length()) {
      var row = totals("{diameter}", "{alike[0].shape.cut_length()}", alike)
      row.push(alike.map(batch => "{batch.mark}").join(" "))
      rows.push(row)
    }

    rows.push(totals("{diameter}", "total", of_diameter))
  }

  rows.push(totals("all", "total", ordered))
  titled_table("Cutting list", ["Dia>", "Cut>", "Pieces>", "Metres>", "Kg>", "Marks"], rows)
}

const steel_kg_per_cubic_mm = 7.85e-6

fn totals(diameter: Str, cut: Str, batches: [Batch]) -> List<Text> {
  length = batches.sum(batch => batch.count * batch.shape.cut_length())
  [
    diameter,
    cut,
    "{batches.sum(batch => batch.count)}",
    "{length / 1000}.{(length % 1000).zero_pad(3)}",
    kilograms(batches),
  ]
}

fn kilograms(batches: [Batch]) -> Text {
  volume = batches.sum(batch => {
    pi / 4.0 * F64(batch.shape.diameter).powi(2) * F64(batch.count * batch.shape.cut_length())
  })

  (volume * steel_kg_per_cubic_mm).to_fixed(1)
}

fn bending_list(batches: [Batch]) -> Text {
  var rows = List<List<Text>>()
  for Batch { mark, shape, count } in batches {
    rows.push([
      "{mark}",
      "{shape.diameter}",
      "{count}",
      "{shape.cut_length()}",
      radii(shape),
      legs_and_bends(shape),
    ])
  }

  titled_table(
    "Bending list",
    ["Mark>", "Dia>", "Pieces>", "Cut>", "Radius>", "Legs and bends"],
    rows,
  )
}

// One radius if all the bends have it, and otherwise each bend's in order.
fn radii(shape: Shape) -> Text {
  first = shape.bends.first() else return "-"
  if shape.bends.all(bend => bend.radius == first.radius) { return "{first.radius}" }
  shape.bends.map(bend => "{bend.radius}").join("/")
}

// As in "600 L90 2000 R90 600".
fn legs_and_bends(shape: Shape) -> Text {
  if shape.bends.is_empty() { return "straight" }

  var text = "{shape.legs[0]}"
  for i, bend in shape.bends {
    text.add(" {if bend.angle < 0 { "R" } else { "L" }}{bend.angle.abs()} {shape.legs[i + 1]}")
  }

  text
}

fn pour_list(schedule: PierSchedule, pours: Pours, marks: Marks, only: Size?) -> Text {
  var rows = List<List<Text>>()
  for pour, pieces in schedule.deliveries(pours) {
    if only is not none and only != pour { continue }

    batches = tally(pieces, marks)
    rows.push([
      pours.name(pour),
      level_text(pours.joints.get(pour - 1)),
      level_text(pours.joints.get(pour)),
      "{pieces.size}",
      kilograms(batches),
      batches.map(batch => "{batch.mark}").join(" "),
    ])
  }

  titled_table("Pour list", ["Pour", "From>", "To>", "Pieces>", "Kg>", "Marks"], rows)
}

// The footing and the cap each have an open end.
fn level_text(joint: Int?) -> Text {
  if joint is some(level) { "{level}" } else { "-" }
}

fn unresolved_list(schedule: PierSchedule) -> Text {
  var rows = List<List<Text>>()
  for index, bar in schedule.bars {
    :unresolved(obstacle) = bar.supply else continue
    rows.push(["{index + 1}", bar.rule, bar.place.text(), "{bar.diameter}", obstacle.text])
  }

  titled_table("Unresolved bars", ["Bar>", "Rule", "Place", "Dia>", "Reason"], rows)
}
