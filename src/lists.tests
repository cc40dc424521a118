// Compiles random piers, and inspects the printed lists as someone on site would. The geometry here
// is worked out again from the description, and uses none of the program's.
import random
import ./project
import ./schedule
import ./shapes { Bend }

const stock = 12_000
const stagger = 500

fn overlap_of(diameter: Int) -> Int {
  if diameter == 16 { 800 } else { 1500 }
}

fn allowance_of(diameter: Int, angle: Int) -> Int {
  if angle.abs() == 135 { 10 } else if diameter == 16 { -30 } else { -90 }
}

// Each bend has its own radius, so that one can't be printed for another unnoticed.
fn radius_of(diameter: Int, angle: Int) -> Int { diameter * angle.abs() / 45 }

fn figures() -> Text {
  var text = "stock {stock}\nstagger {stagger}\n"
  for diameter in [16, 32] {
    text.add("diameter {diameter} overlap {overlap_of(diameter)}\n")
    for angle in [90, 135] {
      (radius, allowance) = (radius_of(diameter, angle), allowance_of(diameter, angle))
      text.add("  bend {angle} radius {radius} allowance {allowance}\n")
    }
  }

  text
}

// Each chain has a zone of `end_zone` at each end, and one between them.
data Zones { end_zone: Int, spacings: [Int; 3] }

data Site {
  height: Int,
  base: [Int; 2],
  top: [Int; 2],
  up: Zones,
  across: Zones,
  forbidden: List<(Int, Int)>,
}

fn random_site(seed: Int) -> Site {
  var rng = random.new(u64(seed))
  height = 2000 + rng.below(if seed % 4 == 0 { 4000 } else { 40_000 })
  top = [1200 + rng.below(5000), 1200 + rng.below(2500)]
  base = [top[0] - 200 + rng.below(900), top[1] - 200 + rng.below(600)]
  var forbidden = List<(Int, Int)>()
  for _ in 0..rng.below(4) {
    bottom = rng.below(height)
    forbidden.push((bottom, bottom + rng.below(9000)))
  }

  up = random_zones(edit rng, 3000)
  Site { height, base, top, up, across: random_zones(edit rng, 900), forbidden }
}

fn random_zones(edit rng: random.Rng, longest: Int) -> Zones {
  Zones {
    end_zone: 100 + rng.below(longest),
    spacings: [200 + rng.below(200), 200 + rng.below(800), 200 + rng.below(200)],
  }
}

fn Site.text(self) -> Text {
  bands = @forbidden.map(((low, high)) => "  no-overlaps base+{low} to base+{high}").join("\n")
  """
    {figures()}
    design D
    {bands}
      vertical main
        cover 84
        levels base to top
        start-hook 90 600 out
        faces front right back left
          from start
          32 at {@across.spacings[0]} to start+{@across.end_zone}
          16 at {@across.spacings[1]} to end-{@across.end_zone}
          32 at {@across.spacings[2]} to end
      horizontal links
        cover 50
        start-hook 135 160 in
        end-hook 135 160 in
        faces left back right front
          from base
          16 at {@up.spacings[0]} to base+{@up.end_zone}
          16 at {@up.spacings[1]} to top-{@up.end_zone}
          16 at {@up.spacings[2]} to top
    pier P D height {@height} base {@base[0]} x {@base[1]} top {@top[0]} x {@top[1]}
    """
}

// How far in from the ends of a face a point is that's `distance` from the faces beside it.
fn Site.inset(self, face: Int, distance: Int) -> Int {
  slope = F64(@base[face % 2] - @top[face % 2]).atan2(2.0 * F64(@height))
  (F64(distance) / slope.cos()).round().to_int() else panic("it's small")
}

const face_names: List<Text> = ["front", "right", "back", "left"]

fn number(word: Str) -> Int { word.to_int() else panic("{word} isn't a number") }

fn face_number(word: Str) -> Int { face_names.find(word) else panic("{word} isn't a face") }

// Returns the cells of a printed table, without its title and its header.
fn rows_of(output: Str, title: Str) -> List<List<Text>> {
  section = output.split_text("\n\n").first_where(part => part.starts_with(title)) else return []
  section.lines()[2..].map(line => {
    line.split_text("  ").filter(cell => not cell.is_blank()).map(cell => "{cell.trim()}")
  })
}

// A bent bar or piece. An angle is negative to the right.
data Form { diameter: Int, legs: List<Int>, angles: List<Int> }

fn Form.length(self) -> Int {
  @legs.sum() + @angles.sum(angle => allowance_of(@diameter, angle))
}

fn Form.turned_over(self) -> Form { Form { ..self, angles: @angles.map(angle => -angle) } }

fn Form.backward(self) -> Form {
  Form { ..self, legs: @legs.reversed(), angles: @angles.reversed() }.turned_over()
}

fn Form.descriptions(self) -> List<Form> {
  [self, @turned_over(), @backward(), @backward().turned_over()]
}

// Returns what's left when a length of steel is cut off the start.
fn Form.without_first(self, length: Int) -> Form {
  var rest = self, to_cut = length
  while to_cut >= rest.legs[0] {
    to_cut -= rest.legs.remove(0) + allowance_of(@diameter, rest.angles.remove(0))
  }

  rest.legs[0] -= to_cut
  rest
}

fn Form.between(self, start: Int, end: Int) -> Form {
  @without_first(start).backward().without_first(@length() - end).backward()
}

data Piece { form: Form, count: Int, cut: Int, radii: Text }

fn read_pieces(output: Str) -> Map<Int, Piece> {
  Map.of(rows_of(output, "Bending list"), row => {
    var legs = List<Int>(), angles = List<Int>()
    for word in row[5].replace("straight", row[3]).words() {
      if word[0].is_digit() {
        legs.push(number(word))
      } else {
        angles.push(number(word.replace("L", "+").replace("R", "-")))
      }
    }

    form = Form { diameter: number(row[1]), legs, angles }
    (number(row[0]), Piece { form, count: number(row[2]), cut: number(row[3]), radii: row[4] })
  })
}

// `bottom` and `top` are its distances from the edge of its face, or both its level.
data Printed {
  face: Int?,
  bottom: Int,
  top: Int,
  diameter: Int,
  marks: List<Int>,         // none if it's unresolved
  laps: List<(Int?, Int)>,  // a level, or a face and a distance from its middle
}

fn read_bar(row: [Text]) -> Printed {
  [where, at] = row[2].words().list() else panic("a place has two words")
  ends = at.split('/').map(word => number(word))
  diameter = number(row[3])
  var laps = List<(Int?, Int)>()
  if row.get(5) is some(cell) {
    starts = cell.strip_prefix("{overlap_of(diameter)} from ") else panic("wrong overlap: {cell}")
    for start in starts.split_text(", ") {
      [kind, value] = start.words().list() else panic("a start has two words")
      laps.push((face_names.find(kind), number(value.trim_prefix("middle"))))
    }
  }

  Printed {
    face: face_names.find(where),
    bottom: ends[0],
    top: ends[ends.size - 1],
    diameter,
    marks: if row[4] == "UNRESOLVED" { [] } else { row[4].split('+').map(word => number(word)) },
    laps,
  }
}

fn check_pieces(bars: [Printed], pieces: Map<Int, Piece>) {
  used = bars.flat_map(bar => bar.marks)
  var seen = Set<Form>()
  for mark, piece in pieces {
    expect piece.cut <= stock
    expect piece.cut == piece.form.length()
    expect piece.count == used.count(each => each == mark)
    expect not seen.has(piece.form)
    seen.extend(piece.form.descriptions())

    radii = piece.form.angles.map(angle => "{radius_of(piece.form.diameter, angle)}")
    expect piece.radii == match Set.of(radii).size {
      0 => "-"
      1 => radii[0]
      else => radii.join("/")
    }
  }
}

fn check_cutting_list(output: Str, pieces: Map<Int, Piece>) {
  var cut_marks = List<Int>(), totalled = List<Text>()
  for row in rows_of(output, "Cutting list") {
    var covered = pieces.values()
    if row[0] != "all" {
      covered.retain(piece => piece.form.diameter == number(row[0]))
    }

    if row[1] == "total" {
      totalled.push(row[0])
    } else {
      covered.retain(piece => piece.cut == number(row[1]))
      marks = row[5].words().map(word => number(word))
      expect marks.map(mark => pieces[mark]) == covered
      cut_marks.extend(marks)
    }

    expect number(row[2]) == covered.sum(piece => piece.count)
    expect number(row[3].replace(".", "")) == covered.sum(piece => piece.count * piece.cut)

    // A metre of round steel weighs about 0.00617 kg times the square of its diameter.
    weight = 6.165375583e-6
      * F64(covered.sum(piece => piece.count * piece.cut * piece.form.diameter.pow(2)))
    expect (F64(number(row[4].replace(".", ""))) / 10.0 - weight).abs() < 0.0501
  }

  expect cut_marks.sorted() == pieces.keys()
  diameters = Set.of(pieces.values().map(piece => piece.form.diameter)).keys().sorted().reversed()
  expect totalled == diameters.map(diameter => "{diameter}") + ["all"]
}

fn check_gaps(positions: [Int], start: Int, end: Int, zones: Zones) {
  expect positions[0] == start and positions[positions.size - 1] == end
  edges = [start, start + zones.end_zone, end - zones.end_zone, end]
  for i in 1..positions.size {
    expect positions[i] - positions[i - 1] >= 16
    for zone in 0..3 {
      if max(positions[i - 1], edges[zone]) < min(positions[i], edges[zone + 1]) {
        expect positions[i] - positions[i - 1] <= zones.spacings[zone]
      }
    }
  }
}

// Lays a bar's pieces along the whole bar, which each has to match. Returns where each overlap
// starts.
fn lay_out(bar: Printed, whole: Form, pieces: Map<Int, Piece>) -> List<Int> {
  expect bar.marks.size == bar.laps.size + 1
  overlap = overlap_of(bar.diameter)
  expect bar.marks.sum(mark => pieces[mark].cut) == whole.length() + bar.laps.size * overlap

  var starts: List<Int> = [0]
  for i, mark in bar.marks {
    end = starts[i] + pieces[mark].cut
    expect whole.between(starts[i], end).descriptions().has(pieces[mark].form)
    starts.push(end - overlap)
  }

  starts[1..bar.marks.size]
}

// Returns the stretches of the bar that are overlaps, measured along it from the base.
fn check_vertical(site: Site, bar: Printed, pieces: Map<Int, Piece>) -> List<(Int?, Int, Int)> {
  face = bar.face else panic("it's vertical")
  tapers = [0, 1].map(side => F64(site.base[(face + side) % 2] - site.top[(face + side) % 2]) / 2.0)
  sideways = F64(bar.top - bar.bottom) + tapers[0]
  length = (F64(site.height).powi(2) + sideways.powi(2) + tapers[1].powi(2)).sqrt()

  foot = 600 + allowance_of(bar.diameter, 90)
  leg = length.floor().to_int() else panic("it's small")
  whole = Form { diameter: bar.diameter, legs: [600, leg], angles: [-90] }
  distances = lay_out(bar, whole, pieces).map(distance => distance - foot)

  var stretches = List<(Int?, Int, Int)>()
  for i, (_, printed_level) in bar.laps {
    (start, end) = (distances[i], distances[i] + overlap_of(bar.diameter))
    (low, high) =
      (F64(start * site.height) / length.floor(), F64(end * site.height) / length.floor())
    expect F64(printed_level) == low.floor()
    expect site.forbidden.all(zone => high <= F64(zone.0) or F64(zone.1) <= low)
    stretches.push((none, start, end))
  }

  stretches
}

// Returns the stretches of the faces that have overlaps, measured from their middles.
fn check_link(site: Site, bar: Printed, pieces: Map<Int, Piece>) -> List<(Int?, Int, Int)> {
  legs = [0, 1, 2, 3].map(face => {
    (base, top) = (site.base[face % 2], site.top[face % 2])
    (base * (site.height - bar.bottom) + top * bar.bottom) / site.height - 2 * site.inset(face, 50)
  })

  whole = Form { diameter: 16, legs: [160] + legs + [160], angles: [135, 90, 90, 90, 135] }
  distances = lay_out(bar, whole, pieces)

  var stretches = List<(Int?, Int, Int)>()
  for i, (on_face, from_middle) in bar.laps {
    face = on_face else panic("a link's overlap is on a face")
    from_corner = legs[face] / 2 + from_middle
    expect distances[i] == 170 + legs[..face].sum(leg => leg - 30) + from_corner
    expect 48 <= from_corner and from_corner + 800 <= legs[face] - 48
    expect site.forbidden.all(zone => bar.bottom + 8 <= zone.0 or zone.1 <= bar.bottom - 8)
    stretches.push((face, from_middle, from_middle + 800))
  }

  stretches
}

fn check_stagger(row: [List<(Int?, Int, Int)>]) {
  for i in 1..row.size {
    for (face, start, end) in row[i] {
      expect row[i - 1].all(
        other => other.0 != face or other.2 + stagger <= start or end + stagger <= other.1
      )
    }
  }
}

fn check_site(site: Site) -> List<Printed> {
  compiled = schedule.compile(project.read(site.text()))
  output = write(compiled.piers[0], compiled.marks, Kind.all)
  bars = rows_of(output, "Bar list").map(row => read_bar(row))
  pieces = read_pieces(output)
  check_pieces(bars, pieces)
  check_cutting_list(output, pieces)
  expect rows_of(output, "Unresolved bars").size == bars.count(bar => bar.marks.is_empty())

  links = bars.filter(bar => bar.face is none)
  check_gaps(links.map(bar => bar.bottom), 0, site.height, site.up)
  check_stagger(links.map(bar => if bar.marks.is_empty() {
    []
  } else {
    check_link(site, bar, pieces)
  }))

  // The bar in a face's last corner is listed as the first of the next face.
  for face in 0..4 {
    inset = site.inset(face, 100)
    on_face = bars.filter(bar => bar.face == face)
    (base, top) = (site.base[face % 2] - inset, site.top[face % 2] - inset)
    check_gaps(on_face.map(bar => bar.bottom) + [base], inset, base, site.across)
    check_gaps(on_face.map(bar => bar.top) + [top], inset, top, site.across)
  }

  ring = bars
    .filter(bar => bar.face is not none)
    .map(bar => if bar.marks.is_empty() { [] } else { check_vertical(site, bar, pieces) })
  check_stagger(ring + ring[..1])
  bars
}

test "the printed lists of random piers keep every rule" {
  set_time_limit(120s)
  var bars = List<Printed>()
  for seed in 0..200 { bars.append(check_site(random_site(seed))) }

  // The piers tried the hard cases, and giving up wasn't the usual answer.
  expect bars.count(bar => bar.face is none and bar.laps.size >= 1) > 1000
  expect bars.count(bar => bar.face is not none and bar.laps.size >= 3) > 100
  expect 100 < bars.count(bar => bar.marks.is_empty()) < bars.size / 4
}

test "no bar is unresolved when nothing is forbidden" (seed: u16) {
  expect check_site(Site { ..random_site(seed), forbidden: [] })
    .all(bar => not bar.marks.is_empty())
}

test "each radius is printed in the place of its bend" {
  (corner, hook) =
    (Bend { angle: 90, radius: 32, allowance: -30 }, Bend { angle: 135, radius: 48, allowance: 10 })
  shape = Shape { diameter: 16, legs: [160, 900, 700, 900], bends: [hook, corner, corner] }
  expect (radii(shape), legs_and_bends(shape)) == ("48/32/32", "160 L135 900 L90 700 L90 900")
}
