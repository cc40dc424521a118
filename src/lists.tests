// Compiles random piers, and inspects the printed lists as someone on site would. The geometry here
// is worked out again from the description, and uses none of the program's.
import ./clearing { links_before_moving, links_of }
import ./clearing_model { Link }
import ./concrete_model { face_names }
import ./project
import ./random_sites {
  Chain, Rule, Site, Spot, allowance_of, cleared_site, overlap_of, poured_site, radius_of,
  usual_site, varied_site,
}
import ./schedule { Schedule }
import ./shapes { Bend }

// Returns the lowest and highest level of each zone where a rule's bars may not overlap.
fn Site.forbidden_to(self, rule: Rule) -> List<(Int, Int)> {
  (@forbidden + rule.forbidden).map(((from, to)) => {
    (
      min(from.on(@pier.height), to.on(@pier.height)),
      max(from.on(@pier.height), to.on(@pier.height)),
    )
  })
}

fn Site.joints(self) -> List<Int> { @pours?.joints(@pier.height) else [] }

// Returns the name of the pour that a point is in, and how high a piece that starts there may rise.
fn Site.pour_at(self, level: F64) -> (Text, Int?) {
  for i, joint in @joints() {
    if level < F64(joint) {
      return (if i == 0 { "footing" } else { "{i}" }, @pours.map(pours => joint + pours.projection))
    }
  }

  ("cap", none)
}

fn number(word: Str) -> Int { word.to_int() else panic("{word} isn't a number") }

// Returns the cells of a printed table, without its title and its header.
fn rows_of(output: Str, title: Str) -> List<List<Text>> {
  section = output.split_text("\n\n").first_where(part => part.starts_with(title)) else return []
  section.lines()[2..].map(line => {
    line.split_text("  ").filter(cell => not cell.is_blank()).map(cell => "{cell.trim()}")
  })
}

// A bent bar or piece. An angle is negative to the right.
data Form { diameter: Int, legs: List<Int>, angles: List<Int> }

fn Form.length(self) -> Int {
  @legs.sum() + @angles.sum(angle => allowance_of(@diameter, angle))
}

fn Form.turned_over(self) -> Form { Form { ..self, angles: @angles.map(angle => -angle) } }

fn Form.backward(self) -> Form {
  Form { ..self, legs: @legs.reversed(), angles: @angles.reversed() }.turned_over()
}

fn Form.descriptions(self) -> List<Form> {
  [self, @turned_over(), @backward(), @backward().turned_over()]
}

// Returns what's left when a length of steel is cut off the start.
fn Form.without_first(self, length: Int) -> Form {
  var rest = self, to_cut = length
  while to_cut >= rest.legs[0] {
    to_cut -= rest.legs.remove(0) + allowance_of(@diameter, rest.angles.remove(0))
  }

  rest.legs[0] -= to_cut
  rest
}

fn Form.between(self, start: Int, end: Int) -> Form {
  @without_first(start).backward().without_first(@length() - end).backward()
}

data Piece { form: Form, count: Int, cut: Int, radii: Text }

fn read_pieces(output: Str) -> Map<Int, Piece> {
  Map.of(rows_of(output, "Bending list"), row => {
    var legs = List<Int>(), angles = List<Int>()
    for word in row[5].replace("straight", row[3]).words() {
      if word[0].is_digit() {
        legs.push(number(word))
      } else {
        angles.push(number(word.replace("L", "+").replace("R", "-")))
      }
    }

    form = Form { diameter: number(row[1]), legs, angles }
    (number(row[0]), Piece { form, count: number(row[2]), cut: number(row[3]), radii: row[4] })
  })
}

// `bottom` and `top` are its distances from the edge of its face, or both its level.
data Printed {
  face: Int?,
  bottom: Int,
  top: Int,
  diameter: Int,
  marks: List<Int>,         // none if it's unresolved
  laps: List<(Int?, Int)>,  // a level, or a face and a distance from its middle
  pours: List<Text>,
}

fn read_bar(row: [Text], has_pours: Bool) -> Printed {
  [where, at] = row[2].words().list() else panic("a place has two words")
  ends = at.split('/').map(word => number(word))
  diameter = number(row[3])
  var laps = List<(Int?, Int)>()
  if row.get(if has_pours { 6 } else { 5 }) is some(cell) {
    starts = cell.strip_prefix("{overlap_of(diameter)} from ") else panic("wrong overlap: {cell}")
    for start in starts.split_text(", ") {
      [kind, value] = start.words().list() else panic("a start has two words")
      laps.push((face_names.find(kind), number(value.trim_prefix("middle"))))
    }
  }

  Printed {
    face: face_names.find(where),
    bottom: ends[0],
    top: ends[ends.size - 1],
    diameter,
    marks: if row[4] == "UNRESOLVED" { [] } else { row[4].split('+').map(word => number(word)) },
    laps,
    pours: if has_pours and row.get(5) is some(cell) {
      cell.split('+').map(name => "{name}")
    } else {
      []
    },
  }
}

fn check_pieces(bars: [Printed], pieces: Map<Int, Piece>, stock: Int) {
  used = bars.flat_map(bar => bar.marks)
  var seen = Set<Form>()
  for mark, piece in pieces {
    expect piece.cut <= stock
    expect piece.cut == piece.form.length()
    expect piece.count == used.count(each => each == mark)
    expect not seen.has(piece.form)
    seen.extend(piece.form.descriptions())

    radii = piece.form.angles.map(angle => "{radius_of(piece.form.diameter, angle)}")
    expect piece.radii == match Set.of(radii).size {
      0 => "-"
      1 => radii[0]
      else => radii.join("/")
    }
  }
}

// The bars are numbered in order, and each that's unresolved is reported under its own number.
fn check_numbers(output: Str) {
  rows = rows_of(output, "Bar list")
  expect rows.map(row => number(row[0])) == List.filled_by(rows.size, i => i + 1)

  unresolved = rows.filter(row => row[4] == "UNRESOLVED").map(row => copy row[..4])
  expect rows_of(output, "Unresolved bars").map(row => copy row[..4]) == unresolved
  expect output.contains("leave out {unresolved.size} unresolved") == not unresolved.is_empty()
}

fn check_cutting_list(output: Str, pieces: Map<Int, Piece>) {
  var cut_marks = List<Int>(), totalled = List<Text>()
  for row in rows_of(output, "Cutting list") {
    var covered = pieces.values()
    if row[0] != "all" {
      covered.retain(piece => piece.form.diameter == number(row[0]))
    }

    if row[1] == "total" {
      totalled.push(row[0])
    } else {
      covered.retain(piece => piece.cut == number(row[1]))
      marks = row[5].words().map(word => number(word))
      expect marks.map(mark => pieces[mark]) == covered
      cut_marks.extend(marks)
    }

    expect number(row[2]) == covered.sum(piece => piece.count)
    expect number(row[3].replace(".", "")) == covered.sum(piece => piece.count * piece.cut)

    // A metre of round steel weighs about 0.00617 kg times the square of its diameter.
    weight = 6.165375583e-6
      * F64(covered.sum(piece => piece.count * piece.cut * piece.form.diameter.pow(2)))
    expect (F64(number(row[4].replace(".", ""))) / 10.0 - weight).abs() < 0.0501
  }

  expect cut_marks.sorted() == pieces.keys()
  diameters = Set.of(pieces.values().map(piece => piece.form.diameter)).keys().sorted().reversed()
  expect totalled == diameters.map(diameter => "{diameter}") + ["all"]
}

// Checks one end of a row's bars. The chain is measured on a length that begins at `origin`.
fn check_gaps(positions: [Int], chain: Chain, origin: Int, length: Int) {
  edges = chain.spots.map(spot => origin + spot.on(length))
  expect positions.first() == edges.first() and positions.last() == edges.last()
  for i in 1..positions.size {
    expect positions[i] - positions[i - 1] >= chain.thickest()
    for z, zone in chain.zones {
      if max(positions[i - 1], edges[z]) < min(positions[i], edges[z + 1]) {
        expect positions[i] - positions[i - 1] <= zone.spacing
      }
    }
  }
}

// Checks a row's diameters at eleven levels, from the bars' bottoms to their tops. In a zone, and
// on both sides of a gap that reaches into one, no bar is thinner than the zone asks.
fn check_diameters(bars: [Printed], chain: Chain, origin: Int, lengths: [Int; 2]) {
  for tenths in 0..=10 {
    at = bars.map(bar => (bar.bottom - origin) * (10 - tenths) + (bar.top - origin) * tenths)
    edges =
      chain.spots.map(spot => spot.on(lengths[0]) * (10 - tenths) + spot.on(lengths[1]) * tenths)
    for z, zone in chain.zones {
      (start, end) = (edges[z], edges[z + 1])
      if end < start { continue }
      for i, bar in bars {
        if start <= at[i] <= end { expect bar.diameter >= zone.diameter }
        if i > 0 and at[i - 1] < end and start < at[i] {
          expect min(bars[i - 1].diameter, bar.diameter) >= zone.diameter
        }
      }
    }
  }
}

// Where no zones were merged, each has a bar on its boundaries and the fewest equal gaps between
// them, and only those on a boundary may be thicker than it asks. `corners` are the diameters that
// other faces ask of the first bar and the last.
fn check_unmerged(
  bars: [Printed],
  chain: Chain,
  origin: Int,
  lengths: [Int; 2],
  corners: [Int; 2],
) {
  var expected: List<(Int, Int, Int)> = [
    (origin + chain.spots[0].on(lengths[0]), origin + chain.spots[0].on(lengths[1]), corners[0]),
  ]
  for z, zone in chain.zones {
    spans = lengths.map(length => chain.spots[z + 1].on(length) - chain.spots[z].on(length))
    gaps = max(spans[0], spans[1]).ceil_div(zone.spacing)
    (bottom, top, diameter) = expected.pop() else panic("there's a first bar")
    expected.push((bottom, top, max(diameter, zone.diameter)))
    for i in 1..=gaps {
      expected.push((bottom + spans[0] * i / gaps, top + spans[1] * i / gaps, zone.diameter))
    }
  }

  last = expected.size - 1
  expected[last].2 = max(expected[last].2, corners[1])
  expect bars.map(bar => (bar.bottom, bar.top, bar.diameter)) == expected
}

// Whether each zone has room for the thickest bars, at its own spacing.
fn is_roomy(chain: Chain, lengths: [Int; 2]) -> Bool {
  for z, zone in chain.zones {
    spans = lengths.map(length => chain.spots[z + 1].on(length) - chain.spots[z].on(length))
    gaps = max(spans[0], spans[1]).ceil_div(zone.spacing)
    if min(spans[0], spans[1]) < chain.thickest() * max(2, gaps) { return false }
  }

  true
}

// Returns a whole bar with these legs along the faces.
fn with_hooks(rule: Rule, diameter: Int, legs: [Int]) -> Form {
  var form = Form { diameter, legs, angles: List.filled(legs.size - 1, 90) }
  if rule.hooks[0] is some(hook) {
    form = Form { diameter, legs: [hook.length] + form.legs, angles: [hook.angle] + form.angles }
  }

  hook = rule.hooks[1] else return form
  Form { diameter, legs: form.legs + [hook.length], angles: form.angles + [hook.angle] }
}

// A leg along a face. `from` and `to` are the ends of its straight part, and `origin` is the point
// that stagger is measured from. All three are distances along the steel.
data Leg { face: Int?, from: Int, to: Int, origin: Int }

// The origin of each is its start.
fn face_legs(form: Form, rule: Rule, faces: [Int?]) -> List<Leg> {
  curves = [0] + form.angles.map(angle => radius_of(form.diameter, angle) + form.diameter) + [0]
  var legs = List<Leg>()
  for i, face in faces {
    at = if rule.hooks[0] is none { i } else { i + 1 }
    origin =
      form.legs[..at].sum() + form.angles[..at].sum(angle => allowance_of(form.diameter, angle))
    legs.push(Leg {
      face,
      from: origin + curves[at],
      to: origin + form.legs[at] - curves[at + 1],
      origin,
    })
  }

  legs
}

// Lays a bar's pieces along the whole bar, which each has to match. Returns where each overlap
// starts.
fn lay_out(bar: Printed, whole: Form, pieces: Map<Int, Piece>) -> List<Int> {
  if bar.marks.is_empty() { return [] }

  expect bar.marks.size == bar.laps.size + 1
  overlap = overlap_of(bar.diameter)
  expect bar.marks.sum(mark => pieces[mark].cut) == whole.length() + bar.laps.size * overlap

  var starts: List<Int> = [0]
  for i, mark in bar.marks {
    end = starts[i] + pieces[mark].cut
    expect whole.between(starts[i], end).descriptions().has(pieces[mark].form)
    starts.push(end - overlap)
  }

  starts[1..bar.marks.size]
}

// A bar, and how far along its steel each overlap starts. There are none if it's unresolved.
data Laid {
  whole: Form,
  legs: List<Leg>,
  forbidden: List<(Int, Int)>,  // along the steel, widened as NOTES.md says
  is_unresolved: Bool,
  starts: List<Int>,
  ceilings: List<(Int, Int)> = [],  // a piece that starts before the first may reach the second
}

// Whether the stock and the projection allow a piece between these places along the steel.
fn Laid.can_span(self, start: Int, end: Int, stock: Int) -> Bool {
  end - start <= stock and @ceilings.all(((joint, highest)) => start >= joint or end <= highest)
}

// Returns the leg that has all of an overlap in its straight part.
fn Laid.leg_under(self, start: Int) -> Leg? {
  @legs.first_where(leg => leg.from <= start and start + overlap_of(@whole.diameter) <= leg.to)
}

// Returns each overlap's face, and where it starts from its leg's origin.
fn Laid.laps(self) -> List<(Int?, Int)> {
  @starts.map(start => {
    leg = @leg_under(start) else panic("the overlap at {start} isn't on a straight leg")
    (leg.face, start - leg.origin)
  })
}

fn check_vertical(site: Site, bar: Printed, pieces: Map<Int, Piece>) -> Laid {
  face = bar.face else panic("it's vertical")
  (bottom, top) = (site.levels.0.on(site.pier.height), site.levels.1.on(site.pier.height))
  tapers = [face, face + 1].map(
    side => F64(site.pier.width(side, bottom) - site.pier.width(side, top)) / 2.0
  )
  sideways = F64(bar.top - bar.bottom) + tapers[0]
  rise = top - bottom
  length = (F64(rise).powi(2) + sideways.powi(2) + tapers[1].powi(2)).sqrt().floor().to_int()
    else panic("it's small")

  whole = with_hooks(site.main, bar.diameter, [length - length % site.round])
  legs = face_legs(whole, site.main, [none])
  zones = site.forbidden_to(site.main) + site.joints().map(joint => (joint, joint))
  forbidden = zones.map(((low, high)) => {
    from = ((low - bottom) * length).floor_div(rise * site.round)
    to = ((high - bottom) * length).ceil_div(rise * site.round)
    (legs[0].origin + from * site.round, legs[0].origin + to * site.round)
  })

  ceilings = site.joints().filter(joint => joint > bottom).filter_map(joint => {
    highest = try site.pour_at(F64(joint - 1)).1
    reach = (highest - bottom) * length / (rise * site.round) * site.round
    if reach >= length - length % site.round { return none }
    (legs[0].origin + ((joint - bottom) * length).ceil_div(rise), legs[0].origin + reach)
  })

  starts = lay_out(bar, whole, pieces)
  laid = Laid { whole, legs, forbidden, is_unresolved: bar.marks.is_empty(), starts, ceilings }
  for i, (_, start) in laid.laps() {
    low = F64(bottom) + F64(start * rise) / F64(length)
    high = F64(bottom) + F64((start + overlap_of(bar.diameter)) * rise) / F64(length)
    expect F64(bar.laps[i].1) == low.floor()
    expect zones.all(zone => high <= F64(zone.0) or F64(zone.1) <= low)
  }

  // Each piece's straight leg starts in the pour that it's listed in, and stops within its limit.
  bottoms = [0] + laid.laps().map(lap => lap.1)
  tops =
    bottoms[1..].map(start => start + overlap_of(bar.diameter)) + [length - length % site.round]
  for i, name in bar.pours {
    (pour, highest) = site.pour_at(F64(bottom) + F64(bottoms[i] * rise) / F64(length))
    expect name == pour
    if highest is some(level) { expect tops[i] * rise <= (level - bottom) * length }
  }

  laid
}

fn check_link(site: Site, bar: Printed, pieces: Map<Int, Piece>) -> Laid {
  lengths = site.link_faces.map(face => {
    length = site.pier.width(face, bar.bottom) - 2 * site.pier.inset(face + 1, site.links.cover)
    length - length % site.round
  })

  whole = with_hooks(site.links, bar.diameter, lengths)
  var legs = face_legs(whole, site.links, site.link_faces.map(face => some(face)))
  for i, length in lengths { legs[i].origin += length / 2 }

  is_clear = site.forbidden_to(site.links).all(zone => {
    2 * (zone.0 - bar.bottom) >= bar.diameter or 2 * (bar.bottom - zone.1) >= bar.diameter
  })

  forbidden: List<(Int, Int)> = if is_clear { [] } else { [(0, whole.length())] }
  starts = lay_out(bar, whole, pieces)
  laid = Laid { whole, legs, forbidden, is_unresolved: bar.marks.is_empty(), starts }
  expect laid.laps() == bar.laps
  expect bar.pours.all(name => name == site.pour_at(F64(bar.bottom) - F64(bar.diameter) / 2.0).0)
  laid
}

// Returns the stretches of this bar that are too near a neighbour's overlaps. Those are lined up by
// their own leg's origin, and the distance from them goes on round a corner, even the closing one.
fn Laid.kept_from(self, other: Laid, stagger: Int) -> List<(Int, Int)> {
  turn = if @legs.size == 4 { 2 * (@legs[2].origin - @legs[0].origin) } else { 0 }
  other.laps().flat_map(((face, from_origin)) => {
    leg = @legs.first_where(leg => leg.face == face) else panic("a row's bars have the same legs")
    starts = [-turn, 0, turn].map(shift => leg.origin + from_origin + shift)
    starts.map(start => (start - stagger, start + overlap_of(other.whole.diameter) + stagger))
  })
}

// Whether an overlap may start here: on a straight leg, and out of what's forbidden or `taken`.
fn Laid.allows(self, start: Int, taken: [(Int, Int)]) -> Bool {
  end = start + overlap_of(@whole.diameter)
  @leg_under(start) is not none
    and 0 < start
    and end < @whole.length()
    and (@forbidden + taken).all(zone => end <= zone.0 or zone.1 <= start)
}

fn Laid.keeps_clear_of(self, other: Laid, stagger: Int) -> Bool {
  @starts.all(start => @allows(start, @kept_from(other, stagger)))
}

// Returns the fewest pieces that a bar takes if its overlaps start at multiples of 250 mm.
fn pieces_on_a_grid(bar: Laid, taken: [(Int, Int)], stock: Int) -> Int? {
  (length, overlap) = (bar.whole.length(), overlap_of(bar.whole.diameter))

  // Where a piece can start, and how many there are with it.
  var reached: List<(Int, Int)> = [(0, 1)]
  for start in 250..length by 250 {
    if not bar.allows(start, taken) { continue }
    before = reached.first_where(((from, _)) => {
      (from == 0 or from + overlap <= start) and bar.can_span(from, start + overlap, stock)
    }) else continue

    count = before.1 + 1
    reached.push((start, count))
  }

  reached.filter(((from, _)) => bar.can_span(from, length, stock)).map(((_, count)) => count).min()
}

// Checks that each overlap is allowed, and that nothing else has got in this bar's way.
fn check_overlaps(site: Site, bar: Laid, neighbours: [Laid]) {
  // On one leg these two are the same. Round a corner, a taper can make them differ.
  for other in neighbours {
    expect bar.keeps_clear_of(other, site.stagger) or other.keeps_clear_of(bar, site.stagger)
  }

  taken = neighbours.flat_map(other => bar.kept_from(other, site.stagger))
  if pieces_on_a_grid(bar, taken, site.stock) is some(count) {
    expect not bar.is_unresolved and bar.starts.size < count
  }

  (length, overlap) = (bar.whole.length(), overlap_of(bar.whole.diameter))
  for i, start in bar.starts {
    expect bar.allows(start, [])
    expect i == 0 or bar.starts[i - 1] + overlap <= start

    expect bar.can_span(bar.starts.get(i - 1) else 0, start + overlap, site.stock)

    // It couldn't be a millimetre later.
    expect not bar.allows(start + 1, taken)
      or not bar.can_span(bar.starts.get(i - 1) else 0, start + overlap + 1, site.stock)
      or start + overlap == (bar.starts.get(i + 1) else length - overlap)
  }
}

fn check_links(site: Site, bars: [Printed], pieces: Map<Int, Piece>, has_note: Bool) {
  has_clearance = site.pours?.clearance is not none
  chain = if has_clearance {
    clearing_model.moved_chain(site, links_before_moving(site))
  } else {
    site.up
  }

  expect bars.all(bar => clearing_model.is_clear(site, Link {
    level: bar.bottom,
    diameter: bar.diameter,
  }))

  check_gaps(bars.map(bar => bar.bottom), chain, 0, site.pier.height)
  lengths = [site.pier.height, site.pier.height]
  check_diameters(bars, chain, 0, lengths)
  if has_note {
    expect not is_roomy(site.up, lengths)
  } else if not has_clearance {
    check_unmerged(bars, site.up, 0, lengths, [0, 0])
  }

  laid = bars.map(bar => check_link(site, bar, pieces))
  for i, bar in laid {
    check_overlaps(site, bar, laid[..i].last_items(1) + laid[i + 1..].first_items(1))
  }
}

// Whether a face's zones and the next face's both reach the corner between them.
fn Site.shares_corner(self, face: Int) -> Bool {
  @across.get(face)?.spots.last() == Spot { halves: 2 }
    and @across.get((face + 1) % 4)?.spots.first() == Spot { halves: 0 }
}

// Returns how far a face's corner bars are from its edges, and from each other at their two ends.
fn Site.between_corners(self, face: Int) -> (Int, [Int; 2]) {
  thickest = @across.values().map(each => each.thickest()).max() else panic("it has a face")
  inset = @pier.inset(face + 1, @main.cover + (thickest + 1) / 2)
  (bottom, top) = (@levels.0.on(@pier.height), @levels.1.on(@pier.height))
  (inset, [@pier.width(face, bottom) - 2 * inset, @pier.width(face, top) - 2 * inset])
}

fn check_face(site: Site, face: Int, bars: [Printed], has_note: Bool) {
  chain = site.across[face]
  (inset, lengths) = site.between_corners(face)
  (next, previous) = ((face + 1) % 4, (face + 3) % 4)

  // The bar in a shared corner is listed as the first of the next face.
  var on_face = bars.filter(bar => bar.face == face), corners = [0, 0]
  if site.shares_corner(face) {
    corner = bars.first_where(bar => bar.face == next) else panic("that face has bars")
    on_face.push(Printed { ..corner, bottom: inset + lengths[0], top: inset + lengths[1] })
    corners[1] = site.across[next].zones[0].diameter
  }

  if site.shares_corner(previous) {
    corners[0] = site.across[previous].zones.last()?.diameter else 0
  }

  check_gaps(on_face.map(bar => bar.bottom), chain, inset, lengths[0])
  check_gaps(on_face.map(bar => bar.top), chain, inset, lengths[1])
  check_diameters(on_face, chain, inset, lengths)
  if not has_note { check_unmerged(on_face, chain, inset, lengths, corners) }
}

fn check_verticals(site: Site, bars: [Printed], pieces: Map<Int, Piece>, has_note: Bool) {
  expect Set.of(bars.filter_map(bar => bar.face)) == Set.of(site.across.keys())
  expect not has_note
    or site.across.any((face, chain) => not is_roomy(chain, site.between_corners(face).1))
  for face, _ in site.across { check_face(site, face, bars, has_note) }

  // Going round the pier, a bar is beside the next one unless there's a bare face between them.
  ring = bars.sorted_by(bar => (bar.face else 0, bar.bottom))
  laid = ring.map(bar => check_vertical(site, bar, pieces))
  var neighbours = List.filled(ring.size, List<Laid>())
  for i, bar in ring {
    next = (i + 1) % ring.size
    (face, next_face) = (bar.face else 0, ring[next].face else 0)
    if (next > i and next_face == face) or next_face == (face + 1) % 4 {
      neighbours[i].push(laid[next])
      neighbours[next].push(laid[i])
    }
  }

  for i, bar in laid { check_overlaps(site, bar, neighbours[i]) }
}

// Whether all of each zone is between the chain's first bar and its last, which `check_gaps` finds
// at its two ends.
fn has_bars_throughout(chain: Chain, length: Int) -> Bool {
  edges = chain.spots.map(spot => spot.on(length))
  for i in 1..edges.size {
    is_zone = edges[i - 1] <= edges[i]
    if is_zone and (edges[i - 1] < edges[0] or edges[i] > edges[edges.size - 1]) { return false }
  }

  true
}

fn check_bare_zones(site: Site, output: Str) {
  expect output.contains("Note: a zone of links")
    == not has_bars_throughout(site.up, site.pier.height)
  expect output.contains("Note: a zone of main") == site.across.any((face, chain) => {
    site.between_corners(face).1.any(length => not has_bars_throughout(chain, length))
  })
}

// Each pour has its row and its delivery, with just the pieces that the bar list puts in it.
fn check_pours(site: Site, compiled: Schedule, output: Str, bars: [Printed]) {
  (joints, pieces) = (site.joints(), read_pieces(output))
  expect bars.all(bar => bar.pours.size == bar.marks.size)

  rows = rows_of(output, "Pour list")
  levels: List<Text> = ["-"] + joints.map(joint => "{joint}") + ["-"]
  expect rows.size == joints.size + 1
  expect rows.sum(row => number(row[3])) == pieces.values().sum(piece => piece.count)
  for pour, row in rows {
    name = site.pour_at(F64(joints.get(pour - 1) else -1)).0
    expect row[..3] == [name, levels[pour], levels[pour + 1]]

    var counts = Map<Int, Int>()
    for bar in bars {
      for i, mark in bar.marks {
        if bar.pours[i] == name { counts.increment(mark) }
      }
    }

    marks = counts.keys().sorted()
    expect (row.get(5) else "") == marks.map(mark => "{mark}").join(" ")

    // Printing every delivery would be slow, so this takes every third.
    if (pour + site.pier.height) % 3 != 0 { continue }
    delivery =
      write(compiled.piers[0], compiled.marks, Kind.all, deliveries.find(compiled.piers[0], name))
    delivered = Map.of(marks, mark => (mark, Piece { ..pieces[mark], count: counts[mark] }))
    expect read_pieces(delivery) == delivered
    check_cutting_list(delivery, delivered)
    expect rows_of(delivery, "Cutting list").last().map(all => (all[2], all[4])) == (row[3], row[4])
    expect rows_of(delivery, "Pour list") == [row]
    expect rows_of(delivery, "Unresolved bars") == rows_of(output, "Unresolved bars")
    expect rows_of(delivery, "Bar list") == rows_of(output, "Bar list").filter(each => {
      bar = bars[number(each[0]) - 1]
      bar.marks.is_empty() or bar.pours.has(name)
    })
  }
}

fn check_site(site: Site) -> List<Printed> {
  compiled = schedule.compile(project.read(site.text()))
  output = write(compiled.piers[0], compiled.marks, Kind.all)
  bars = rows_of(output, "Bar list").map(row => read_bar(row, site.pours is not none))
  pieces = read_pieces(output)
  check_pieces(bars, pieces, site.stock)
  check_cutting_list(output, pieces)
  check_numbers(output)
  check_bare_zones(site, output)
  if site.pours is not none { check_pours(site, compiled, output, bars) }

  links = bars.filter(bar => bar.face is none)
  check_links(site, links, pieces, output.contains("Note: zones of links"))
  verticals = bars.filter(bar => bar.face is not none)
  check_verticals(site, verticals, pieces, output.contains("Note: zones of main"))
  bars
}

test "the printed lists of random piers keep every rule" {
  set_time_limit(120s)
  var bars = List<Printed>()
  for seed in 0..200 { bars.append(check_site(usual_site(seed))) }

  // The piers tried the hard cases, and giving up wasn't the usual answer.
  expect bars.count(bar => bar.face is none and bar.laps.size >= 1) > 1000
  expect bars.count(bar => bar.face is not none and bar.laps.size >= 3) > 100
  expect 100 < bars.count(bar => bar.marks.is_empty()) < bars.size / 4
}

test "the printed lists of random designs keep every rule" {
  set_time_limit(120s)
  var bars = List<Printed>()
  for seed in 0..600 { bars.append(check_site(varied_site(seed))) }

  expect bars.count(bar => bar.face is none and bar.laps.size >= 1) > 1000
  expect bars.count(bar => bar.face is not none and bar.laps.size >= 3) > 1000
  expect 100 < bars.count(bar => bar.marks.is_empty()) < bars.size / 4
}

test "the printed lists of random designs with pours keep every rule" {
  set_time_limit(120s)
  var bars = List<Printed>()
  for seed in 0..400 { bars.append(check_site(poured_site(seed))) }

  expect bars.count(bar => bar.face is none and bar.laps.size >= 1) > 1000
  expect bars.count(bar => bar.face is not none and bar.laps.size >= 3) > 1000
  expect ["footing", "cap"].all(name => bars.count(bar => bar.pours.has(name)) > 100)
}

test "the printed lists of random designs with a clearance keep every rule" {
  set_time_limit(120s)
  sites = List.filled_by(300, seed => cleared_site(seed)).filter(site => links_of(site) is not none)
  for site in sites { _ = check_site(site) }

  expect sites.size > 200
}

test "no bar is unresolved when nothing is forbidden" (seed: u16) {
  expect check_site(Site { ..usual_site(seed), forbidden: [] }).all(bar => not bar.marks.is_empty())
}

test "each radius is printed in the place of its bend" {
  (corner, hook) =
    (Bend { angle: 90, radius: 32, allowance: -30 }, Bend { angle: 135, radius: 48, allowance: 10 })
  shape = Shape { diameter: 16, legs: [160, 900, 700, 900], bends: [hook, corner, corner] }
  expect (radii(shape), legs_and_bends(shape)) == ("48/32/32", "160 L135 900 L90 700 L90 900")
}
