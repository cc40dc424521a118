// Tests which pairs of rules are refused for doubling a bar, as clashes.stet decides.
import random
import ./concrete_model { face_names }
import ./project
import ./random_choices { is_heads, one_of }
import ./samples { chain_on, project_text, square_pier, vertical }

const more_diameters = [1, 6, 10, 40, 100].map(size => "diameter {size} overlap 2000\n").join("")

fn outcome(first: Str, second: Str, size: Str = square_pier, rounding: Length = 1) -> Text {
  file = project.read(more_diameters + project_text("{first}\n{second}", size))
  _ = place(file.designs["D"], file.piers["P1"], rounding) catch e { return e.message }
  "placed"
}

fn horizontal(
  name: Str,
  from: Str,
  to: Str,
  faces: Str = "front",
  cover: Int = 50,
  diameter: Int = 16,
  spacing: Int = 200,
) -> Text {
  "horizontal {name}\n cover {cover}\n{chain_on(faces, from, ["{diameter} at {spacing} to {to}"])}"
}

// Returns a chain that goes from corner to corner.
fn all_of(face: Str) -> Text { chain_on(face, "start", ["32 at 200 to end"]) }

test "two rules can't both put a bar on the boundary between their zones" {
  lower = horizontal("lower", "base", "base+2000")
  expect outcome(lower, horizontal("upper", "base+2000", "top", "left front"))
    == "upper doesn't fit pier P1: it doubles a bar of lower, at level 2000"
  expect outcome(lower, horizontal("upper", "base+2015", "top")).contains("doubles")
  expect outcome(horizontal("all", "base", "top"), horizontal("extra", "base+400", "base+500"))
    .contains("at level 400")
}

test "a boundary's bar is doubled at the level that it moves to" {
  pours = "pours 2000 projection 6500 clear 40\n"
  lower = pours + horizontal("lower", "base", "base+2000", spacing: 900)
  expect outcome(lower, horizontal("upper", "base+2063", "base+3000"))
    == "upper doesn't fit pier P1: it doubles a bar of lower, at level 2048"
  expect outcome(lower, horizontal("upper", "base+2064", "base+3000")) == "placed"

  // These two are written a millimetre apart, and move to the two sides of the joint.
  below = pours + horizontal("lower", "base", "base+1999", spacing: 900)
  expect outcome(below, horizontal("upper", "base+2000", "base+3000")) == "placed"
}

test "two bars on one boundary are refused even if the joints move them apart" {
  // The thin bar fits between the joints, at 2048, and the thick one goes down to 1944.
  size = "{square_pier}\n  joints base+2000 base+2100"
  thin = "pours 4500 projection 6500 clear 40\n{horizontal("thin", "base+2000", "base+2000")}"
  thick = horizontal("thick", "base+2000", "base+2000", diameter: 32)
  expect outcome(thin, thick, size).contains("it doubles a bar of thin")
  behind = horizontal("thick", "base+2000", "base+2000", cover: 66, diameter: 32)
  expect outcome(thin, behind, size) == "placed"
}

test "bars may lie against each other, or on different faces" {
  lower = horizontal("lower", "base", "base+2000")
  expect outcome(lower, horizontal("upper", "base+2016", "top")) == "placed"
  expect outcome(lower, horizontal("inner", "base", "top", cover: 66)) == "placed"
  expect outcome(lower, horizontal("other", "base", "top", "back")) == "placed"
  expect outcome(lower, vertical("main", all_of("front"))) == "placed"
}

test "two rules can't both put a bar in a corner" {
  front = vertical("a", all_of("front"))
  expect outcome(front, vertical("b", all_of("left")))
    == "b doesn't fit pier P1: it doubles a bar of a, at front 100"
  expect outcome(front, vertical("b", all_of("back"))) == "placed"
  expect outcome(front, vertical("b", all_of("front"), cover: 116)) == "placed"

  lower = vertical("a", all_of("front"), levels: "base to middle")
  expect outcome(lower, vertical("b", all_of("front"), levels: "middle to top")) == "placed"
}

test "a doubled bar is found whichever rules come between, and on any face" {
  (lower, upper) =
    (horizontal("lower", "base", "base+2000"), horizontal("upper", "base+2000", "top"))
  between = vertical("main", all_of("front"))
  expect outcome(between + lower, upper).contains("doubles a bar of lower")
  expect outcome(lower + between, upper).contains("doubles a bar of lower")

  // Only the pair's last boundary, on its second face, meets a bar of the other rule.
  pair = vertical("pair", chain_on("front back", "start+100", ["32 at 200 to start+500"]))
  single = vertical("single", chain_on("back", "start+400", ["32 at 100 to start+600"]))
  expect outcome(pair, single).contains("at back 600")
}

test "a bar on a chain's inner boundary can double another, but one between boundaries can't" {
  across = horizontal("across", "base+100", "base+1900", spacing: 900)
  expect outcome(horizontal("plain", "base", "base+2000"), across) == "placed"
  zoned = horizontal("zoned", "base", "base+1000") + "  16 at 200 to base+2000"
  expect outcome(zoned, across).contains("at level 1000")

  between = vertical("between", chain_on("front", "start+100", ["32 at 300 to start+700"]))
  expect outcome(vertical("plain", all_of("front")), between) == "placed"
}

test "horizontal bars of two diameters are doubled only if their steel would be in one place" {
  // These are the thick bar's level and cover. The thin one's are 2000 and 50.
  (level, cover, is_doubled) = each(
    (2023, 50, true),
    (2024, 50, false),
    (2000, 65, true),
    (2000, 66, false),
    (2000, 19, true),
    (2000, 18, false),
  )
  thin = horizontal("thin", "base", "base+2000")
  thick = horizontal("thick", "base+{level}", "top", cover: cover, diameter: 32)
  expect (outcome(thin, thick) != "placed", outcome(thick, thin) != "placed")
    == (is_doubled, is_doubled)
}

test "vertical bars of two diameters are doubled only if their steel would be in one place" {
  (distance, is_doubled) = each((23, true), (24, false))
  thick = vertical("thick", chain_on("front", "start", ["32 at 200 to middle"]))
  thin = vertical("thin", chain_on("front", "middle+{distance}", ["16 at 200 to end"]), cover: 92)
  expect (outcome(thin, thick) != "placed", outcome(thick, thin) != "placed")
    == (is_doubled, is_doubled)
}

test "links with different covers are doubled if they're rounded to the same size" {
  // Their legs are 1940 and 1908 before they're rounded, and both 1900 after.
  lower = horizontal("lower", "base", "base+1000", "front right back left")
  upper = horizontal("upper", "base+1000", "top", "front right back left", cover: 66)
  size = "height 2000 base 2040 x 2040 top 2040 x 2040"
  expect outcome(lower, upper, size) == "placed"
  expect outcome(lower, upper, size, rounding: 50)
    == "upper doesn't fit pier P1: it doubles a bar of lower, at level 1000"
}

// A rule of horizontal bars, on `count` faces in order round the pier.
data Link { first_face: Int, count: Int, cover: Int, diameter: Int }

fn random_link(edit rng: random.Rng) -> Link {
  Link {
    first_face: rng.below(4),
    count: 1 + rng.below(4),
    cover: 30 + rng.below(80),
    diameter: 16 + 16 * rng.below(2),
  }
}

fn Link.faces(self) -> List<Int> { List.filled_by(@count, i => (@first_face + i) % 4) }

fn Link.text(self, name: Str, from: Str, to: Str) -> Text {
  faces = @faces().map(face => face_names[face]).join(" ")
  horizontal(name, from, to, faces, @cover, @diameter)
}

// Returns twice the cover that the bar has on a face once it's made. A leg that's joined to one on
// the opposite face is held in by the length of the leg between them.
fn Link.made_cover(self, face: Int, widths: [Int; 2], rounding: Int) -> Int {
  if not @faces().has((face + 2) % 4) { return 2 * @cover }
  width = widths[(face + 1) % 2]
  width - (width - 2 * @cover) / rounding * rounding
}

test "horizontal rules that meet are refused just if their bars clash, as written or as made" {
  var rng = random.new(1)
  for _ in 0..2000 {
    (a, b) = (random_link(edit rng), random_link(edit rng))
    widths = [1500 + rng.below(1000), 1500 + rng.below(1000)]
    rounding = Length([1, 5, 25, 50, 100][rng.below(5)])
    clash = a.faces().filter(face => b.faces().has(face)).any(face => {
      made = a.made_cover(face, widths, rounding) - b.made_cover(face, widths, rounding)
      [2 * (a.cover - b.cover), made].any(apart => -2 * a.diameter < apart < 2 * b.diameter)
    })

    plan = "{widths[0]} x {widths[1]}"
    size = "height 1000 base {plan} top {plan}"
    result = outcome(a.text("a", "base", "middle"), b.text("b", "middle", "top"), size, rounding)
    expect result
      == if clash { "b doesn't fit pier P1: it doubles a bar of a, at level 500" } else { "placed" }
  }
}

test "a corner isn't given two thin bars because one rule has thick ones elsewhere" {
  // The thick bars set the front's thin ones 12 mm farther in from both surfaces than the left's.
  zones: List<Text> = ["16 at 200 to start+400", "40 at 200 to end"]
  front = vertical("front", chain_on("front", "start", zones))
  left = vertical("left", chain_on("left", "start", ["16 at 200 to end"]))
  expect outcome(front, left) == "left doesn't fit pier P1: it doubles a bar of front, at front 104"
}

const diameters = [10, 16, 32, 40]

// Returns a chain with two zones of any diameters, and the thicker of them.
fn random_chain(edit rng: random.Rng, face: Int, places: [Text; 3]) -> (Text, Int) {
  sizes = [one_of(edit rng, diameters), one_of(edit rng, diameters)]
  zones = List.filled_by(2, i => "{sizes[i]} at 200 to {places[i + 1]}")
  (chain_on(face_names[face % 4], places[0], zones), max(sizes[0], sizes[1]))
}

test "vertical rules that name the same place are refused, unless one is a layer behind" {
  var rng = random.new(2)
  for _ in 0..2000 {
    plans = List.filled_by(2, _ => "{2000 + rng.below(2000)} x {2000 + rng.below(2000)}")
    size = "height {4000 + rng.below(20_000)} base {plans[0]} top {plans[1]}"
    (face, cover, is_behind) = (rng.below(4), 30 + rng.below(60), rng.below(4) == 0)
    place = ["start+600", "middle", "end-600", "end"][rng.below(4)]
    (a, thickest) = random_chain(edit rng, face, ["start", "start+300", place])

    // The second rule carries on from there, or from the same corner on the next face.
    (next_face, from) = if place == "end" { (face + 1, "start") } else { (face, place) }
    next_cover = if is_behind { cover + thickest } else { cover }
    (b, _) = random_chain(edit rng, next_face, [from, "end-300", "end"])

    result = outcome(vertical("a", a, cover), vertical("b", b, next_cover), size)
    expect if is_behind { result == "placed" } else { result.contains("it doubles a bar of a") }
  }
}

// Returns chains with a bar in the corner where a face starts, and others `reach` from it: on that
// face, on the one before it, or on both.
fn round_corner(corner: Int, sides: Str, diameter: Int, reach: Int) -> Text {
  after = chain_on(face_names[corner], "start", ["{diameter} at 1000 to start+{reach}"])
  before = chain_on(face_names[(corner + 3) % 4], "end-{reach}", ["{diameter} at 1000 to end"])
  match sides {
    "before" => before
    "after" => after
    else => after + before
  }
}

test "two rules with one cover never share a corner, whatever their diameters and faces" {
  var rng = random.new(3)
  for _ in 0..2000 {
    plans = List.filled_by(2, _ => "{2000 + rng.below(2000)} x {2000 + rng.below(2000)}")
    size = "height 10000 base {plans[0]} top {plans[1]}"
    corners = List.filled_by(2, _ => rng.below(4))
    sides = List.filled_by(2, _ => ["before", "after", "both"][rng.below(3)])
    sizes = List.filled_by(2, _ => [1, 6, 16, 40, 100][rng.below(5)])
    bottom = [0, 4999, 5000, 5001][rng.below(4)]
    a = vertical("a", round_corner(corners[0], sides[0], sizes[0], 300), 50, "base to middle")
    b = vertical("b", round_corner(corners[1], sides[1], sizes[1], 600), 50, "base+{bottom} to top")

    result = outcome(a, b, size)
    is_shared = corners[0] == corners[1] and bottom < 5000
    expect if is_shared { result.contains("it doubles a bar of a") } else { result == "placed" }
  }
}

test "a thin bar with its own cover may stand in the corner beside a thick one" {
  thick = vertical("thick", round_corner(0, "after", 40, 300), 50, "base to middle")
  thin = vertical("thin", round_corner(0, "before", 6, 600), 49, "base to middle")
  expect outcome(thick, thin) == "placed"
}

// These are far enough apart that bars at two of them never meet.
const far_places: List<Text> = ["start+400", "start+800", "middle", "middle+400", "end-400"]

// Returns a chain whose only bars are on boundaries, at the places with these indexes.
fn bars_at(edit rng: random.Rng, face: Int, indexes: [Int]) -> Text {
  order = if is_heads(edit rng) { copy indexes } else { indexes.reversed() }
  zones = order[min(1, order.size - 1)..].map(index => {
    "{one_of(edit rng, [1, 6, 16, 40, 100])} at 9000 to {far_places[index]}"
  })

  chain_on(face_names[face], far_places[order[0]], zones)
}

test "two rules with one cover never share a boundary, whatever their diameters and faces" {
  var rng = random.new(4), shared_count = 0
  for _ in 0..4000 {
    plans = List.filled_by(2, _ => "{3000 + rng.below(2000)} x {3000 + rng.below(2000)}")
    size = "height 10000 base {plans[0]} top {plans[1]}"
    (bottom, cover) = ([0, 0, 4999, 5000, 5001][rng.below(5)], [50, 50, 50, 160][rng.below(4)])
    var chains: List<Text> = ["", ""], uses = Map<(Int, Int), Int>()
    for edit of_rule in chains {
      first = rng.below(4)
      for face in first..=first + rng.below(2) {
        indexes = Set.of(List.filled_by(1 + rng.below(3), _ => rng.below(5))).keys().sorted()
        of_rule.add(bars_at(edit rng, face % 4, indexes))
        for index in indexes { uses.increment((face % 4, index)) }
      }
    }

    a = vertical("a", chains[0], 50, "base to middle")
    b = vertical("b", chains[1], cover, "base+{bottom} to top")
    result = outcome(a, b, size)
    if cover == 50 and bottom < 5000 and uses.values().has(2) {
      expect result.contains("it doubles a bar of a")
      shared_count += 1
    } else {
      expect result == "placed"
    }
  }

  expect shared_count > 400
}

// Returns a rule with just one thin bar, on the front face.
fn lone_six(place: Str = "start+600", cover: Int = 50) -> Text {
  vertical("thin", chain_on("front", place, ["6 at 600 to {place}"]), cover)
}

test "a thin bar may stand beside a thick one with another cover, or another written place" {
  size = "height 3000 base 1340 x 1200 top 1340 x 1200"
  thick = vertical("thick", chain_on("front", "start", ["40 at 600 to start+600"]), cover: 50)
  expect outcome(thick, lone_six(), size).contains("doubles")
  expect outcome(thick, lone_six(cover: 49), size) == "placed"
  expect outcome(thick, lone_six("start+599"), size) == "placed"
}

test "a boundary that's dropped has no bar to double" {
  zones = ["start+600", "start+610", "end"].map(place => "40 at 900 to {place}")
  merged = vertical("thick", chain_on("front", "start", zones), cover: 50)
  expect outcome(merged, lone_six()) == "placed"
}

test "a boundary is doubled even if another falls on it, or its bar is listed with the next face" {
  // The thick rule's corner bars are 600 apart, so its chain ends in a corner.
  size = "height 3000 base 740 x 1200 top 740 x 1200"
  twice = chain_on("front", "start", ["40 at 600 to start+600", "40 at 600 to end"])
  expect outcome(vertical("thick", twice, cover: 50), lone_six(), size)
    .contains("it doubles a bar of thick, at front 670")

  round = chain_on("front", "start", ["40 at 600 to start+600"])
    + chain_on("right", "start", ["40 at 600 to end"])
  expect outcome(vertical("thick", round, cover: 50), lone_six(), size)
    .contains("it doubles a bar of thick, at right 70")
}
