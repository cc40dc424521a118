import random
import ./concrete_model { face_names }
import ./project
import ./samples { project_text, square_pier }

const more_diameters = [1, 6, 10, 40, 100].map(size => "diameter {size} overlap 2000\n").join("")

fn outcome(first: Str, second: Str, size: Str = square_pier, rounding: Length = 1) -> Text {
  file = project.read(more_diameters + project_text("{first}\n{second}", size))
  _ = place(file.designs["D"], file.piers["P1"], rounding) catch e { return e.message }
  "placed"
}

fn horizontal(name: Str, from: Str, to: Str, faces: Str = "front", cover: Int = 50) -> Text {
  "horizontal {name}\n cover {cover}\n faces {faces}\n  from {from}\n  16 at 200 to {to}"
}

fn vertical(name: Str, faces: Str, levels: Str = "base to top", cover: Int = 84) -> Text {
  "vertical {name}\n cover {cover}\n levels {levels}\n faces {faces}\n  from start\n  32 at 200 to end"
}

test "two rules can't both put a bar on the boundary between their zones" {
  lower = horizontal("lower", "base", "base+2000")
  expect outcome(lower, horizontal("upper", "base+2000", "top", "left front"))
    == "upper doesn't fit pier P1: it doubles a bar of lower, at level 2000"
  expect outcome(lower, horizontal("upper", "base+2015", "top")).contains("doubles")
  expect outcome(horizontal("all", "base", "top"), horizontal("extra", "base+400", "base+500"))
    .contains("at level 400")
}

test "a boundary's bar is doubled at the level that it moves to" {
  lower = "pours 2000 projection 6500 clear 40\n{horizontal("lower", "base", "base+2000")}".replace(
    "at 200",
    "at 900",
  )
  upper = horizontal("upper", "base+2063", "base+3000")
  expect outcome(lower, upper)
    == "upper doesn't fit pier P1: it doubles a bar of lower, at level 2048"
  expect outcome(lower, upper.replace("2063", "2064")) == "placed"

  // These two are written a millimetre apart, and move to the two sides of the joint.
  expect outcome(lower.replace("base+2000", "base+1999"), upper.replace("2063", "2000")) == "placed"
}

test "two bars on one boundary are refused even if the joints move them apart" {
  // The thin bar fits between the joints, at 2048, and the thick one goes down to 1944.
  size = "{square_pier}\n  joints base+2000 base+2100"
  thin = "pours 4500 projection 6500 clear 40\n{horizontal("thin", "base+2000", "base+2000")}"
  thick = horizontal("thick", "base+2000", "base+2000").replace("16 at", "32 at")
  expect outcome(thin, thick, size).contains("it doubles a bar of thin")
  expect outcome(thin, thick.replace("cover 50", "cover 66"), size) == "placed"
}

test "bars may lie against each other, or on different faces" {
  lower = horizontal("lower", "base", "base+2000")
  expect outcome(lower, horizontal("upper", "base+2016", "top")) == "placed"
  expect outcome(lower, horizontal("inner", "base", "top", cover: 66)) == "placed"
  expect outcome(lower, horizontal("other", "base", "top", "back")) == "placed"
  expect outcome(lower, vertical("main", "front")) == "placed"
}

test "two rules can't both put a bar in a corner" {
  expect outcome(vertical("a", "front"), vertical("b", "left"))
    == "b doesn't fit pier P1: it doubles a bar of a, at front 100"
  expect outcome(vertical("a", "front"), vertical("b", "back")) == "placed"
  expect outcome(vertical("a", "front"), vertical("b", "front", cover: 116)) == "placed"
  expect outcome(vertical("a", "front", "base to middle"), vertical("b", "front", "middle to top"))
    == "placed"
}

test "a doubled bar is found whichever rules come between, and on any face" {
  (lower, upper) =
    (horizontal("lower", "base", "base+2000"), horizontal("upper", "base+2000", "top"))
  expect outcome("{vertical("main", "front")}\n{lower}", upper).contains("doubles a bar of lower")
  expect outcome("{lower}\n{vertical("main", "front")}", upper).contains("doubles a bar of lower")

  // Only the pair's last boundary, on its second face, meets a bar of the other rule.
  pair = vertical("pair", "front back")
    .replace("from start", "from start+100")
    .replace("to end", "to start+500")
  single = vertical("single", "back")
    .replace("from start", "from start+400")
    .replace("200 to end", "100 to start+600")
  expect outcome(pair, single).contains("at back 600")
}

test "a bar on a chain's inner boundary can double another, but one between boundaries can't" {
  across = horizontal("across", "base+100", "base+1900").replace("at 200", "at 900")
  expect outcome(horizontal("plain", "base", "base+2000"), across) == "placed"
  zoned = horizontal("zoned", "base", "base+1000") + "\n  16 at 200 to base+2000"
  expect outcome(zoned, across).contains("at level 1000")

  between = vertical("between", "front")
    .replace("from start", "from start+100")
    .replace("200 to end", "300 to start+700")
  expect outcome(vertical("plain", "front"), between) == "placed"
}

test "horizontal bars of two diameters are doubled only if their steel would be in one place" {
  // These are the thick bar's level and cover. The thin one's are 2000 and 50.
  (level, cover, is_doubled) = each(
    (2023, 50, true),
    (2024, 50, false),
    (2000, 65, true),
    (2000, 66, false),
    (2000, 19, true),
    (2000, 18, false),
  )
  thin = horizontal("thin", "base", "base+2000")
  thick = horizontal("thick", "base+{level}", "top", cover: cover).replace("16 at", "32 at")
  expect (outcome(thin, thick) != "placed", outcome(thick, thin) != "placed")
    == (is_doubled, is_doubled)
}

test "vertical bars of two diameters are doubled only if their steel would be in one place" {
  (distance, is_doubled) = each((23, true), (24, false))
  thick = vertical("thick", "front").replace("to end", "to middle")
  thin = vertical("thin", "front", cover: 92)
    .replace("32 at", "16 at")
    .replace("from start", "from middle+{distance}")
  expect (outcome(thin, thick) != "placed", outcome(thick, thin) != "placed")
    == (is_doubled, is_doubled)
}

test "links with different covers are doubled if they're rounded to the same size" {
  // Their legs are 1940 and 1908 before they're rounded, and both 1900 after.
  lower = horizontal("lower", "base", "base+1000", "front right back left")
  upper = horizontal("upper", "base+1000", "top", "front right back left", cover: 66)
  size = "height 2000 base 2040 x 2040 top 2040 x 2040"
  expect outcome(lower, upper, size) == "placed"
  expect outcome(lower, upper, size, rounding: 50)
    == "upper doesn't fit pier P1: it doubles a bar of lower, at level 1000"
}

// A rule of horizontal bars, on `count` faces in order round the pier.
data Link { first_face: Int, count: Int, cover: Int, diameter: Int }

fn random_link(edit rng: random.Rng) -> Link {
  Link {
    first_face: rng.below(4),
    count: 1 + rng.below(4),
    cover: 30 + rng.below(80),
    diameter: 16 + 16 * rng.below(2),
  }
}

fn Link.faces(self) -> List<Int> { List.filled_by(@count, i => (@first_face + i) % 4) }

fn Link.text(self, name: Str, from: Str, to: Str) -> Text {
  faces = @faces().map(face => face_names[face]).join(" ")
  horizontal(name, from, to, faces, @cover).replace("16 at", "{@diameter} at")
}

// Returns twice the cover that the bar has on a face once it's made. A leg that's joined to one on
// the opposite face is held in by the length of the leg between them.
fn Link.made_cover(self, face: Int, widths: [Int; 2], rounding: Int) -> Int {
  if not @faces().has((face + 2) % 4) { return 2 * @cover }
  width = widths[(face + 1) % 2]
  width - (width - 2 * @cover) / rounding * rounding
}

test "horizontal rules that meet are refused just if their bars clash, as written or as made" {
  var rng = random.new(1)
  for _ in 0..2000 {
    (a, b) = (random_link(edit rng), random_link(edit rng))
    widths = [1500 + rng.below(1000), 1500 + rng.below(1000)]
    rounding = Length([1, 5, 25, 50, 100][rng.below(5)])
    clash = a.faces().filter(face => b.faces().has(face)).any(face => {
      made = a.made_cover(face, widths, rounding) - b.made_cover(face, widths, rounding)
      [2 * (a.cover - b.cover), made].any(apart => -2 * a.diameter < apart < 2 * b.diameter)
    })

    plan = "{widths[0]} x {widths[1]}"
    size = "height 1000 base {plan} top {plan}"
    result = outcome(a.text("a", "base", "middle"), b.text("b", "middle", "top"), size, rounding)
    expect result
      == if clash { "b doesn't fit pier P1: it doubles a bar of a, at level 500" } else { "placed" }
  }
}

test "a corner isn't given two thin bars because one rule has thick ones elsewhere" {
  // The thick bars set the front's thin ones 12 mm farther in from both surfaces than the left's.
  front = vertical("front", "front")
    .replace("32 at 200 to end", "16 at 200 to start+400\n  40 at 200 to end")
  left = vertical("left", "left").replace("32 at", "16 at")
  expect outcome(front, left) == "left doesn't fit pier P1: it doubles a bar of front, at front 104"
}

const diameters = [10, 16, 32, 40]

// Returns a vertical rule with two zones of any diameters, and the thicker of them.
fn random_vertical(
  edit rng: random.Rng,
  name: Str,
  face: Int,
  cover: Int,
  places: [Text; 3],
) -> (Text, Int) {
  sizes = [diameters[rng.below(4)], diameters[rng.below(4)]]
  zones = "{sizes[0]} at 200 to {places[1]}\n  {sizes[1]} at 200 to {places[2]}"
  rule = vertical(name, face_names[face % 4], cover: cover)
    .replace("from start", "from {places[0]}")
    .replace("32 at 200 to end", zones)
  (rule, max(sizes[0], sizes[1]))
}

test "vertical rules that name the same place are refused, unless one is a layer behind" {
  var rng = random.new(2)
  for _ in 0..2000 {
    plans = List.filled_by(2, _ => "{2000 + rng.below(2000)} x {2000 + rng.below(2000)}")
    size = "height {4000 + rng.below(20_000)} base {plans[0]} top {plans[1]}"
    (face, cover, is_behind) = (rng.below(4), 30 + rng.below(60), rng.below(4) == 0)
    place = ["start+600", "middle", "end-600", "end"][rng.below(4)]
    (a, thickest) = random_vertical(edit rng, "a", face, cover, ["start", "start+300", place])

    // The second rule carries on from there, or from the same corner on the next face.
    (next_face, from) = if place == "end" { (face + 1, "start") } else { (face, place) }
    next_cover = if is_behind { cover + thickest } else { cover }
    (b, _) = random_vertical(edit rng, "b", next_face, next_cover, [from, "end-300", "end"])

    result = outcome(a, b, size)
    expect if is_behind { result == "placed" } else { result.contains("it doubles a bar of a") }
  }
}

// Returns a rule with a bar in the corner where a face starts, and others `reach` from it: on that
// face, on the one before it, or on both.
fn round_corner(name: Str, corner: Int, sides: Str, diameter: Int, reach: Int) -> Text {
  var text = "vertical {name}\n cover 50\n levels base to middle"
  zone = "{diameter} at 1000 to"
  if sides != "before" {
    text.add("\n faces {face_names[corner % 4]}\n  from start\n  {zone} start+{reach}")
  }

  if sides != "after" {
    text.add("\n faces {face_names[(corner + 3) % 4]}\n  from end-{reach}\n  {zone} end")
  }

  text
}

test "two rules with one cover never share a corner, whatever their diameters and faces" {
  var rng = random.new(3)
  for _ in 0..2000 {
    plans = List.filled_by(2, _ => "{2000 + rng.below(2000)} x {2000 + rng.below(2000)}")
    size = "height 10000 base {plans[0]} top {plans[1]}"
    corners = List.filled_by(2, _ => rng.below(4))
    sides = List.filled_by(2, _ => ["before", "after", "both"][rng.below(3)])
    sizes = List.filled_by(2, _ => [1, 6, 16, 40, 100][rng.below(5)])
    bottom = [0, 4999, 5000, 5001][rng.below(4)]
    a = round_corner("a", corners[0], sides[0], sizes[0], 300)
    b = round_corner("b", corners[1], sides[1], sizes[1], 600)
      .replace("base to middle", "base+{bottom} to top")

    result = outcome(a, b, size)
    is_shared = corners[0] == corners[1] and bottom < 5000
    expect if is_shared { result.contains("it doubles a bar of a") } else { result == "placed" }
  }
}

test "a thin bar with its own cover may stand in the corner beside a thick one" {
  thin = round_corner("thin", 0, "before", 6, 600).replace("cover 50", "cover 49")
  expect outcome(round_corner("thick", 0, "after", 40, 300), thin) == "placed"
}

// These are far enough apart that bars at two of them never meet.
const far_places: List<Text> = ["start+400", "start+800", "middle", "middle+400", "end-400"]

// Returns the lines for one face of a vertical rule, whose only bars are on boundaries at the
// places with these indexes.
fn bars_at(edit rng: random.Rng, face: Int, indexes: [Int]) -> Text {
  order = if rng.below(2) == 0 { copy indexes } else { indexes.reversed() }
  var text = "\n faces {face_names[face]}\n  from {far_places[order[0]]}"
  for index in order[min(1, order.size - 1)..] {
    text.add("\n  {[1, 6, 16, 40, 100][rng.below(5)]} at 9000 to {far_places[index]}")
  }

  text
}

test "two rules with one cover never share a boundary, whatever their diameters and faces" {
  var rng = random.new(4), shared_count = 0
  for _ in 0..4000 {
    plans = List.filled_by(2, _ => "{3000 + rng.below(2000)} x {3000 + rng.below(2000)}")
    size = "height 10000 base {plans[0]} top {plans[1]}"
    (bottom, cover) = ([0, 0, 4999, 5000, 5001][rng.below(5)], [50, 50, 50, 160][rng.below(4)])
    var rules: List<Text> = [
      "vertical a\n cover 50\n levels base to middle",
      "vertical b\n cover {cover}\n levels base+{bottom} to top",
    ]

    var uses = Map<(Int, Int), Int>()
    for edit rule in rules {
      first = rng.below(4)
      for face in first..=first + rng.below(2) {
        indexes = Set.of(List.filled_by(1 + rng.below(3), _ => rng.below(5))).keys().sorted()
        rule.add(bars_at(edit rng, face % 4, indexes))
        for index in indexes { uses.increment((face % 4, index)) }
      }
    }

    result = outcome(rules[0], rules[1], size)
    if cover == 50 and bottom < 5000 and uses.values().has(2) {
      expect result.contains("it doubles a bar of a")
      shared_count += 1
    } else {
      expect result == "placed"
    }
  }

  expect shared_count > 400
}

// Returns a rule on the front face, from base to top, with a cover of 50.
fn on_front(name: Str, chain: [Str]) -> Text {
  "vertical {name}\n cover 50\n levels base to top\n faces front\n  {chain.join("\n  ")}"
}

const lone_six = on_front("thin", ["from start+600", "6 at 600 to start+600"])

test "a thin bar may stand beside a thick one with another cover, or another written place" {
  size = "height 3000 base 1340 x 1200 top 1340 x 1200"
  thick = on_front("thick", ["from start", "40 at 600 to start+600"])
  expect outcome(thick, lone_six, size).contains("doubles")
  expect outcome(thick, lone_six.replace("cover 50", "cover 49"), size) == "placed"
  expect outcome(thick, lone_six.replace("start+600", "start+599"), size) == "placed"
}

test "a boundary that's dropped has no bar to double" {
  merged = on_front("thick", [
    "from start",
    "40 at 900 to start+600",
    "40 at 900 to start+610",
    "40 at 900 to end",
  ])
  expect outcome(merged, lone_six) == "placed"
}

test "a boundary is doubled even if another falls on it, or its bar is listed with the next face" {
  // The thick rule's corner bars are 600 apart, so its chain ends in a corner.
  size = "height 3000 base 740 x 1200 top 740 x 1200"
  twice = on_front("thick", ["from start", "40 at 600 to start+600", "40 at 600 to end"])
  expect outcome(twice, lone_six, size).contains("it doubles a bar of thick, at front 670")

  round = on_front("thick", ["from start", "40 at 600 to start+600"])
    + "\n faces right\n  from start\n  40 at 600 to end"
  expect outcome(round, lone_six, size).contains("it doubles a bar of thick, at right 70")
}
