import random
import ./batches { pieces_of, tally }
import ./dividing_model
import ./lists
import ./outline { Mistake }
import ./random_mixes { Mix, poured_mix, random_mix }
import ./rods_model { Rod }
import ./samples { chain_on, project_text, square_pier, tall_pier, three_bars, vertical }

fn batches_of(text: Str) -> List<List<(Int, Int)>> {
  schedule = compile(project.read(text))
  schedule.piers.map(
    pier => tally(pieces_of(pier), schedule.marks).map(batch => (batch.mark, batch.count))
  )
}

fn corner_bars(name: Str, faces: Str) -> Text {
  "horizontal {name}\n cover 50\n faces {faces}\n  from base\n  16 at 500 to top"
}

test "bars of two rules share a mark when one is the other backward" {
  design = "{corner_bars("a", "front right")}\n{corner_bars("b", "left back")}"
  size = "height 1000 base 3000 x 2000 top 3000 x 2000"
  expect batches_of(project_text(design, size)) == [[(1, 6)]]

  mirrored = "{corner_bars("a", "front right")}\n{corner_bars("b", "left front").replace("from base", "from base+100").replace("to top", "to top-100")}"
  expect batches_of(project_text(mirrored, size)) == [[(1, 6)]]
}

test "a mark means the same piece in every pier" {
  text =
    "{project_text(three_bars, tall_pier)}\npier P2 D height 9500 base 2000 x 2000 top 2000 x 2000"
  expect batches_of(text) == [[(1, 2), (2, 2), (3, 1), (4, 1)], [(2, 3)]]
}

test "an unresolved bar keeps its number, and has no pieces" {
  text = project_text("no-overlaps base to base+10500\n{three_bars}", tall_pier)
  pier = compile(project.read(text)).piers[0]
  expect pier.bars.map(bar => bar.supply) == [
    :pieces([1, 2], 1500, [:level(10_500)]),
    :unresolved(:neighbour),
    :pieces([1, 2], 1500, [:level(10_500)]),
  ]
  expect pier.unresolved_count() == 1
  expect batches_of(text) == [[(1, 2), (2, 2)]]
}

test "each pier follows its own design" {
  other = "design E\n {three_bars.replace("900", "600").replace("\n", "\n ")}"
  text = "{project_text(three_bars)}\n{other}\npier P2 E {square_pier}\npier P3 D {square_pier}"
  expect batches_of(text) == [[(1, 3)], [(1, 4)], [(1, 3)]]
}

// Returns a rule with just one bar.
fn lone_bar(name: Str, face: Str, place: Str, levels: Str = "base to top") -> Text {
  vertical(name, chain_on(face, place, ["32 at 100 to {place}"]), levels: levels)
}

// Returns the level of each bar's first overlap.
fn first_overlaps(text: Str) -> List<OverlapStart> {
  compile(project.read(text)).piers[0].bars.filter_map(bar => {
    if bar.supply is :pieces(_, _, starts) { starts[0] } else { none }
  })
}

test "bars of two rules are neighbours up to the widest spacing in either, on any faces" {
  (face, place, depth, level) = each(
    ("front", "end-800", 2000, 8500),
    ("front", "end-801", 2000, 10_500),
    ("right", "start+400", 2000, 8500),
    ("right", "start+401", 2000, 10_500),
    ("back", "start+300", 700, 8500),
    ("back", "start+300", 701, 10_500),
  )
  var rules = [lone_bar("a", "front", "end-300"), lone_bar("b", face, place)]
  wider = each(0, 1)
  rules[wider] = rules[wider].replace("at 100", "at 500")
  text = project_text(rules.join("\n"), "height 20000 base 2000 x {depth} top 2000 x {depth}")
  expect first_overlaps(text) == [:level(10_500), :level(level)]
}

test "stacked bars are neighbours if they share even one level" {
  // The upper bar's overlap has to be at its foot, about 100 above the lower one's.
  (top, is_noted) = each((12_099, false), (12_100, true))
  design = [
    "no-overlaps base to base+10500\nno-overlaps base+13601 to top",
    lone_bar("a", "front", "start", "base to base+{top}"),
    lone_bar("b", "front", "start", "base+12100 to base+24101"),
  ].join("\n")
  notes = notes_of(project_text(design, tall_pier.replace("20000", "25000")))
  expect notes.has("Note: overlaps of b aren't staggered from those of a.") == is_noted
}

test "a bend of 135 degrees may take three diameters off, with a radius of two" {
  rule = "{corner_bars("a", "front")}\n start-hook 135 160 in"
  text = project_text(rule).replace("allowance 10", "allowance -48")
  expect compile(project.read(text)).marks.shapes.map(shape => shape.cut_length()) == [2012]
}

test "any allowance that leaves a bend some steel is used, and no piece is cut in the bend" {
  for radius in [4, 16, 32, 64] {
    curves = 2 * (radius + 16)
    for saving in 0..curves {
      // The bar's overlap has to start this far up, or nearer still to its hook.
      for start in [radius + 16, saving, saving + 1, curves] {
        rule = "{three_bars.replace("32 at", "16 at")}\n start-hook 135 1000 in"
        design = "no-overlaps base+{start + 800} to top\n{rule}"
        text = project_text(design, "height 11500 base 2000 x 2000 top 2000 x 2000")
          .replace("radius 32 allowance 10", "radius {radius} allowance -{saving}")
        pieces = compile(project.read(text)).marks.shapes.map(shape => shape.legs)
        expect pieces == [[1000, start + 800], [11_500 - start]]
          or (pieces.is_empty() and start < max(radius + 16, saving + 1))
      }
    }
  }
}

// Returns the lines of the first pier's heading that follow its title.
fn notes_of(text: Str) -> List<Text> {
  schedule = compile(project.read(text))
  lists.write(schedule.piers[0], schedule.marks, []).lines()[1..].map(line => "{line}")
}

test "bars on opposite faces of a thin pier run into each other" {
  (depth, is_clash) = each((132, false), (131, true), (116, true))
  design = "{corner_bars("a", "front")}\n{corner_bars("b", "back")}"
  size = "height 1000 base 2000 x {depth} top 2000 x {depth}"
  expect notes_of(project_text(design, size)).has("Note: bars of b run into bars of a.") == is_clash
}

test "bars on opposite faces are refused if the pier is too thin for their cover" {
  depth = each(115, 101, 100)
  design = "{corner_bars("a", "front")}\n{corner_bars("b", "back")}"
  size = "height 1000 base 2000 x {depth} top 2000 x {depth}"
  expect notes_of(project_text(design, size)) fails Mistake { line: 9, .. }
}

test "leaning bars that touch all the way up don't run into each other" {
  long = vertical("a", chain_on("front", "start", ["32 at 900 to start"]))
  for percent in 1..100 {
    for taper in 1..30 {
      chain = chain_on("front", "start+32", ["32 at 900 to start+32"])
      short = vertical("b", chain, levels: "base to base+{100 * percent}")
      size = "height 10000 base {500 + 100 * taper} x 2000 top 500 x 2000"
      expect notes_of(project_text("{long}\n{short}", size)) == []
    }
  }
}

fn is_unstaggered(this: Rod, that: Rod, stagger: Int) -> Bool {
  this.is_neighbour_of(that)
    and (this.laps else []).any(start => not this.is_staggered_at(start, that, stagger))
}

test "a random pier has notes for just the pairs of rules that clash or are unstaggered" {
  set_time_limit(120s)
  var clashes = Map<Bool, Int>(), unstaggered = 0, clear = 0
  for seed in 0..8000 {
    mix = random_mix(seed)
    built = rods_model.build(mix) else continue

    // The notes on zones come first.
    var expected = built.notes.filter(note => note.contains("zone"))
    for later, these in built.rods {
      for earlier, those in built.rods[..later] {
        if these.any(this => those.any(that => is_unstaggered(this, that, mix.stagger))) {
          expected.push("overlaps of r{later} aren't staggered from those of r{earlier}.")
          unstaggered += 1
        }

        if these.any(this => those.any(that => rods_model.clash(mix, this, that))) {
          expected.push("bars of r{later} run into bars of r{earlier}.")
          clashes.increment(mix.rules[later].is_vertical)
        } else {
          clear += 1
        }
      }
    }

    expect (seed, built.notes) == (seed, expected)
  }

  expect clashes[true] > 100 and clashes[false] > 30 and unstaggered > 50 and clear > 1000
}

// Counts how often each way is taken, and each reason given.
fn compare_with_model(seed: Int, mix: Mix, edit uses: Map<Text, Int>) {
  built = rods_model.build(mix) else return
  for i, rods in built.rods {
    if not rods[0].rule.is_vertical { continue }
    (laps, ways) =
      dividing_model.divide_rule(mix, rods, built.rods[..i].flat_map(earlier => earlier))
    expect (seed, rods.map(rod => rod.laps)) == (seed, laps)
    for way in ways { uses.increment("way {way}") }
    for rod in rods.filter(rod => rod.laps is none) {
      expect (seed, rod.reason) == (seed, dividing_model.reason(mix, rod))
      uses.increment(rod.reason)
    }
  }
}

test "the vertical bars of a random pier are divided just as the model does it" {
  set_time_limit(120s)
  var uses = Map<Text, Int>()
  for seed in 0..8000 { compare_with_model(seed, random_mix(seed), edit uses) }

  expect [1, 2, 3, 4].all(way => uses["way {way}"] >= 10)
}

test "the vertical bars of a random pier with pours are divided just as the model does it" {
  set_time_limit(120s)
  var uses = Map<Text, Int>()
  for seed in 0..8000 { compare_with_model(seed, poured_mix(seed), edit uses) }

  expect [1, 2, 3, 4].all(way => uses["way {way}"] >= 5)
  expect ["no_room", "pours", "neighbour"].all(reason => uses[reason] >= 100)
}

// Returns a rule of closely spaced bars on one face, in three zones, for a pier 1000 high.
fn close_bars(edit rng: random.Rng, name: Str, face: Str) -> Text {
  ends = [100 + rng.below(400), 450 + rng.below(400)].sorted() + [900 + rng.below(50)]
  zones = ends.map(end => "{[6, 16, 25, 32][rng.below(4)]} at {45 + rng.below(150)} to base+{end}")
  "horizontal {name}\n cover 50\n faces {face}\n  from base+60\n  {zones.join("\n  ")}"
}

// Returns the level and the diameter of each of a horizontal rule's bars, going up.
fn PierSchedule.levels_of(self, rule: Str) -> List<(Int, Int)> {
  @bars.filter(bar => bar.rule == rule).map(bar => {
    :horizontal(flat) = bar.place else panic("the rule is horizontal")
    (flat.level, Int(bar.diameter))
  })
}

test "a random pier's last notes are for just the close bars that were moved or added" {
  var rng = random.new(4), counts = Map<Text, Int>()
  for _ in 0..3000 {
    // In the thinner pier, the rules run into each other and get a note for that.
    rules = "{close_bars(edit rng, "b", "front")}\n{close_bars(edit rng, "a", "back")}"
    plan = "2000 x {[140, 2000][rng.below(2)]}"
    plain = "diameter 6 overlap 300\ndiameter 25 overlap 1250\n" + project_text(
      "pours {200 + rng.below(600)} projection 6500\n{rules}",
      "height 1000 base {plan} top {plan}",
    )
    cleared = plain.replace("projection 6500", "projection 6500 clear {1 + rng.below(30)}")
    pier = compile(project.read(cleared)).piers[0] catch e {
      expect e.message.contains("doesn't fit pier P1")
      continue
    }

    unmoved = compile(project.read(plain)).piers[0]

    notes = notes_of(cleared)
    var expected = notes.filter(note => not note.contains("room for concrete"))
    for rule in ["b", "a"] {
      (links, planned) = (pier.levels_of(rule), unmoved.levels_of(rule))
      for i in 1..links.size {
        (below, above) = (links[i - 1], links[i])
        space = (F64(above.0) - F64(above.1) / 2.0) - (F64(below.0) + F64(below.1) / 2.0)
        needed = F64(max(below.1, above.1))
        if planned.has(below) and planned.has(above) {
          if space < needed { counts.increment("close as written") }
        } else if space < needed {
          counts.increment(if below.1 == above.1 { "alike" } else { "unlike" })
          expected.push(
            "Note: bars of {rule} at levels {below.0} and {above.0} leave too little room for concrete."
          )
        } else if space == needed {
          counts.increment("just enough")
        }
      }
    }

    expect notes == expected
    expect not notes_of(plain).any(note => note.contains("room for concrete"))
  }

  expect ["alike", "unlike", "close as written", "just enough"].all(kind => counts[kind] >= 20)
}
