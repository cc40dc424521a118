// Draws small piers with several rules, and writes them as project files. It uses none of the
// program's code.
import random
import ./concrete_model { Concrete, Pouring, face_names }
import ./random_choices { one_of, random_pouring }

// The figures are about a tenth of the usual ones, so that a model can try every millimetre.
pub const stock = 1200

pub fn overlap_of(diameter: Int) -> Int { 70 + 5 * diameter }

const diameters = [6, 10, 16]

// A vertical rule's chain stops `margins` short of each face's corners, and has two zones.
pub data Rule {
  is_vertical: Bool,
  cover: Int,
  faces: List<Int>,
  levels: [Int; 2],
  margins: [Int; 2],
  diameters: [Int; 2],
  spacings: [Int; 2],
  has_hook: Bool,
}

// The steel that's before the bar's first leg along a face.
pub fn Rule.hook_steel(self) -> Int {
  if @has_hook { 100 - 9 } else { 0 }
}

// Rule i is named r0, r1 and so on. A face is its position in `face_names`.
pub data Mix {
  stagger: Int,
  round: Int,
  pier: Concrete,
  forbidden: [Int; 2],
  rules: List<Rule>,
  pours: Pouring? = none,
}

// Round figures make ties: bars that just touch, or are exactly a spacing apart.
pub fn random_mix(seed: Int) -> Mix {
  var rng = random.new(u64(seed))
  height = 1250 + 10 * rng.below(one_of(edit rng, [5, 20, 180]))
  top = [400 + 20 * rng.below(20), one_of(edit rng, [110, 120, 130, 300, 400, 415])]
  taper = one_of(edit rng, [0, 0, 100, 500])
  lowest = one_of(edit rng, [0, 0, rng.below(height)])
  Mix {
    stagger: one_of(edit rng, [0, 45, 45, 200]),
    round: one_of(edit rng, [1, 1, 5, 25]),
    pier: Concrete {
      height,
      base: [top[0] + rng.below(taper + 1) - taper / 5, top[1] + rng.below(taper / 2 + 1)],
      top,
    },
    forbidden: [lowest, lowest + one_of(edit rng, [rng.below(900), 750 + rng.below(200)])],
    rules: List.filled_by(2 + rng.below(3), i => random_rule(edit rng, i, height, seed % 4)),
  }
}

// A third of these forbid little, so that it's the pours that are in the way.
pub fn poured_mix(seed: Int) -> Mix {
  var rng = random.new(u64(seed) + 1_000_000)
  mix = random_mix(seed)
  Mix {
    ..mix,
    forbidden: if seed % 3 == 0 { [0, rng.below(250)] } else { mix.forbidden },
    pours: random_pouring(edit rng, mix.pier.height, unit: 10),
  }
}

fn random_rule(edit rng: random.Rng, index: Int, height: Int, usual_face: Int) -> Rule {
  is_vertical = rng.below(3) > 0
  first_face = one_of(edit rng, [usual_face, rng.below(4)])
  var faces = List.filled_by(one_of(edit rng, [1, 1, 2, 3, 4]), i => (first_face + i) % 4)
  if is_vertical and faces.size == 3 and rng.below(2) == 0 { _ = faces.remove(1) }

  // Some rules end at the middle of the pier, where others start.
  levels = [
    one_of(edit rng, [0, 0, -50, rng.below(200), height / 2]),
    one_of(edit rng, [height, height, height - rng.below(400), height / 2]),
  ]
  Rule {
    is_vertical,
    cover: one_of(edit rng, [20, 20, 20, 30, if is_vertical { 20 } else { 35 + rng.below(40) }]),
    faces,
    levels: if levels[0] == levels[1] { [0, height] } else { levels },
    margins: [20 * index + one_of(edit rng, [0, 0, 10]), 20 * index + rng.below(2) * rng.below(20)],
    diameters: [one_of(edit rng, diameters), one_of(edit rng, diameters)],
    spacings: [one_of(edit rng, [60, 100, 100, 150]), one_of(edit rng, [60, 100, 100, 300])],
    has_hook: rng.below(4) == 0,
  }
}

fn level_text(level: Int) -> Text {
  if level < 0 { "base{level}" } else { "base+{level}" }
}

fn Rule.text(self, name: Str) -> Text {
  (bottom, top) = (level_text(@levels[0]), level_text(@levels[1]))
  (kind, from, middle, to) = if @is_vertical {
    ("vertical", "start+{@margins[0]}", "middle+{@margins[0] / 2}", "end-{@margins[1]}")
  } else {
    ends = [@levels[0] + @margins[0], @levels[1] - @margins[1]]
    ("horizontal", level_text(ends[0]), level_text(ends.sum() / 2), level_text(ends[1]))
  }

  var text = " {kind} {name}\n  cover {@cover}\n"
  if @is_vertical { text.add("  levels {bottom} to {top}\n") }
  if @has_hook { text.add("  start-hook 90 100 in\n") }
  text.add("  faces {@faces.map(face => face_names[face]).join(" ")}\n   from {from}\n")
  text.add("   {@diameters[0]} at {@spacings[0]} to {middle}\n")
  text + "   {@diameters[1]} at {@spacings[1]} to {to}\n"
}

pub fn Mix.text(self) -> Text {
  var text = "stock {stock}\nstagger {@stagger}\nround {@round}\n"
  for diameter in diameters {
    text.add("diameter {diameter} overlap {overlap_of(diameter)}\n bend 90 radius 4 allowance -9\n")
  }

  text.add("design D\n no-overlaps base+{@forbidden[0]} to base+{@forbidden[1]}\n")
  for i, rule in @rules { text.add(rule.text("r{i}")) }
  text + @pier.text(@pours)
}
