// Draws piers with one vertical and one horizontal rule, and writes them as project files.
// It uses none of the program's code.
import random
import ./concrete_model { Concrete, Pouring, face_names }
import ./random_choices { is_heads, one_of, random_pouring }

const diameters = [16, 25, 32]
const angles = [90, 135, 180]

pub fn overlap_of(diameter: Int) -> Int {
  if diameter == 16 { 800 } else if diameter == 25 { 1205 } else { 1500 }
}

pub fn allowance_of(diameter: Int, angle: Int) -> Int {
  match (angle.abs(), diameter) {
    (180, _) => 2 * diameter
    (135, _) => 10
    (_, 16) => -30
    (_, 25) => -61
    else => -90
  }
}

// Each bend has its own radius, so that one can't be printed for another unnoticed.
pub fn radius_of(diameter: Int, angle: Int) -> Int { diameter * angle.abs() / 45 }

// A distance from the start, the middle or the end, which are 0, 1 and 2 halves of the way along.
pub data Spot { halves: Int, distance: Int = 0 }

pub fn Spot.on(self, length: Int) -> Int { length * @halves / 2 + @distance }

pub data Zone { diameter: Int, spacing: Int }
pub data Chain { spots: List<Spot>, zones: List<Zone>, is_backward: Bool = false }

pub fn Chain.thickest(self) -> Int {
  @zones.map(zone => zone.diameter).max() else panic("a chain has a zone")
}

// The angle is negative if the hook turns out.
pub data Hook { angle: Int, length: Int }

// The hooks are at the bar's bottom and top, or left and right, whichever way it's written.
pub data Rule {
  cover: Int,
  hooks: [Hook?; 2],
  forbidden: List<(Spot, Spot)> = [],
  is_backward: Bool = false,
}

// A face is its position in `face_names`.
pub data Site {
  stock: Int = 12_000,
  stagger: Int = 500,
  round: Int = 1,
  pier: Concrete,
  forbidden: List<(Spot, Spot)>,
  main: Rule,
  levels: (Spot, Spot),
  across: Map<Int, Chain>,
  links: Rule,
  link_faces: List<Int>,
  up: Chain,
  pours: Pouring? = none,
}

fn from_start(distance: Int) -> Spot { Spot { halves: 0, distance } }

fn from_end(distance: Int) -> Spot { Spot { halves: 2, distance } }

// Returns a pier with a ring of vertical bars from base to top, and closed links.
pub fn usual_site(seed: Int) -> Site {
  var rng = random.new(u64(seed))
  height = 2000 + rng.below(if seed % 4 == 0 { 4000 } else { 40_000 })
  top = [1200 + rng.below(5000), 1200 + rng.below(2500)]
  base = [top[0] - 200 + rng.below(900), top[1] - 200 + rng.below(600)]
  var forbidden = List<(Spot, Spot)>()
  for _ in 0..rng.below(4) {
    bottom = rng.below(height)
    forbidden.push((from_start(bottom), from_start(bottom + rng.below(9000))))
  }

  up = usual_chain(edit rng, 3000, 16)
  across = usual_chain(edit rng, 900, 32)
  Site {
    pier: Concrete { height, base, top },
    forbidden,
    main: Rule { cover: 84, hooks: [Hook { angle: -90, length: 600 }, none] },
    levels: (from_start(0), from_end(0)),
    across: Map.of([0, 1, 2, 3], face => (face, across)),
    links: Rule { cover: 50, hooks: [Hook { angle: 135, length: 160 }; 2], is_backward: true },
    link_faces: [0, 1, 2, 3],
    up,
  }
}

// Returns a chain with a zone at each end, and one of 16 mm bars between them.
fn usual_chain(edit rng: random.Rng, longest: Int, end_diameter: Int) -> Chain {
  end_zone = 100 + rng.below(longest)
  Chain {
    spots: [from_start(0), from_start(end_zone), from_end(-end_zone), from_end(0)],
    zones: [
      Zone { diameter: end_diameter, spacing: 200 + rng.below(200) },
      Zone { diameter: 16, spacing: 200 + rng.below(800) },
      Zone { diameter: end_diameter, spacing: 200 + rng.below(200) },
    ],
  }
}

// Returns a pier in which all that a design can say is drawn too. Its rules always have room.
pub fn varied_site(seed: Int) -> Site {
  var rng = random.new(u64(seed) + 1_000_000)
  usual = usual_site(seed)
  var across = Map<Int, Chain>()
  (first_face, face_set) = (rng.below(4), 1 + rng.below(15))
  for face in first_face..first_face + 4 {
    if (face_set >> (face % 4)) % 2 == 0 and seed % 5 != 0 { continue }
    (start, end) = (one_of(edit rng, [0, 0, 0, 120]), one_of(edit rng, [0, 0, 0, -75]))
    across[face % 4] = varied_chain(edit rng, from_start(start), from_end(end), 900)
  }

  link_faces = List.filled_by(1 + rng.below(4), i => (first_face + i) % 4)
  (lowest, highest) = (from_start(rng.below(500) - 300), from_end(300 - rng.below(500)))
  Site {
    ..usual,
    stock: one_of(edit rng, [6000, 9001, 12_000]),
    stagger: one_of(edit rng, [0, 333, 500]),
    round: one_of(edit rng, [1, 5, 25, 100]),
    forbidden: varied_zones(edit rng, usual.pier.height),
    main: varied_rule(edit rng, usual.pier.height, sides: [1, -1], may_be_backward: true),
    levels: (from_start(rng.below(2000) - 1500), from_end(1200 - rng.below(1700))),
    across,
    // A link on one face starts at the left, however it's written.
    links: varied_rule(
      edit rng,
      usual.pier.height,
      sides: [1],
      may_be_backward: link_faces.size > 1,
    ),
    link_faces,
    up: varied_chain(edit rng, lowest, highest, 3000),
  }
}

pub fn poured_site(seed: Int) -> Site {
  var rng = random.new(u64(seed) + 2_000_000)
  site = varied_site(seed)
  Site { ..site, pours: random_pouring(edit rng, site.pier.height, unit: 100) }
}

// Half of these have joints just where they're awkward: by boundaries, the base and the top.
pub fn cleared_site(seed: Int) -> Site {
  var rng = random.new(u64(seed) + 3_000_000)
  site = varied_site(seed)
  var pours = random_pouring(edit rng, site.pier.height, unit: 100)
  pours.clearance = one_of(edit rng, [1, 40, 40, 1 + rng.below(200)])
  if is_heads(edit rng) {
    targets = site.up.spots.map(spot => spot.on(site.pier.height)) + [0, site.pier.height]
    near = List.filled_by(6, _ => one_of(edit rng, targets) + rng.below(400) - 200)
    pours.own_joints = Set.of(near.filter(level => 0 < level < site.pier.height)).keys()
  }

  Site { ..site, pours }
}

fn varied_rule(edit rng: random.Rng, height: Int, sides: [Int], may_be_backward: Bool) -> Rule {
  var rule = Rule {
    cover: 30 + rng.below(60),
    hooks: [none, none],
    forbidden: varied_zones(edit rng, height),
    is_backward: may_be_backward and is_heads(edit rng),
  }

  for end in 0..2 {
    angle = one_of(edit rng, sides) * one_of(edit rng, angles)
    if is_heads(edit rng) {
      rule.hooks[end] = Hook { angle, length: 200 + rng.below(600) }
    }
  }

  rule
}

// These may be upside down, be a single level, or reach past the ends of the bars.
fn varied_zones(edit rng: random.Rng, height: Int) -> List<(Spot, Spot)> {
  var zones = List<(Spot, Spot)>()
  for _ in 0..rng.below(3) {
    level = rng.below(height + 3000) - 1500
    other = if rng.below(8) == 0 { level } else { level + rng.below(8000) - 4000 }
    zones.push((spot_at(level, rng.below(3), height), spot_at(other, rng.below(3), height)))
  }

  zones
}

fn spot_at(level: Int, halves: Int, height: Int) -> Spot {
  Spot { halves, distance: level - height * halves / 2 }
}

// Round distances make some boundaries meet, and on a small pier others cross.
fn varied_chain(edit rng: random.Rng, first: Spot, last: Spot, longest: Int) -> Chain {
  var spots: List<Spot> = [first, last], zones = List<Zone>()
  for _ in 0..rng.below(4) {
    distance = rng.below(longest).round_up(one_of(edit rng, [1, 300]))
    spots.push(match rng.below(3) {
      0 => from_start(first.distance + distance)
      1 => Spot { halves: 1, distance: distance - longest / 3 }
      else => from_end(last.distance - distance)
    })
  }

  spots.sort_by(spot => (spot.halves, spot.distance))
  for _ in 1..spots.size {
    zones.push(Zone { diameter: one_of(edit rng, diameters), spacing: 200 + rng.below(500) })
  }

  Chain { spots, zones, is_backward: is_heads(edit rng) }
}

const upward: List<Text> = ["base", "middle", "top"]
const sideways: List<Text> = ["start", "middle", "end"]

fn Spot.text(self, names: [Text] = upward) -> Text {
  "{names[@halves]}{if @distance < 0 { "" } else { "+" }}{@distance}"
}

fn Chain.text(self, names: [Text]) -> Text {
  spots = if @is_backward { @spots.reversed() } else { @spots }
  var text = "   from {spots[0].text(names)}\n"
  for i, zone in if @is_backward { @zones.reversed() } else { @zones } {
    text.add("   {zone.diameter} at {zone.spacing} to {spots[i + 1].text(names)}\n")
  }

  text
}

fn forbidden_text(zones: [(Spot, Spot)], indent: Str) -> Text {
  zones.map(((from, to)) => "{indent}no-overlaps {from.text()} to {to.text()}\n").join("")
}

fn Rule.text(self) -> Text {
  var text = "  cover {@cover}\n{forbidden_text(@forbidden, "  ")}"
  for end, name in ["start", "end"] {
    hook = @hooks[if @is_backward { 1 - end } else { end }] else continue
    side = if hook.angle < 0 { "out" } else { "in" }
    text.add("  {name}-hook {hook.angle.abs()} {hook.length} {side}\n")
  }

  text
}

pub fn Site.text(self) -> Text {
  var text = "stock {@stock}\nstagger {@stagger}\nround {@round}\n"
  for diameter in diameters {
    text.add("diameter {diameter} overlap {overlap_of(diameter)}\n")
    for angle in angles {
      (radius, allowance) = (radius_of(diameter, angle), allowance_of(diameter, angle))
      text.add(" bend {angle} radius {radius} allowance {allowance}\n")
    }
  }

  text.add("design D\n{forbidden_text(@forbidden, " ")}")
  (from, to) = if @main.is_backward { (@levels.1, @levels.0) } else { @levels }
  text.add(" vertical main\n{@main.text()}  levels {from.text()} to {to.text()}\n")
  for face, chain in @across {
    text.add("  faces {face_names[face]}\n{chain.text(sideways)}")
  }

  faces = if @links.is_backward { @link_faces.reversed() } else { @link_faces }
  text.add(" horizontal links\n{@links.text()}")
  text.add("  faces {faces.map(face => face_names[face]).join(" ")}\n{@up.text(upward)}")
  text + @pier.text(@pours)
}
