// Makes up piers and their designs, and writes them as project files, for lists.tests to inspect.
// It uses none of the program's code.
import random

pub fn overlap_of(diameter: Int) -> Int {
  if diameter == 16 { 800 } else { 1500 }
}

pub fn allowance_of(diameter: Int, angle: Int) -> Int {
  if angle.abs() == 135 { 10 } else if diameter == 16 { -30 } else { -90 }
}

// Each bend has its own radius, so that one can't be printed for another unnoticed.
pub fn radius_of(diameter: Int, angle: Int) -> Int { diameter * angle.abs() / 45 }

pub const face_names: List<Text> = ["front", "right", "back", "left"]

// A distance from the start, the middle or the end, which are 0, 1 and 2 halves of the way along.
pub data Spot { halves: Int, distance: Int = 0 }

pub fn Spot.on(self, length: Int) -> Int { length * @halves / 2 + @distance }

pub data Zone { diameter: Int, spacing: Int }
pub data Chain { spots: List<Spot>, zones: List<Zone>, is_backward: Bool = false }

// The angle is negative if the hook turns out.
pub data Hook { angle: Int, length: Int }

// The hooks are at the bar's bottom and top, or left and right, whichever way it's written.
pub data Rule {
  cover: Int,
  hooks: [Hook?; 2],
  forbidden: List<(Spot, Spot)> = [],
  is_backward: Bool = false,
}

// A face is its position in `face_names`.
pub data Site {
  stock: Int = 12_000,
  stagger: Int = 500,
  round: Int = 1,
  height: Int,
  base: [Int; 2],
  top: [Int; 2],
  forbidden: List<(Spot, Spot)>,
  main: Rule,
  levels: (Spot, Spot),
  across: Map<Int, Chain>,
  links: Rule,
  link_faces: List<Int>,
  up: Chain,
}

fn from_start(distance: Int) -> Spot { Spot { halves: 0, distance } }

fn from_end(distance: Int) -> Spot { Spot { halves: 2, distance } }

// Returns a pier with a ring of vertical bars from base to top, and closed links.
pub fn usual_site(seed: Int) -> Site {
  var rng = random.new(u64(seed))
  height = 2000 + rng.below(if seed % 4 == 0 { 4000 } else { 40_000 })
  top = [1200 + rng.below(5000), 1200 + rng.below(2500)]
  base = [top[0] - 200 + rng.below(900), top[1] - 200 + rng.below(600)]
  var forbidden = List<(Spot, Spot)>()
  for _ in 0..rng.below(4) {
    bottom = rng.below(height)
    forbidden.push((from_start(bottom), from_start(bottom + rng.below(9000))))
  }

  up = usual_chain(edit rng, 3000, 16)
  across = usual_chain(edit rng, 900, 32)
  Site {
    height,
    base,
    top,
    forbidden,
    main: Rule { cover: 84, hooks: [Hook { angle: -90, length: 600 }, none] },
    levels: (from_start(0), from_end(0)),
    across: Map.of([0, 1, 2, 3], face => (face, across)),
    links: Rule { cover: 50, hooks: [Hook { angle: 135, length: 160 }; 2], is_backward: true },
    link_faces: [0, 1, 2, 3],
    up,
  }
}

// Returns a chain with a zone at each end, and one of 16 mm bars between them.
fn usual_chain(edit rng: random.Rng, longest: Int, end_diameter: Int) -> Chain {
  end_zone = 100 + rng.below(longest)
  Chain {
    spots: [from_start(0), from_start(end_zone), from_end(-end_zone), from_end(0)],
    zones: [
      Zone { diameter: end_diameter, spacing: 200 + rng.below(200) },
      Zone { diameter: 16, spacing: 200 + rng.below(800) },
      Zone { diameter: end_diameter, spacing: 200 + rng.below(200) },
    ],
  }
}

const upward: List<Text> = ["base", "middle", "top"]
const sideways: List<Text> = ["start", "middle", "end"]

fn Spot.text(self, names: [Text] = upward) -> Text {
  "{names[@halves]}{if @distance < 0 { "" } else { "+" }}{@distance}"
}

fn Chain.text(self, names: [Text]) -> Text {
  spots = if @is_backward { @spots.reversed() } else { @spots }
  var text = "   from {spots[0].text(names)}\n"
  for i, zone in if @is_backward { @zones.reversed() } else { @zones } {
    text.add("   {zone.diameter} at {zone.spacing} to {spots[i + 1].text(names)}\n")
  }

  text
}

fn forbidden_text(zones: [(Spot, Spot)], indent: Str) -> Text {
  zones.map(((from, to)) => "{indent}no-overlaps {from.text()} to {to.text()}\n").join("")
}

fn Rule.text(self) -> Text {
  var text = "  cover {@cover}\n{forbidden_text(@forbidden, "  ")}"
  for end, name in ["start", "end"] {
    hook = @hooks[if @is_backward { 1 - end } else { end }] else continue
    side = if hook.angle < 0 { "out" } else { "in" }
    text.add("  {name}-hook {hook.angle.abs()} {hook.length} {side}\n")
  }

  text
}

pub fn Site.text(self) -> Text {
  var text = "stock {@stock}\nstagger {@stagger}\nround {@round}\n"
  for diameter in [16, 32] {
    text.add("diameter {diameter} overlap {overlap_of(diameter)}\n")
    for angle in [90, 135] {
      (radius, allowance) = (radius_of(diameter, angle), allowance_of(diameter, angle))
      text.add(" bend {angle} radius {radius} allowance {allowance}\n")
    }
  }

  text.add("design D\n{forbidden_text(@forbidden, " ")}")
  (from, to) = if @main.is_backward { (@levels.1, @levels.0) } else { @levels }
  text.add(" vertical main\n{@main.text()}  levels {from.text()} to {to.text()}\n")
  for face, chain in @across {
    text.add("  faces {face_names[face]}\n{chain.text(sideways)}")
  }

  faces = if @links.is_backward { @link_faces.reversed() } else { @link_faces }
  text.add(" horizontal links\n{@links.text()}")
  text.add("  faces {faces.map(face => face_names[face]).join(" ")}\n{@up.text(upward)}")
  text + "pier P D height {@height} base {@base[0]} x {@base[1]} top {@top[0]} x {@top[1]}"
}
