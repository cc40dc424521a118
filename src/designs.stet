// A design: the rules for the bars of any pier, whatever its height and taper.
import ./outline { Block, Section }
import ./piers { Face, Pier }
import ./pours { Pouring, read_pouring }
import ./steel { Steel }
import ./units { Length, Span }
import ./zones { Chain, Offset, read_chain, read_offset }

pub data Design { name: Text, rules: List<Rule>, pouring: Pouring? }

pub data Rule {
  name: Text,
  line: Int?,
  cover: Length,  // from the surface of the concrete to the outside of the bars
  hooks: Hooks,
  no_overlaps: List<Band>,  // the design's and the rule's own
  layout: Layout,
}

// If a short pier turns a forbidden zone upside down, it still covers what's between its two ends.
pub fn Rule.forbidden_levels(self, pier: Pier) -> List<Span> {
  claim result.size == @no_overlaps.size and every i, band in @no_overlaps {
    result[i].start == band.lowest(pier) and result[i].end == band.highest(pier)
  }

  @no_overlaps.map(band => {
    (bottom, top) = (band.bottom.along(pier.height), band.top.along(pier.height))
    Span { start: min(bottom, top), end: max(bottom, top) }
  })
}

pub type Layout = horizontal(Horizontal) | vertical(Vertical)

// Each bar follows these faces anticlockwise, at a level that the chain gives.
pub data Horizontal { faces: List<Face>, chain: Chain }

// Each bar runs up from one level to another, at a place on a face that the face's chain gives.
pub data Vertical { levels: Band, chains: Map<Face, Chain> }

pub data Band { bottom: Offset, top: Offset }

pub spec fn Band.lowest(self, pier: Pier) -> Int {
  min(@bottom.place_on(pier.height), @top.place_on(pier.height))
}

pub spec fn Band.highest(self, pier: Pier) -> Int {
  max(@bottom.place_on(pier.height), @top.place_on(pier.height))
}

// The angle is positive if the hook turns into the pier, and negative if it turns out.
pub data Hook { angle: Int, length: Length }
pub data Hooks { start: Hook?, end: Hook? }

fn Hooks.swapped(self) -> Hooks { Hooks { start: @end, end: @start } }

pub fn read(block: Block, steel: Steel) -> Design {
  [_, name] = block.words else fail block.expected("design NAME")
  section = block.section(["no-overlaps", "pours", "horizontal", "vertical"])
  no_overlaps = read_no_overlaps(section)

  var rules = List<Rule>(), names = Set<Text>()
  for child in section.all(["horizontal", "vertical"]) {
    rule = read_rule(child, no_overlaps, steel)
    if names.has(rule.name) {
      fail child.mistake("there's already a rule named {rule.name}")
    }

    names.add(rule.name)
    rules.push(rule)
  }

  if rules.is_empty() { fail block.mistake("design {name} has no bars") }
  Design { name, rules, pouring: read_pouring(section.optional("pours")) }
}

// A rule that's written backward is turned round here, so it gives exactly the same pieces.
fn read_rule(block: Block, no_overlaps: [Band], steel: Steel) -> Rule {
  [kind, name] = block.words else fail block.expected("{block.words[0]} NAME")
  is_vertical = kind == "vertical"
  var keywords: List<Str> = ["cover", "faces", "start-hook", "end-hook", "no-overlaps"]
  if is_vertical { keywords.push("levels") }
  section = block.section(keywords)

  (layout, is_backward) = if is_vertical {
    read_vertical(section, steel)
  } else {
    read_horizontal(section, steel)
  }

  hooks = Hooks {
    start: read_hook(section.optional("start-hook"), may_turn_out: is_vertical),
    end: read_hook(section.optional("end-hook"), may_turn_out: is_vertical),
  }

  Rule {
    name,
    line: block.line,
    cover: section.one("cover").setting(1),
    hooks: if is_backward { hooks.swapped() } else { hooks },
    no_overlaps: no_overlaps + read_no_overlaps(section),
    layout,
  }
}

// Also returns whether the faces were listed clockwise.
fn read_horizontal(section: Section, steel: Steel) -> (Layout, Bool) {
  block = section.one("faces")
  var faces = read_faces(block)
  is_backward = faces.size > 1 and faces[1] == faces[0].previous()
  if is_backward { faces.reverse() }
  for i in 1..faces.size {
    if faces[i] != faces[i - 1].next() {
      fail block.mistake("a horizontal bar has to follow the faces in order round the pier")
    }
  }

  (:horizontal(Horizontal { faces, chain: read_chain(block, :up, steel) }), is_backward)
}

// Also returns whether the levels were given from the top down.
fn read_vertical(section: Section, steel: Steel) -> (Layout, Bool) {
  var chains = Map<Face, Chain>()
  for block in section.one_or_more("faces") {
    for face in read_faces(block) {
      if chains.has(face) { fail block.mistake("the {face.name} face is given twice") }
      chains[face] = read_chain(block, :across, steel)
    }
  }

  (levels, is_backward) = read_band(section.one("levels"))
  (:vertical(Vertical { levels, chains }), is_backward)
}

fn read_faces(block: Block) -> List<Face> {
  var faces = List<Face>()
  for word in block.words[1..] {
    face =
      Face.from_name(word) else fail block.mistake("'{word}' should be front, right, back or left")
    if faces.has(face) { fail block.mistake("the {word} face is given twice") }
    faces.push(face)
  }

  if faces.is_empty() { fail block.expected("faces FACE...") }
  faces
}

// Also returns whether it was given from the top down.
fn read_band(line: Block) -> (Band, Bool) {
  [_, from, "to", to] = line.leaf() else fail line.expected("{line.words[0]} PLACE to PLACE")
  first = read_offset(line, from, :up)
  second = read_offset(line, to, :up)
  if second.is_before(first) { return (Band { bottom: second, top: first }, true) }
  (Band { bottom: first, top: second }, false)
}

fn read_no_overlaps(section: Section) -> List<Band> {
  section.all(["no-overlaps"]).map(line => read_band(line).0)
}

fn read_hook(given: Block?, may_turn_out: Bool) -> Hook? {
  line = try given
  (angle, length, side) = match line.leaf() {
    [_, angle, length, "in"] => (angle, length, 1)
    [_, angle, length, "out"] if may_turn_out => (angle, length, -1)
    else => fail line.expected(
      "{line.words[0]} DEGREES LENGTH {if may_turn_out { "in|out" } else { "in" }}"
    )
  }

  Hook { angle: side * line.number(angle, 1, 180), length: line.length(length) }
}
