// The project's own figures for its steel. The program assumes none of them.
import ./outline { Block, Section }
import ./shapes { Bend }
import ./units { Length, max_length }

pub data Steel {
  stock: Length,
  stagger: Size,     // the clear distance between the overlaps of neighbouring bars
  rounding: Length,  // legs that follow the concrete are rounded down to a multiple of this
  sizes: Map<Length, BarSize>,
}

pub data BarSize { diameter: Length, overlap: Length, bends: List<Bend> }

pub fn read(file: Section) -> Steel {
  var sizes = Map<Length, BarSize>()
  for block in file.all(["diameter"]) {
    size = read_size(block)
    if sizes.has(size.diameter) {
      fail block.mistake("diameter {size.diameter} is given twice")
    }

    sizes[size.diameter] = size
  }

  Steel {
    stock: file.one("stock").setting(1),
    stagger: file.one("stagger").setting(0),
    rounding: if file.optional("round") is some(block) { block.setting(1) } else { 1 },
    sizes,
  }
}

fn read_size(block: Block) -> BarSize {
  [_, diameter, "overlap", overlap] =
    block.words else fail block.expected("diameter MILLIMETRES overlap MILLIMETRES")
  var size = BarSize { diameter: block.length(diameter), overlap: block.length(overlap), bends: [] }
  for line in block.children() {
    bend = read_bend(line, size.diameter)
    if size.bend(bend.angle) is not none { fail line.mistake("bend {bend.angle} is given twice") }
    size.bends.push(bend)
  }

  size
}

fn read_bend(line: Block, diameter: Length) -> Bend {
  ["bend", angle, "radius", radius, "allowance", allowance] =
    line.leaf() else fail line.expected("bend DEGREES radius MILLIMETRES allowance MILLIMETRES")
  inside = line.length(radius)

  // Each leg includes the outside radius, and a bend that saved both would have no steel in it.
  Bend {
    angle: line.number(angle, 1, 180),
    radius: inside,
    allowance: line.number(allowance, 1 - 2 * (inside + diameter), max_length),
  }
}

// Returns the bend of this angle to either side, if the project gives its allowance.
pub fn BarSize.bend(self, angle: Int) -> Bend? {
  bend = try @bends.first_where(bend => bend.angle == angle.abs())
  Bend { ..bend, angle }
}
