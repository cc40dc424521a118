// Spacing zones as the engineer writes them: measured from the ends, so that they fit any pier.
import ./outline { Block }
import ./steel { BarSize, Steel }
import ./units { Length, max_length }

// The way that distances are measured, and the words for the two ends.
pub table Direction | start: Str | end: Str {
  up                | "base"     | "top"
  across            | "start"    | "end"
}

pub type Anchor = start | middle | end

// A place such as "top-1500".
pub data Offset { anchor: Anchor, distance: Int }

// Each anchor is half of the length on from the one before.
pub spec fn Offset.place_on(self, length: Int) -> Int { Int(@anchor) * length / 2 + @distance }

pub fn Offset.along(self, length: Int) -> Int {
  claim result == @place_on(length)

  match @anchor {
    :start => @distance
    :middle => length / 2 + @distance
    :end => length + @distance
  }
}

// Whether this comes first on any pier that's large enough.
pub fn Offset.is_before(self, other: Offset) -> Bool {
  (Int(@anchor), @distance) < (Int(other.anchor), other.distance)
}

pub data Zone { size: BarSize, spacing: Length }

// Zone i lies between boundaries i and i + 1, so two zones can't leave a gap or list one boundary
// twice. A chain always runs up or from the start of its face, whichever way it was written.
pub data Chain { boundaries: List<Offset>, zones: List<Zone> }
  where not zones.is_empty() and boundaries.size == zones.size + 1

pub fn Chain.spacings(self) -> List<Length> {
  claim result.size == @zones.size and every i, zone in @zones { result[i] == zone.spacing }

  @zones.map(zone => zone.spacing)
}

pub fn Chain.thickest(self) -> Length {
  claim every zone in @zones { zone.size.diameter <= result }
  claim any zone in @zones { zone.size.diameter == result }

  @zones.map(zone => zone.size.diameter).max() else panic("a chain has a zone")
}

pub fn read_offset(line: Block, word: Str, direction: Direction) -> Offset {
  (start, end) = (direction.start, direction.end)
  for (name, anchor) in [(start, Anchor.start), ("middle", :middle), (end, Anchor.end)] {
    rest = word.strip_prefix(name) else continue
    if rest.is_empty() { return Offset { anchor, distance: 0 } }
    if rest[0] is '+' | '-' {
      return Offset { anchor, distance: line.number(rest, -max_length, max_length) }
    }
  }

  fail line.mistake("'{word}' should be a place such as {start}+50, middle or {end}-50")
}

// Reads the lines under a block: "from PLACE", and then one for each zone.
pub fn read_chain(block: Block, direction: Direction, steel: Steel) -> Chain {
  lines = block.children()
  if lines.size < 2 {
    fail block.mistake("this needs a 'from' line and a zone under it")
  }

  ["from", first] = lines[0].leaf() else fail lines[0].expected("from PLACE")

  var boundaries: List<Offset> = [read_offset(lines[0], first, direction)], zones = List<Zone>()
  for line in lines[1..] {
    [diameter, "at", spacing, "to", end] =
      line.leaf() else fail line.expected("DIAMETER at SPACING to PLACE")
    size = steel.sizes.get(line.length(diameter))
      else fail line.mistake("no 'diameter' line gives the overlap for {diameter} mm bars")
    zones.push(Zone { size, spacing: line.length(spacing) })
    boundaries.push(read_offset(line, end, direction))
  }

  is_backward = boundaries[zones.size].is_before(boundaries[0])
  if is_backward {
    boundaries.reverse()
    zones.reverse()
  }

  for i in 1..boundaries.size {
    if boundaries[i].is_before(boundaries[i - 1]) {
      line = lines[if is_backward { lines.size - i } else { i }]
      fail line.mistake("this zone runs the opposite way to the others")
    }
  }

  Chain { boundaries, zones }
}
