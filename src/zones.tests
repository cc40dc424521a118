import ./outline { Mistake }

fn chain_of(lines: [Str], direction: Direction = :up) -> Chain {
  sizes =
    Map.of([12, 16], diameter => (Length(diameter), BarSize { diameter, overlap: 800, bends: [] }))
  steel = Steel { stock: 12_000, stagger: 0, rounding: 1, sizes }
  read_chain(outline.read(lines.join("\n")), direction, steel)
}

test "boundaries are measured from the base, the middle or the top" {
  chain = chain_of(["from base-50", "16 at 100 to middle+10", "12 at 200 to top-50"])
  expect chain.boundaries.map(offset => offset.along(9000)) == [-50, 4510, 8950]
  expect chain.zones.map(zone => (zone.size.diameter, zone.spacing)) == [(16, 100), (12, 200)]
  expect chain.thickest() == 16
}

test "zones that are written from the top down are the same zones" {
  expect chain_of(["from top", "12 at 200 to base+900", "16 at 100 to base"])
    == chain_of(["from base", "16 at 100 to base+900", "12 at 200 to top"])
}

test "a zone that doubles back is refused" {
  expect chain_of([
    "from base",
    "16 at 100 to base+900",
    "16 at 150 to base+800",
    "12 at 200 to top",
  ]) fails Mistake { line: 3, .. }
  expect chain_of([
    "from top",
    "16 at 100 to top+900",
    "16 at 150 to base+800",
    "12 at 200 to base",
  ]) fails Mistake { line: 2, .. }
}

test "unknown diameters and places are refused" {
  expect chain_of(["from base", "20 at 100 to top"]) fails Mistake { line: 2, .. }
  expect chain_of([
    "from base",
    "16 at 100 to {each("top50", "top+", "50", "end", "top--5")}",
  ]) fails Mistake { line: 2, .. }
  expect chain_of(["from base", "16 at 100 to end"], :across) fails Mistake { line: 1, .. }
}
