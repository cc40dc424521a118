import ./project
import ./samples { chain_on, project_text, square_pier, vertical }

fn rows_of(
  faces: Str,
  size: Str = square_pier,
  levels: Str = "base to top",
  rounding: Length = 1,
) -> List<Row> {
  file = project.read(project_text(vertical("v", faces, levels: levels), size))
  rule = file.designs["D"].rules[0]
  :vertical(layout) = rule.layout else panic("these tests have vertical rules")
  place(rule, layout, file.piers["P1"], rounding).rows
}

fn faces(names: Str, zone: Str = "32 at 900 to end", from: Str = "start") -> Text {
  chain_on(names, from, [zone])
}

fn described(row: Row) -> Text {
  row.bars
    .map(bar => {
      :vertical(upright) = bar.place else panic("these tests have vertical bars")
      "{upright.face.name} {upright.from_edge.bottom}/{upright.from_edge.top} d{bar.shape.diameter}"
    })
    .join(", ")
}

fn misfit(rule: Str, size: Str = square_pier, levels: Str = "base to top") -> Text {
  _ = rows_of(rule, size, levels) catch Misfit(e) { return e.reason }
  "none"
}

test "a ring has one bar in each corner" {
  [ring] = rows_of(faces("front right back left")) else panic("four faces make one row")
  expect ring.is_ring and ring.bars.size == 8
  expect described(ring).starts_with("front 100/100 d32, front 1000/1000 d32, right 100/100 d32")
}

test "a corner bar has the thicker diameter of its two faces" {
  expect rows_of(faces("left") + faces("front", "16 at 900 to end")).map(row => described(row)) == [
    "left 100/100 d32, left 1000/1000 d32, front 100/100 d32, front 1000/1000 d16, front 1900/1900 d16",
  ]
}

test "opposite faces are separate rows" {
  expect rows_of(faces("front back")).map(row => (row.bars.size, row.is_ring))
    == [(3, false), (3, false)]
}

test "three faces are one row, whose ends aren't beside each other" {
  [row] = rows_of(faces("front back left")) else panic("these faces make one row")
  expect not row.is_ring and row.bars.size == 7
  expect described(row).starts_with("back 100/100")
    and described(row).ends_with("front 1900/1900 d32")
}

test "bars fan out on a tapered face, and are cut to their true lengths" {
  [row] = rows_of(
    faces("front", "32 at 4000 to end"),
    "height 4000 base 8000 x 2000 top 2000 x 2000",
  ) else panic("one face makes one row")
  expect described(row) == "front 125/125 d32, front 4000/1000 d32, front 7875/1875 d32"
  expect row.bars.map(bar => bar.shape.cut_length()) == [5000, 4000, 5000]
}

test "a forbidden zone is measured along a leaning bar, after its hook" {
  rule = faces("front") + " no-overlaps base+400 to base+801\n start-hook 90 600 out"
  bar = rows_of(rule, "height 4000 base 8000 x 2000 top 2000 x 2000")[0].bars[0]
  expect bar.forbidden == [Span { start: 510 + 500, end: 510 + 1002 }]
}

test "a bar that starts in the footing has all of a forbidden zone, widened to round figures" {
  rule = faces("front") + " no-overlaps base+30 to base+2510"
  expect rows_of(rule, levels: "base-1200 to top")[0].bars[0].forbidden
    == [Span { start: 1230, end: 3710 }]
  expect rows_of(rule, levels: "base-1200 to top", rounding: 50)[0].bars[0].forbidden
    == [Span { start: 1200, end: 3750 }]
}

test "a vertical rule that doesn't fit the pier is refused" {
  expect misfit(faces("front"), levels: "base+5000 to top-5000") == "its levels meet or cross"
  expect misfit(faces("front"), "height 9000 base 2000 x 2000 top 2000 x 231")
    == "its cover leaves no room for its bars"
  expect misfit(faces("front", "32 at 900 to start+1801"))
    == "its zones go past a corner of the front face"
  expect misfit(faces("front") + faces("right", from: "start+31"))
    == "its bars run into each other near a corner"
  expect misfit(faces("front") + faces("right", from: "start+32")) == "none"
}

test "a rule is refused if it lacks room at only one end of a taper" {
  size = each(
    "height 9000 base 2000 x 2000 top 3000 x 2000",
    "height 9000 base 3000 x 2000 top 2000 x 2000",
  )
  for rule in [faces("front", "32 at 900 to start+1801"), faces("front", from: "end-1801")] {
    expect misfit(rule, size) == "its zones go past a corner of the front face"
    expect misfit(rule.replace("1801", "1800"), size) == "none"
  }

  expect misfit(faces("left"), size.replace("base 2000", "base 231").replace("top 2000", "top 231"))
    == "its cover leaves no room for its bars"
}

test "bars go past an end only by a distance that's measured from that end" {
  expect misfit(faces("front"), levels: "top-10001 to top")
    == "it reaches level -1, outside the pier"
  expect misfit(faces("front"), levels: "top-10000 to top") == "none"
  expect misfit(faces("front"), levels: "base to middle+5001")
    == "it reaches level 10001, outside the pier"
}

test "a joint is widened along a leaning bar, and the level above it is rounded down" {
  rule = faces("front") + " start-hook 90 600 out\npours 1500 projection 1010"
  bar = rows_of(rule, "height 4000 base 8000 x 2000 top 2000 x 2000", rounding: 50)[0].bars[0]

  // The bar is 5000 long, so the joints are at 1875 and 3750, and the first limit is at 3137.5.
  expect bar.pour_limits == PourLimits {
    joints: [
      Span { start: 510 + 1850, end: 510 + 1900 },
      Span { start: 510 + 3750, end: 510 + 3750 },
    ],
    ceilings: [Ceiling { before: 510 + 1900, end: 510 + 3100 }],
  }
}
