import ./placing
import ./project
import ./samples { project_text, tall_pier, three_bars }

const wide = "height 200 base 4300 x 3100 top 4300 x 3100"

fn outcomes_of(design: Str, size: Str) -> List<Outcome> {
  file = project.read(project_text(design, size))
  row = placing.place(file.designs["D"], file.piers["P1"], 1)[0].rows[0]
  splice_row(row, nothing_taken(row), file.steel)
}

// Describes each bar by the legs of its pieces.
fn pieces_of(design: Str, size: Str) -> List<Text> {
  outcomes_of(design, size).map(outcome => match outcome {
    :spliced(spliced) => spliced.pieces.map(piece => "{piece.legs}").join(" ")
    :unresolved(obstacle) => obstacle.name
  })
}

const links = """
  horizontal links
    cover 50
    faces front right back left
      from base
      16 at 100 to top
    start-hook 135 160 in
    end-hook 135 160 in
  """

test "overlaps alternate between two levels" {
  expect pieces_of(three_bars, tall_pier) == ["[12000] [9500]", "[10000] [11500]", "[12000] [9500]"]
}

test "a bar takes an extra piece if that's the only way to stagger it" {
  expect pieces_of("no-overlaps base+8000 to base+10500\n{three_bars}", tall_pier)[..2]
    == ["[12000] [9500]", "[8000] [12000] [3000]"]
}

test "a bar with no room for an overlap is unresolved, and says why" {
  expect pieces_of("no-overlaps base to base+10501\n{three_bars}", tall_pier)
    == ["no_room", "no_room", "no_room"]
  expect pieces_of("no-overlaps base to base+10500\n{three_bars}", tall_pier)
    == ["[12000] [9500]", "neighbour", "[12000] [9500]"]
}

test "the last bar of an odd ring is staggered from the first as well" {
  ring = "{three_bars}\n faces right back left\n  from start\n  32 at 1800 to end"
  starts = outcomes_of(ring, tall_pier).map(outcome => outcome.overlaps()[0].span.start)
  expect starts == [10_500, 8500, 10_500, 6500, 8500]
}

test "a link's overlap stays clear of its corners" {
  // The first overlap would have crossed the third corner, so it stops where that bend starts.
  expect pieces_of(links, wide)[..2]
    == ["[160, 4200, 3000, 4152] [848, 3000, 160]", "[160, 4200, 3000, 2852] [2148, 3000, 160]"]
}

test "overlaps are staggered round the corner that closes a link" {
  file = project.read(project_text(links, "height 100 base 1000 x 2100 top 1000 x 2100"))
  row = placing.place(file.designs["D"], file.piers["P1"], 1)[0].rows[0]

  // The first link's overlap ends 630 short of that corner. The second's could only be just past
  // it.
  outcomes = splice_row(row, nothing_taken(row), Steel { ..file.steel, stock: 6000, stagger: 3000 })
  expect outcomes[0].overlaps() == [Overlap { run: 3, span: Span { start: -430, end: 370 } }]
  expect outcomes[1] == :unresolved(:neighbour)
}

test "a long link in a forbidden zone is unresolved, and a short one needs no overlap" {
  expect pieces_of("no-overlaps base to top\n{links}", wide).all(pieces => pieces == "no_room")
  expect pieces_of("no-overlaps base to top\n{links}", tall_pier)[0]
    == "[160, 1900, 1900, 1900, 1900, 160]"
}

test "fanned bars are resolved in a window that only holds two levels of overlaps" {
  zones = "no-overlaps base to base+7000\nno-overlaps base+11000 to top"
  fan = three_bars.replace("900", "400")
  expect outcomes_of("{zones}\n{fan}", "height 18000 base 4000 x 2000 top 2000 x 2000")
    .all(outcome => outcome is :spliced(_))
}

test "bars of two diameters are resolved in a window that only holds two levels of overlaps" {
  zones = "no-overlaps base to base+7500\nno-overlaps base+11000 to top"
  mixed = three_bars.replace(
    "32 at 900 to end",
    "32 at 450 to start+450\n  16 at 300 to end-450\n  32 at 450 to end",
  )
  expect outcomes_of("{zones}\n{mixed}", "height 18000 base 2000 x 2000 top 2000 x 2000")
    .all(outcome => outcome is :spliced(_))
}

test "horizontal bars give up long last pieces, if that resolves them" {
  file = project.read(project_text(links.replace(" right back left", ""), wide))
  row = placing.place(file.designs["D"], file.piers["P1"], 1)[0].rows[0]

  // The bars are 4540 long. A last piece of 1600 would leave no room below for the next overlap.
  outcomes = splice_row(row, nothing_taken(row), Steel { ..file.steel, stock: 4400, stagger: 2200 })
  expect outcomes.map(outcome => outcome.overlaps().map(overlap => overlap.span.start))
    == [[1252], [-1748], [1252]]
}

const one_bar = three_bars.replace("to end", "to start")

fn pier_of_height(height: Int) -> Text { tall_pier.replace("20000", "{height}") }

test "an overlap may touch a joint from either side, but not cross it" {
  (pour, pieces) = each(
    (10_500, "[12000] [9500]"),
    (10_501, "[10501] [10999]"),
    (11_999, "[11999] [9501]"),
    (12_000, "[12000] [9500]"),
  )
  expect pieces_of("pours {pour} projection 12000\n{one_bar}", tall_pier) == [pieces]
}

test "a bar shorter than the stock is divided if it would rise past the projection" {
  design = "pours 3000 projection 5000\n{one_bar}"
  expect pieces_of(design, pier_of_height(8000)) == ["[8000]"]
  expect pieces_of(design, pier_of_height(8001)) == ["[6000] [3501]"]
}

test "hooks count neither for a piece's pour nor against the projection" {
  design = "pours 3000 projection 5000\n{one_bar}\n start-hook 90 600 out\n end-hook 90 500 in"
  expect pieces_of(design, pier_of_height(8000)) == ["[600, 8000, 500]"]
  expect pieces_of(design, pier_of_height(8001)) == ["[600, 6000] [3501, 500]"]
}

test "a piece in the footing is limited from the base, and one in the cap isn't limited" {
  (levels, pieces) = each(
    ("base-500 to base+1500", "[2000]"),
    ("base-500 to base+1501", "[2000] [1501]"),
    ("top to top+9000", "[9000]"),
    ("top-1 to top+9000", "[1501] [9000]"),
  )
  design = "pours 3000 projection 1500\n{one_bar.replace("base to top", levels)}"
  expect pieces_of(design, tall_pier) == [pieces]
}

test "the pours are blamed only for a bar that could be made without them, and not with them" {
  expect pieces_of("pours 4500 projection 1499\n{three_bars}", tall_pier) == ["pours"; 3]
  expect pieces_of("pours 1499 projection 9000\n{three_bars}", tall_pier) == ["pours"; 3]
  expect pieces_of("pours 1499 projection 9000\nno-overlaps base to top\n{three_bars}", tall_pier)
    == ["no_room"; 3]
  expect pieces_of("pours 4500 projection 1500\n{three_bars}", pier_of_height(9000))
    == ["[6000] [4500]", "neighbour", "[6000] [4500]"]
}

test "horizontal bars are divided as they are without pours" {
  expect pieces_of("pours 100 projection 1\n{links}", wide) == pieces_of(links, wide)
}
