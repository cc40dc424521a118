import random
import ./concrete_model { Concrete }
import ./project
import ./samples { project_text, square_pier }

const tapered = "height 1000 base 3000 x 2000 top 2800 x 1900"

fn bars_of(design: Str, size: Str = square_pier, rounding: Length = 1) -> List<Bar> {
  file = project.read(project_text(design, size))
  rule = file.designs["D"].rules[0]
  :horizontal(layout) = rule.layout else panic("these tests have horizontal rules")
  place(rule, layout, file.piers["P1"], rounding).rows[0].bars
}

fn misfit(design: Str, size: Str = square_pier) -> Text {
  _ = bars_of(design, size) catch Misfit(e) { return e.reason }
  "none"
}

const links = """
  horizontal links
    cover 50
    faces front right back left
      from base
      16 at 500 to top
    start-hook 135 160 in
    end-hook 135 200 in
  """

test "links shrink with the taper" {
  expect bars_of(links, tapered).map(bar => bar.shape.legs) == [
    [160, 2900, 1900, 2900, 1900, 200],
    [160, 2800, 1850, 2800, 1850, 200],
    [160, 2700, 1800, 2700, 1800, 200],
  ]
  expect bars_of(links, tapered)[0].shape.cut_length() == 9960 - 3 * 30 + 2 * 10
}

test "legs along faces are rounded down, so they keep their cover, and hooks aren't" {
  expect bars_of(links, tapered, 100)[1].shape.legs == [160, 2800, 1800, 2800, 1800, 200]
}

test "only a link on all four faces goes round the pier, and its hooks don't count" {
  expect bars_of(links, tapered).map(bar => bar.girth else 0) == [9480, 9180, 8880]
  expect bars_of(links.replace(" left", ""))[0].girth is none
}

test "the one bar on a boundary has the thicker diameter" {
  rule = "horizontal h\n cover 50\n faces front\n  from base\n  16 at 200 to base+200\n  32 at 200 to base+400\n  16 at 200 to base+600"
  expect bars_of(rule).map(bar => bar.shape.diameter) == [16, 32, 32, 16]
}

test "a bar is in a forbidden zone if any of its thickness is" {
  (zone, expected) = each(
    ("base+507 to top", [false, true, true]),
    ("base+508 to top", [false, false, true]),
    ("base+600 to top-600", [false, true, false]),
  )
  expect bars_of("no-overlaps {zone}\n{links}", tapered).map(bar => not bar.forbidden.is_empty())
    == expected
}

test "a horizontal rule that doesn't fit the pier is refused" {
  expect misfit(links.replace("to top", "to base+10001"))
    == "it reaches level 10001, outside the pier"
  expect misfit(links.replace("from base", "from top-10001"))
    == "it reaches level -1, outside the pier"
  expect misfit(links.replace("to top", "to top+500")) == "none"
  expect misfit(
    links.replace("from base", "from top+20000").replace("to top", "to top+21000"),
    tapered,
  ) == "the pier's taper can't be carried on to level 21000"
  expect misfit(links.replace("at 500", "at 15")) == "its zones leave no room for its bars"
  expect misfit(links.replace("135 160", "180 160"))
    == "diameter 16 has no allowance for a bend of 180"
  expect misfit(links.replace("cover 50", "cover 952"))
    == "a leg of 96 mm is too short for a 16 mm bar and its bends"
}

// Returns a design with a clearance of 40, and straight bars in these zones from level 1000.
fn cleared(zones: [Str]) -> Text {
  rule = "horizontal h\n cover 50\n faces front\n  from base+1000\n  {zones.join("\n  ")}"
  "pours 4500 projection 6500 clear 40\n{rule}"
}

fn with_joints(levels: [Int]) -> Text {
  "{square_pier}\n  joints {levels.map(level => "base+{level}").join(" ")}"
}

// Returns each bar's level and diameter, with a star if it's on a boundary.
fn layout_of(zones: [Str], joints: [Int]) -> Text {
  bars_of(cleared(zones), with_joints(joints))
    .map(bar => {
      level = bar.place.text().replace("level ", "")
      "{level}/{bar.shape.diameter}{if bar.is_on_boundary { "*" } else { "" }}"
    })
    .join(" ")
}

test "a boundary moves with its bar, so each gap keeps to the zone that it was in" {
  zones: List<Str> = ["32 at 200 to base+1200", "16 at 500 to base+2000"]
  expect layout_of(zones, [1210]) == "1000/32* 1154/32* 1600/16 2000/16*"
  expect layout_of(zones, [1000, 2000]) == "1056/32* 1200/32* 1600/16 2048/16*"
}

test "moved bars may touch, but a rule doesn't fit if they'd run into each other" {
  expect layout_of(["16 at 100 to base+1064"], [1000]) == "1048/16* 1064/16*"
  expect misfit(cleared(["16 at 100 to base+1063"]), with_joints([1000]))
    == "moving its bars clear of the joints crowds two of them, at levels 1048 and 1063"
  expect misfit(cleared(["16 at 100 to base+1030"]), with_joints([1000]))
    == "moving its bars clear of the joints crowds two of them, at levels 1048 and 1048"
}

test "a rule doesn't fit if a bar would move into a zone of thicker bars" {
  // The chain ends where it starts, so it's one bar, and the thick zone is past it.
  zones: List<Str> = ["16 at 100 to base+1040", "32 at 100 to base+1060", "16 at 100 to top-9000"]
  expect layout_of(zones, [1010]) == "962/16*"
  expect misfit(cleared(zones), with_joints([1000]))
    == "a bar that's moved clear of the joints, to level 1048, is too thin for its zone"
}

test "a bar is added if a move leaves a gap wider than the spacing, and only then" {
  zones: List<Str> = ["16 at 300 to base+1520"]
  expect layout_of(zones, [1252]) == "1000/16* 1300/16 1520/16*"
  expect layout_of(zones, [1253]) == "1000/16* 1151/16 1301/16 1520/16*"
  expect layout_of(zones, [1267]) == "1000/16* 1219/16 1370/16 1520/16*"
}

test "an added bar is clear of the joints, and has its zone's diameter" {
  expect layout_of(["16 at 100 to base+1200"], [1100]) == "1000/16* 1052/16 1148/16 1200/16*"
  expect layout_of(["32 at 300 to base+1300", "16 at 300 to base+1600"], [1310])
    == "1000/32* 1254/32* 1427/16 1600/16*"
}

test "an added bar goes between joints if it has to, at the higher of two levels" {
  expect layout_of(["16 at 250 to base+1250"], [1020, 1125, 1230]) == "972/16* 1173/16 1278/16*"
}

test "an added bar takes the nearer of two levels, even if its gap's middle isn't whole" {
  // The middle is 1150.5, and the clear levels are 48 from the joint on each side.
  zones: List<Str> = ["16 at 300 to base+1300"]
  expect layout_of(zones, [1151, 1253]) == "1000/16* 1103/16 1301/16*"
  expect layout_of(zones, [1150, 1253]) == "1000/16* 1198/16 1301/16*"
}

test "merged zones keep their closest spacing after a move" {
  zones: List<Str> = ["16 at 200 to base+1010", "16 at 500 to base+1600"]
  expect layout_of(zones, [1400]) == "1000/16* 1200/16 1324/16 1448/16 1600/16*"
}

test "a bar is added if a thin one's gap comes to reach into a zone of thicker bars" {
  zones: List<Str> = ["16 at 300 to base+1170", "32 at 300 to base+1190", "16 at 300 to base+1800"]
  expect layout_of(zones, [5000]) == "1000/32* 1266/32 1533/16 1800/16*"
  expect layout_of(zones, [1245, 1300]) == "1000/32* 1189/32 1361/32 1533/16 1800/16*"
}

test "a rule doesn't fit if a gap needs a bar, and has no room for one" {
  expect layout_of(["16 at 96 to base+1192"], [1096]) == "1000/16* 1048/16 1144/16 1192/16*"
  expect misfit(cleared(["16 at 95 to base+1190"]), with_joints([1048]))
    == "it needs a bar between levels 1000 and 1096, and there's no room clear of the joints"

  // The bar at 1100 moves up, and any that would do below the joint runs into the one at 1000.
  expect layout_of(["16 at 100 to base+1200"], [1064]) == "1000/16* 1016/16 1112/16 1200/16*"
  expect misfit(cleared(["16 at 100 to base+1200"]), with_joints([1063]))
    .starts_with("it needs a bar between levels 1000 and 1111")
}

// Returns how much concrete is left, on the level, between a bar and the cover of the opposite
// face. `depths` are between the two faces, at the base and the top of a pier 1000 high.
fn spare_depth(bar: Bar, cover: Int, depths: [Int; 2]) -> Int {
  :horizontal(flat) = bar.place else panic("these tests have horizontal bars")
  pier = Concrete { height: 1000, base: [2000, depths[0]], top: [2000, depths[1]] }
  (depth, level_cover) = (pier.width(1, flat.level), pier.inset(0, cover))
  depth - level_cover - bar.shape.diameter - level_cover
}

test "a rule on a thin pier is refused if a bar lacks its cover from the opposite face" {
  var rng = random.new(1), counts = Map<Text, Int>()
  for _ in 0..4000 {
    (cover, first, count) = (20 + rng.below(60), rng.below(4), [1, 1, 1, 2, 3, 4][rng.below(6)])
    faces = List.filled_by(count, i => Face.all[(first + i) % 4].name).join(" ")
    sizes = List.filled_by(2, _ => 16 + 16 * rng.below(2))
    last = ["top", "top-50", "top-90", "top+70"][rng.below(4)]
    design = [
      "pours 4500 projection 6500 clear {1 + rng.below(60)}",
      "horizontal h\n cover {cover}\n faces {faces}\n  from base+{rng.below(100)}",
      "  {sizes[0]} at 400 to middle\n  {sizes[1]} at 400 to {last}",
    ].join("\n")
    joints = "\n  joints base+{1 + rng.below(150)} top-{1 + rng.below(150)}"

    // The bars' levels and diameters don't depend on the pier's plan.
    bars = bars_of(design, "height 1000 base 2000 x 2000 top 2000 x 2000{joints}")
    thinnest = 2 * cover + rng.below(40)
    var depths = [thinnest, thinnest + rng.below([1, 50, 800][rng.below(3)])]
    if rng.below(2) == 0 { depths.reverse() }
    plans = depths.map(depth => if first % 2 == 0 { "2000 x {depth}" } else { "{depth} x 2000" })
    reason = misfit(design, "height 1000 base {plans[0]} top {plans[1]}{joints}")

    // A bar that turns a corner may also be refused for a leg that's too short.
    spare = bars.map(bar => spare_depth(bar, cover, depths)).min() else panic("there are bars")
    if spare < 0 { expect reason != "none" } else if count == 1 { expect reason == "none" }
    if count == 1 { counts.increment("{spare.clamp(-2, 1)}") }
  }

  expect ["-2", "-1", "0", "1"].all(spare => counts[spare] >= 20)
}
