import ./project
import ./samples { project_text }

fn outcome(first: Str, second: Str) -> Text {
  file = project.read(project_text("{first}\n{second}"))
  _ = place(file.designs["D"], file.piers["P1"], 1) catch e { return e.message }
  "placed"
}

fn horizontal(name: Str, from: Str, to: Str, faces: Str = "front", cover: Int = 50) -> Text {
  "horizontal {name}\n cover {cover}\n faces {faces}\n  from {from}\n  16 at 200 to {to}"
}

fn vertical(name: Str, faces: Str, levels: Str = "base to top", cover: Int = 84) -> Text {
  "vertical {name}\n cover {cover}\n levels {levels}\n faces {faces}\n  from start\n  32 at 200 to end"
}

test "two rules can't both put a bar on the boundary between their zones" {
  lower = horizontal("lower", "base", "base+2000")
  expect outcome(lower, horizontal("upper", "base+2000", "top", "left front"))
    == "upper doesn't fit pier P1: it doubles a bar of lower, at level 2000"
  expect outcome(lower, horizontal("upper", "base+2015", "top")).contains("doubles")
  expect outcome(horizontal("all", "base", "top"), horizontal("extra", "base+400", "base+500"))
    .contains("at level 400")
}

test "bars may lie against each other, or on different faces" {
  lower = horizontal("lower", "base", "base+2000")
  expect outcome(lower, horizontal("upper", "base+2016", "top")) == "placed"
  expect outcome(lower, horizontal("inner", "base", "top", cover: 66)) == "placed"
  expect outcome(lower, horizontal("other", "base", "top", "back")) == "placed"
  expect outcome(lower, vertical("main", "front")) == "placed"
}

test "two rules can't both put a bar in a corner" {
  expect outcome(vertical("a", "front"), vertical("b", "left"))
    == "b doesn't fit pier P1: it doubles a bar of a, at front 100"
  expect outcome(vertical("a", "front"), vertical("b", "back")) == "placed"
  expect outcome(vertical("a", "front"), vertical("b", "front", cover: 116)) == "placed"
  expect outcome(vertical("a", "front", "base to middle"), vertical("b", "front", "middle to top"))
    == "placed"
}
