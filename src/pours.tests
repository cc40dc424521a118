import ./outline { Mistake }
import ./project
import ./samples { project_text }

const ties = "horizontal ties\n cover 50\n faces front\n  from base\n  16 at 5000 to top"
const usual = "pours 3000 projection 5000"

// The design's line is line 9, and what's under the pier starts at line 16.
fn pours_of(line: Str, height: Int, under_pier: Str = "") -> Pours? {
  size = "height {height} base 1000 x 1000 top 1000 x 1000\n  {under_pier}"
  project.read(project_text("{line}\n{ties}", size)).piers["P1"].pours
}

fn mistake_in(line: Str, under_pier: Str = "") -> Text {
  _ = pours_of(line, 9000, under_pier) catch Mistake(e) { return "{e.line else 0}: {e.message}" }
  "none"
}

test "there are joints at the base, at every pour's height short of the top, and at the top" {
  expect pours_of(usual, 9000) == Pours { joints: [0, 3000, 6000, 9000], projection: 5000 }
  expect pours_of(usual, 9001)?.joints == [0, 3000, 6000, 9000, 9001]
  expect pours_of(usual, 2999)?.joints == [0, 2999]
  expect pours_of("pours 1 projection 1", 3)?.joints == [0, 1, 2, 3]
  expect pours_of("", 9000) is none
}

test "a pier's own joints replace those between its base and top, in any order" {
  expect pours_of(usual, 9000, "joints top-1 base+1 middle")
    == Pours { joints: [0, 1, 4500, 8999, 9000], projection: 5000 }
}

test "a design has at most one line of pours, with both numbers at least 1" {
  expect mistake_in("pours 3000")
    == "9: expected: pours MILLIMETRES projection MILLIMETRES [clear MILLIMETRES]"
  expect mistake_in(each("pours 0 projection 1", "pours 1 projection 0"))
    == "9: '0' should be a whole number from 1 to 1000000"
  expect mistake_in("{usual}\n{usual}") == "10: 'pours' is given twice"
}

test "a line of pours may end with a clearance, which holds for a pier's own joints too" {
  expect pours_of("{usual} clear 1", 9000)?.clearance == 1
  expect pours_of("{usual} clear 40", 9000, "joints middle")
    == Pours { joints: [0, 4500, 9000], projection: 5000, clearance: 40 }
}

test "a wrong clearance is refused by its line's number" {
  word = each("0", "-40", "4.5", "1000001", "x")
  expect mistake_in("{usual} clear {word}")
    == "9: '{word}' should be a whole number from 1 to 1000000"
  for ending in ["clear", "40", "clearance 40", "clear 40 40", "clear 40 clear 40"] {
    expect mistake_in("{usual} {ending}").starts_with("9: expected: pours")
  }
}

test "a wrong line of joints is refused by its number" {
  expect mistake_in("", "joints middle") == "16: joints need a 'pours' line in the pier's design"
  expect mistake_in(usual, "joints") == "16: expected: joints PLACE..."
  expect mistake_in(usual, "joints base+3000 middle top-6000")
    == "16: the joint at level 3000 is given twice"
  expect mistake_in(usual, "joints 3000").starts_with("16: '3000' should be a place")
  expect mistake_in(usual, "joints middle\n  joints top-1") == "17: 'joints' is given twice"
  expect mistake_in(usual, "joints middle\n    top-1").starts_with("17: nothing goes under")
  expect mistake_in(usual, usual) == "16: 'pours' doesn't go here; expected: joints"
}

test "a joint has to be strictly between the base and the top" {
  (place, level) = each(("base", 0), ("top", 9000), ("base-1", -1), ("base+9001", 9001))
  expect mistake_in(usual, "joints middle {place}")
    == "16: '{place}' is level {level}, which isn't between the base and the top"
}

test "a level on a joint is in the pour above" {
  pours = Pours { joints: [0, 3000, 5000], projection: 1 }
  expect [-1, 0, 2999, 3000, 4999, 5000].map(level => pours.name(pours.holding(level)))
    == ["footing", "1", "1", "2", "2", "cap"]
}
