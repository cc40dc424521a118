import ./designs { Hook, Hooks, Rule }
import ./samples { figures, project_text, square_pier }

const links = """
  horizontal links
    cover 50
    faces left front right
      from base+50
      16 at 200 to top-50
    start-hook 135 160 in
  """

const main_bars = """
  vertical main
    cover 66
    levels base-1000 to top
    faces front back
      from start
      32 at 150 to end
    start-hook 90 600 out
  """

fn rule_of(design: Str) -> Rule { read(project_text(design)).designs["D"].rules[0] }

fn mistake_in(text: Str) -> Text {
  _ = read(text) catch e { return "{e.line else 0}: {e.message}" }
  "none"
}

fn mistake_after(design: Str, word: Str, replacement: Str) -> Text {
  mistake_in(project_text(design.replace(word, replacement)))
}

test "a rule is the same rule when it's written backward" {
  expect rule_of(
    links.replace("left front right", "right front left").replace("start-hook", "end-hook")
  ) == rule_of(links)
  expect rule_of(
    main_bars.replace("base-1000 to top", "top to base-1000").replace("start-hook", "end-hook")
  ) == rule_of(main_bars)
  expect rule_of(main_bars).hooks == Hooks { start: Hook { angle: -90, length: 600 }, end: none }
}

test "a design's forbidden zones cover all of its rules, and a rule's cover only itself" {
  design = "{links}\n  no-overlaps top-900 to top\n{main_bars}\nno-overlaps base to base+900"
  expect read(project_text(design)).designs["D"].rules.map(rule => rule.no_overlaps.size) == [2, 1]
}

test "a rule that can't be built is refused" {
  expect mistake_after(links, "left front right", "front back")
    == "11: a horizontal bar has to follow the faces in order round the pier"
  expect mistake_after(links, "left front right", "left front left")
    == "11: the left face is given twice"
  expect mistake_after(links, "left", "north") == "11: 'north' should be front, right, back or left"
  expect mistake_after(links, "160 in", "160 out") == "14: expected: start-hook DEGREES LENGTH in"
  expect mistake_after(links, "  cover 50\n", "") == "9: 'cover' is missing"
  expect mistake_after(main_bars, "levels", "level").starts_with("11: 'level' doesn't go here")
}

test "names have to be defined, and only once" {
  text = project_text(links)
  expect mistake_in(project_text("{links}\n{links}")) == "15: there's already a rule named links"
  expect mistake_in("{text}\npier P1 D {square_pier}") == "16: pier P1 is given twice"
  expect mistake_in("{text}\npier P2 E {square_pier}") == "16: there's no design E"
  expect mistake_in("{text}\ndesign E") == "16: design E has no bars"
  expect mistake_in(figures) == "0: 'pier' is missing"
}

test "a forbidden zone isn't lost after a comment that ends in a bare carriage return" {
  design = "# the hinge\r  no-overlaps base to base+2500\n{main_bars}"
  expect mistake_in(project_text(design)) == "9: there's a control character in this line"
}
