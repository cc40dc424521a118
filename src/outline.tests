test "a line owns what's indented under it, and comments and blank lines don't count" {
  blocks = read("\u{feff}a 1 # note\r\n\tb  2\r\n\r\n# more\r\n\t\tc\r\n\td\r\ne").children()
  expect blocks.map(block => block.words.join(" ")) == ["a 1", "e"]
  expect blocks[0].children().map(block => block.words.join(" ")) == ["b 2", "d"]
  expect blocks[1].line == 7
}

test "a line that's out of place is refused, with its number" {
  expect read("a\n    b\n  c").children()[0].children() fails Mistake { line: 3, .. }
  expect read("a\n  b").children()[0].leaf() fails Mistake { line: 2, .. }
  expect read("a\nb").section(["a"]) fails Mistake { line: 2, .. }
  expect read("a\na").section(["a"]).one("a") fails Mistake { line: 2, .. }
  expect read("a\nb \u{1b}[2J") fails Mistake { line: 2, .. }
}

test "whatever ends a comment's line, the next one is read or the file is refused" {
  // These are all the line breaks that Unicode has.
  ending = each("\n", "\r\n", "\r", "\u{b}", "\u{c}", "\u{85}", "\u{2028}", "\u{2029}")
  text = "{each("", "stock 1 ")}# a comment{ending}stagger 2"
  if ending.ends_with("\n") {
    expect read(text).children().last()?.line == 2
  } else {
    expect read(text) fails Mistake { line: 1, .. }
  }
}

test "a comment may hold any character but a line break" {
  expect read("stock 1 # \u{200f}\u{5e9}\t\u{1b}[1m 90°").children()[0].words == ["stock", "1"]
}
