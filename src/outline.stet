// The layout of a project file: lines of words, each of which owns the lines indented under it.
import ./units { Length, max_length }

// Something that's wrong in the project file. `line` is none if it's about the whole file.
pub data Mistake { line: Int?, message: Text }

data Line { number: Int, indent: Text, words: List<Text> } where not words.is_empty()

// A line and all that's under it. The whole file is a block with no line of its own.
pub type Block { pub readonly line: Int?, pub readonly words: List<Text>, body: List<Line> }

pub fn read(text: Str) -> Block {
  var body = List<Line>()
  for index, whole in text.trim_prefix("\u{feff}").lines() {
    (content, _comment) = whole.cut('#')
    if content.chars.any(c => c != '\t' and c.is_unsafe_to_print())
        or whole.chars.any(is_line_break) {
      fail Mistake { line: index + 1, message: "there's a control character in this line" }
    }

    var words = List<Text>()
    for word in content.words() { words.push(word) }
    if words.is_empty() { continue }
    indent = content[..content.size - content.trim_start().size]
    body.push(Line { number: index + 1, indent, words })
  }

  Block { line: none, words: [], body }
}

// An editor may start a new line at any of these, so a comment can't be allowed to hide one.
fn is_line_break(c: Char) -> Bool { c is '\n'..='\r' | '\u{85}' | '\u{2028}' | '\u{2029}' }

pub fn Block.mistake(self, message: Str) -> Mistake { Mistake { line: @line, message } }

pub fn Block.expected(self, form: Str) -> Mistake { @mistake("expected: {form}") }

// Returns the words of a line that takes nothing under it.
pub fn Block.leaf(self) -> [Text] {
  if @body.first() is some(line) {
    fail Mistake { line: line.number, message: "nothing goes under the line above this one" }
  }

  @words
}

// Returns the blocks that are directly under this one, in order.
pub fn Block.children(self) -> List<Block> {
  var blocks = List<Block>()
  for line in @body {
    indent = @body[0].indent
    if line.indent == indent {
      blocks.push(Block { line: line.number, words: line.words, body: [] })
    } else if line.indent.starts_with(indent) {
      blocks[blocks.size - 1].body.push(line)
    } else {
      fail Mistake { line: line.number, message: "this line isn't lined up with those above it" }
    }
  }

  blocks
}

// The blocks under another, to be looked up by their first words.
pub type Section { line: Int?, blocks: List<Block> }

// Refuses any line that doesn't start with one of the keywords, so that a misspelling isn't lost.
pub fn Block.section(self, keywords: [Str]) -> Section {
  blocks = @children()
  for block in blocks {
    if not keywords.has(block.words[0]) {
      fail block.mistake("'{block.words[0]}' doesn't go here; expected: {keywords.join(", ")}")
    }
  }

  Section { line: @line, blocks }
}

pub fn Section.all(self, keywords: [Str]) -> List<Block> {
  @blocks.filter(block => keywords.has(block.words[0]))
}

pub fn Section.optional(self, keyword: Str) -> Block? {
  var found = @all([keyword])
  if found.size > 1 { fail found[1].mistake("'{keyword}' is given twice") }
  found.pop()
}

pub fn Section.one(self, keyword: Str) -> Block { @optional(keyword) else fail @missing(keyword) }

pub fn Section.one_or_more(self, keyword: Str) -> List<Block> {
  found = @all([keyword])
  if found.is_empty() { fail @missing(keyword) }
  found
}

fn Section.missing(self, keyword: Str) -> Mistake {
  Mistake { line: @line, message: "'{keyword}' is missing" }
}

// Reads one of this line's words as a number in a range.
pub fn Block.number(self, word: Str, low: Int, high: Int) -> Int {
  claim if succeeds { low <= result <= high }

  if word.to_int() is some(number) and low <= number <= high { return number }
  fail @mistake("'{word}' should be a whole number from {low} to {high}")
}

pub fn Block.length(self, word: Str) -> Length { @number(word, 1, max_length) }

// Reads a line such as "cover 50", whose number is at least `low`.
pub fn Block.setting(self, low: Int) -> Int {
  [_, value] = @leaf() else fail @expected("{@words[0]} MILLIMETRES")
  @number(value, low, max_length)
}
