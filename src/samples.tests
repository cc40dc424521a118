// Builds small project files for the tests of several modules.

pub const figures = """
  stock 12000
  stagger 500
  diameter 16 overlap 800
    bend 90 radius 32 allowance -30
    bend 135 radius 32 allowance 10
  diameter 32 overlap 1500
    bend 90 radius 112 allowance -90
  """

pub const square_pier = "height 10000 base 2000 x 2000 top 2000 x 2000"

pub const tall_pier = "height 20000 base 2000 x 2000 top 2000 x 2000"

// Returns a `faces` line and the chain under it. Each zone is a line such as "32 at 200 to end".
pub fn chain_on(faces: Str, from: Str, zones: [Text]) -> Text {
  " faces {faces}\n  from {from}\n  {zones.join("\n  ")}\n"
}

// Returns a vertical rule with one or more chains. With a cover of 84, the centre of a 32 mm bar is
// 100 from the surface.
pub fn vertical(name: Str, chains: Str, cover: Int = 84, levels: Str = "base to top") -> Text {
  "vertical {name}\n cover {cover}\n levels {levels}\n{chains}"
}

// These are three on a face that's 2000 wide.
pub const three_bars = vertical("v", chain_on("front", "start", ["32 at 900 to end"]))

// Returns a project with one design and one pier. The design's first line is line 9.
pub fn project_text(design: Str, pier: Str = square_pier) -> Text {
  "{figures}\ndesign D\n  {design.replace("\n", "\n  ")}\npier P1 D {pier}"
}
