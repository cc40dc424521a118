// Builds small project files for the tests of several modules.

pub const figures = """
  stock 12000
  stagger 500
  diameter 16 overlap 800
    bend 90 radius 32 allowance -30
    bend 135 radius 32 allowance 10
  diameter 32 overlap 1500
    bend 90 radius 112 allowance -90
  """

pub const square_pier = "height 10000 base 2000 x 2000 top 2000 x 2000"

// Returns a project with one design and one pier. The design's first line is line 9.
pub fn project_text(design: Str, pier: Str = square_pier) -> Text {
  "{figures}\ndesign D\n  {design.replace("\n", "\n  ")}\npier P1 D {pier}"
}
