// Gives each shape its mark. Marks count from 1, in the order that their shapes were first seen.
import ./shapes { Shape, is_same_bar }

pub type Marks {
  // The shape of mark n is at n - 1, as it was first described.
  pub readonly shapes: List<Shape> = [],
  numbers: Map<Shape, Int> = Map(),
}
  // No two marks are the same bar.
  claim every j in 0..@shapes.size {
    every i in 0..j { not is_same_bar(@shapes[i], @shapes[j]) }
  }
  claim every i, shape in @shapes { @numbers.get(shape) == i + 1 }
  claim every shape, number in @numbers {
    1 <= number <= @shapes.size and @shapes[number - 1] == shape
  }

pub fn Marks.new() -> Marks { Marks {} }

// Returns the shape's mark, which is a new one unless the same bar has been seen.
pub fn Marks.assign(edit self, shape: Shape) -> Int {
  // That mark is this bar's, and no other mark is.
  claim 1 <= result <= @shapes.size
  claim every i, marked in @shapes { is_same_bar(marked, shape) == (i == result - 1) }

  // The marks that were already given keep their shapes.
  claim @shapes == old @shapes or @shapes == old @shapes + [shape]

  backward = shape.backward()
  known = @numbers.get(shape)
    else @numbers.get(shape.flipped())
    else @numbers.get(backward)
    else @numbers.get(backward.flipped())
  if known is some(number) { return number }

  @shapes.push(shape)
  @numbers[shape] = @shapes.size
  @shapes.size
}
