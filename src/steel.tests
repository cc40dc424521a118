import ./outline

fn steel_of(text: Str) -> Steel {
  read(outline.read(text).section(["stock", "stagger", "round", "diameter"]))
}

fn mistake_in(text: Str) -> Text {
  _ = steel_of(text) catch e { return "{e.line else 0}: {e.message}" }
  "none"
}

const sample = """
  stock 12000
  stagger 0
  diameter 16 overlap 800
    bend 90 radius 32 allowance -32
  """

test "the project's figures are read" {
  steel = steel_of(sample)
  expect (steel.stock, steel.stagger, steel.rounding) == (12_000, 0, 1)
  expect steel.sizes[16].overlap == 800
  expect steel.sizes[16].bend(-90) == Bend { angle: -90, radius: 32, allowance: -32 }
  expect steel.sizes[16].bend(135) is none
  expect steel_of("{sample}\nround 25").rounding == 25
}

test "a figure that's missing, repeated or out of range is refused" {
  expect mistake_in("stock 12000") == "0: 'stagger' is missing"
  expect mistake_in("{sample}\ndiameter 16 overlap 900") == "5: diameter 16 is given twice"
  expect mistake_in("{sample}\n  bend 90 radius 9 allowance 0") == "5: bend 90 is given twice"
  expect mistake_in(sample.replace("12000", "12.5"))
    == "1: '12.5' should be a whole number from 1 to 1000000"
  expect mistake_in(sample.replace("-32", "-96"))
    == "4: '-96' should be a whole number from -95 to 1000000"
  expect mistake_in(sample.replace(" overlap 800", ""))
    == "3: expected: diameter MILLIMETRES overlap MILLIMETRES"
}
