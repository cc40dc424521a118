// The centre line of a vertical bar, in space.
import ./units { Span }

// A point in plan, from the pier's axis. It's in half millimetres, since a width may be odd.
pub data Point { x: Int, y: Int }

pub data Axis { levels: Span, bottom: Point, top: Point } where levels.start < levels.end

fn Axis.rise(self) -> Int { @levels.end - @levels.start }

// `length` is proved to return this, so it never returns if the square is out of range.
pub spec fn Axis.whole_length(self) -> Int {
  opaque
  (x, y, z) = (@top.x - @bottom.x, @top.y - @bottom.y, 2 * (@levels.end - @levels.start))
  square = x * x + y * y + z * z
  if 0 <= square <= Int.max_value() { square.isqrt() / 2 } else { 0 }
}

// Is negative if the point that's a distance along the axis is below a level, and positive if it's
// above. The level rises evenly, from the axis's bottom to its top.
pub spec fn Axis.above(self, distance: Int, level: Int) -> Int {
  @levels.start * (@whole_length() - distance) + @levels.end * distance - level * @whole_length()
}

// The true length, rounded down to a millimetre.
pub fn Axis.length(self) -> Int {
  claim result == @whole_length() and result >= @levels.end - @levels.start

  ((2 * @rise()).pow(2) + (@top.x - @bottom.x).pow(2) + (@top.y - @bottom.y).pow(2)).isqrt() / 2
}

// Returns distances along the axis, from its bottom, that take in all that's between two levels.
pub fn Axis.stretch_between(self, levels: Span) -> Span {
  claim every distance: Int {
    (distance <= result.start) == (@above(distance, levels.start) <= 0)
  }

  claim every distance: Int {
    (distance >= result.end) == (@above(distance, levels.end) >= 0)
  }

  Span {
    start: ((levels.start - @levels.start) * @length()).floor_div(@rise()),
    end: ((levels.end - @levels.start) * @length()).ceil_div(@rise()),
  }
}

// Whether a point that's some way along this axis is at least `clear` below one on another.
pub spec fn Axis.is_below(
  self,
  distance: Int,
  other: Axis,
  other_distance: Int,
  clear: Int,
) -> Bool {
  opaque
  @above(distance, -clear) * other.whole_length()
    <= other.above(other_distance, 0) * @whole_length()
}

// Returns distances along the axis that take in all that's within `clear`, by level, of a stretch
// of another axis. That stretch's levels aren't whole numbers, and aren't rounded.
pub fn Axis.stretch_near(self, other: Axis, stretch: Span, clear: Size) -> Span {
  claim if stretch.start <= stretch.end { result.start <= result.end }
  claim every distance: Int {
    (distance <= result.start) == @is_below(distance, other, stretch.start, clear)
  }

  claim every distance: Int {
    (distance >= result.end) == other.is_below(stretch.end, self, distance, clear)
  }

  // These are heights above this axis's bottom, multiplied by the other's length.
  (length, other_length) = (@length(), other.length())
  low = (other.levels.start - @levels.start - clear) * other_length + stretch.start * other.rise()
  high = (other.levels.start - @levels.start + clear) * other_length + stretch.end * other.rise()
  divisor = @rise() * other_length

  // So each end of the stretch is a bound on `distance * divisor`.
  prove every distance: Int {
    @is_below(distance, other, stretch.start, clear) == (distance * divisor <= low * length)
  }

  prove every distance: Int {
    other.is_below(stretch.end, self, distance, clear) == (-distance * divisor <= -high * length)
  }

  Span { start: scale_down(low, length, divisor), end: -scale_down(-high, length, divisor) }
}

// Returns `value * factor / divisor`, rounded down. The product may not fit in an Int.
fn scale_down(value: Int, factor: Int, divisor: Int) -> Int {
  require divisor > 0
  claim every n: Int { (n <= result) == (n * divisor <= value * factor) }

  Int((i128(value) * factor).floor_div(divisor))
}

// Returns the level that's a distance along the axis from its bottom, rounded down.
pub fn Axis.level_at(self, distance: Int) -> Int {
  claim @above(distance, result + 1) < 0 <= @above(distance, result)

  @levels.start + (distance * @rise()).floor_div(@length())
}

// Whether the two share more than a single level.
pub fn Axis.is_alongside(self, other: Axis) -> Bool {
  @levels.start < other.levels.end and other.levels.start < @levels.end
}

// Floats are out by far less than this, so a distance that's this near a limit is on it.
const tie = 1e-8

// Whether the two come closer in plan than `half_millimetres`, anywhere that they're side by side.
pub fn Axis.comes_within(self, other: Axis, half_millimetres: Int) -> Bool {
  @is_alongside(other)
    and @least_distance(other) is some(distance)
    and distance < F64(half_millimetres) - tie
}

// Whether the two are no farther apart than that, at some level that both reach.
pub fn Axis.is_no_farther_than(self, other: Axis, half_millimetres: Int) -> Bool {
  @least_distance(other) is some(distance) and distance <= F64(half_millimetres) + tie
}

// What separates two axes in plan changes linearly with the level, so this finds where it's least.
fn Axis.least_distance(self, other: Axis) -> F64? {
  ((x, y), (top_x, top_y)) = try @offsets_to(other)
  (dx, dy) = (top_x - x, top_y - y)
  drift = dx * dx + dy * dy
  share = if drift == 0.0 { 0.0 } else { (-(x * dx + y * dy) / drift).clamp(0.0, 1.0) }
  ((x + share * dx).powi(2) + (y + share * dy).powi(2)).sqrt()
}

// Returns the way to another axis in plan, at the lowest level that both reach and at the highest.
pub fn Axis.offsets_to(self, other: Axis) -> ((F64, F64), (F64, F64))? {
  low = max(@levels.start, other.levels.start)
  high = min(@levels.end, other.levels.end)
  if high < low { return none }
  (@offset_to(other, low), @offset_to(other, high))
}

fn Axis.offset_to(self, other: Axis, level: Int) -> (F64, F64) {
  (here, there) = (@plan_at(level), other.plan_at(level))
  (there.0 - here.0, there.1 - here.1)
}

fn Axis.plan_at(self, level: Int) -> (F64, F64) {
  share = F64(level - @levels.start) / F64(@rise())
  (
    F64(@bottom.x) + share * F64(@top.x - @bottom.x),
    F64(@bottom.y) + share * F64(@top.y - @bottom.y),
  )
}
