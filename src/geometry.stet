// Shapes on the flat drawing of the cliff. Every length is in whole centimeters, so whether two
// shapes touch never depends on rounding.
part crossing_proofs, crowding_proofs

import json { Json }

// The drawing is 2 km wide and 500 m high.
pub type Across = Int where 0 <= it <= 200_000
pub type Height = Int where 0 <= it <= 50_000

pub data Point is Json { x: Across, y: Height }
pub data Segment is Json { from: Point, to: Point }

// A rectangle includes its edges.
pub data Rectangle { left: Across, right: Across, bottom: Height, top: Height }
  where left <= right and bottom <= top, "can't have left > right or bottom > top"

pub Rectangle is Json

pub fn squared_distance(a: Point, b: Point) -> Int {
  (a.x - b.x) * (a.x - b.x) + (a.y - b.y) * (a.y - b.y)
}

// Rounded up, so that rounding never shortens a fall.
pub fn distance(a: Point, b: Point) -> Int {
  spec across = b.x - a.x
  spec up = b.y - a.y
  claim result >= 0 and result * result >= across * across + up * up
  claim result == 0 or (result - 1) * (result - 1) < across * across + up * up
  claim result >= b.y - a.y

  square = squared_distance(a, b)
  root = square.isqrt()
  if root * root == square { root } else { root + 1 }
}

// Positive if (x, y) is to the left of the segment's line, negative to its right, and 0 on it.
fn Segment.side(self, x: Across, y: Height) -> Int {
  (@to.x - @from.x) * (y - @from.y) - (@to.y - @from.y) * (x - @from.x)
}

// Whether the spot that's `part / whole` of the way along the segment is inside the area.
pub spec fn Segment.is_inside_at(self, area: Rectangle, part: Int, whole: Int) -> Bool {
  x = @from.x * whole + (@to.x - @from.x) * part
  y = @from.y * whole + (@to.y - @from.y) * part
  whole > 0
    and 0 <= part <= whole
    and area.left * whole <= x <= area.right * whole
    and area.bottom * whole <= y <= area.top * whole
}

// A segment misses a rectangle only if it's wholly past one edge, or has all four corners on one
// side of it.
pub fn Segment.touches(self, area: Rectangle) -> Bool {
  if max(@from.x, @to.x) < area.left or min(@from.x, @to.x) > area.right { return false }
  if max(@from.y, @to.y) < area.bottom or min(@from.y, @to.y) > area.top { return false }

  (a, b) = (@side(area.left, area.bottom), @side(area.right, area.bottom))
  (c, d) = (@side(area.left, area.top), @side(area.right, area.top))
  not (a > 0 and b > 0 and c > 0 and d > 0) and not (a < 0 and b < 0 and c < 0 and d < 0)
}

// However small a corner of the area a segment cuts, `touches` notices.
pub proof fn no_spot_is_missed(segment: Segment, area: Rectangle, part: Int, whole: Int) {
  require segment.is_inside_at(area, part, whole)
  claim segment.touches(area)
}

// A spot on each of two segments, `a` and `b`. The first is `on_a / whole` of the way along `a`.
// These numbers have no limit, so a spot can be anywhere between the whole centimeters.
spec data Spots { on_a: Int, on_b: Int, whole: Int }

spec fn Spots.are_in_range(self) -> Bool {
  @whole > 0 and 0 <= @on_a <= @whole and 0 <= @on_b <= @whole
}

// These two are how far the first spot is from the second, times `whole`.
spec fn Spots.across(self, a: Segment, b: Segment) -> Int {
  (a.from.x - b.from.x) * @whole + (a.to.x - a.from.x) * @on_a - (b.to.x - b.from.x) * @on_b
}

spec fn Spots.up(self, a: Segment, b: Segment) -> Int {
  (a.from.y - b.from.y) * @whole + (a.to.y - a.from.y) * @on_a - (b.to.y - b.from.y) * @on_b
}

spec fn Spots.coincide(self, a: Segment, b: Segment) -> Bool {
  @across(a, b) == 0 and @up(a, b) == 0
}

pub spec fn share_a_spot(a: Segment, b: Segment) -> Bool {
  opaque
  any spots: Spots { spots.are_in_range() and spots.coincide(a, b) }
}

spec fn Spots.are_closer_than(self, gap: Int, a: Segment, b: Segment) -> Bool {
  @across(a, b) * @across(a, b) + @up(a, b) * @up(a, b) < (gap * @whole) * (gap * @whole)
}

pub spec fn come_closer_than(gap: Int, a: Segment, b: Segment) -> Bool {
  opaque
  any spots: Spots { spots.are_in_range() and spots.are_closer_than(gap, a, b) }
}

// Whether the boxes around the two segments are more than `gap` apart.
pub fn Segment.is_clear_of(self, other: Segment, gap: Int) -> Bool {
  min(@from.x, @to.x) - max(other.from.x, other.to.x) > gap
    or min(other.from.x, other.to.x) - max(@from.x, @to.x) > gap
    or min(@from.y, @to.y) - max(other.from.y, other.to.y) > gap
    or min(other.from.y, other.to.y) - max(@from.y, @to.y) > gap
}

pub fn Segment.meets(self, other: Segment) -> Bool {
  claim result == share_a_spot(self, other) by { crossing_test_is_exact(self, other) }

  not @is_clear_of(other, 0) and @splits(other) and other.splits(self)
}

// Whether this segment's line, carried on forever, would touch the other.
fn Segment.splits(self, other: Segment) -> Bool {
  @side(other.from.x, other.from.y).sign() * @side(other.to.x, other.to.y).sign() <= 0
}

// Whether some spot on the segment is less than `radius` from the point.
pub fn Segment.passes_near(self, point: Point, radius: Across) -> Bool {
  along = (@to.x - @from.x) * (point.x - @from.x) + (@to.y - @from.y) * (point.y - @from.y)
  squared_length = squared_distance(@from, @to)
  if along <= 0 { return squared_distance(@from, point) < radius * radius }
  if along >= squared_length { return squared_distance(@to, point) < radius * radius }

  // `side` is the point's distance from the line, times the segment's length.
  side = i128(@side(point.x, point.y))
  side * side < i128(radius * radius) * i128(squared_length)
}
