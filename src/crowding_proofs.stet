// Why it's enough to look at the ends of two segments, to tell whether they crowd each other.
part of geometry

pub proof fn closest_at_an_end(gap: Across, a: Segment, b: Segment) {
  spec is_end_near = a.passes_an_end_of(b, gap) or b.passes_an_end_of(a, gap)
  claim share_a_spot(a, b) or is_end_near == come_closer_than(gap, a, b)

  if a.passes_an_end_of(b, gap) { near_end_is_close(gap, a, b) }
  if b.passes_an_end_of(a, gap) { near_end_is_close(gap, b, a) }  // the same, the other way round
  prove every spots: Spots {
    if not share_a_spot(a, b) and spots.are_in_range() and spots.are_closer_than(gap, a, b) {
      is_end_near
    }
  } by {
    spec at_end = slid_to_an_end(gap, a, b, spots)
    close_end_is_found(gap, a, b, at_end)  // The end may be either segment's.
    close_end_is_found(gap, b, a, at_end.swapped())
  }
}

pub proof fn far_boxes_are_not_close(gap: Across, a: Segment, b: Segment) {
  claim if a.is_clear_of(b, gap) { not share_a_spot(a, b) and not come_closer_than(gap, a, b) }

  crossing_test_is_exact(a, b)
  prove every spots: Spots {
    if a.is_clear_of(b, gap) and spots.are_in_range() { not spots.are_closer_than(gap, a, b) }
  } by {
    spot_is_in_box(a, spots.on_a, spots.whole)
    spot_is_in_box(b, spots.on_b, spots.whole)
    diagonal_is_longest(spots.across(a, b), spots.up(a, b), gap * spots.whole)
  }
}

proof fn diagonal_is_longest(across: Int, up: Int, least: Int) {
  require 0 <= least <= max(across.abs(), up.abs())
  claim across * across + up * up >= least * least
}

spec fn Segment.passes_an_end_of(self, other: Segment, gap: Across) -> Bool {
  @passes_near(other.from, gap) or @passes_near(other.to, gap)
}

// Whether the spot that's `part / whole` of the way along is less than `gap` from the point.
spec fn Segment.is_near_at(self, point: Point, gap: Int, part: Int, whole: Int) -> Bool {
  across = (@from.x - point.x) * whole + (@to.x - @from.x) * part
  up = (@from.y - point.y) * whole + (@to.y - @from.y) * part
  whole > 0 and 0 <= part <= whole and across * across + up * up < (gap * whole) * (gap * whole)
}

// How far along the segment its nearest spot to the point is, as a part and a whole.
spec fn Segment.nearest_to(self, point: Point, gap: Across) -> (Int, Int) {
  claim if @passes_near(point, gap) { @is_near_at(point, gap, result.0, result.1) }

  along = (@to.x - @from.x) * (point.x - @from.x) + (@to.y - @from.y) * (point.y - @from.y)
  if along <= 0 { return (0, 1) }
  if along >= squared_distance(@from, @to) { return (1, 1) }
  proof foot_is_near(@to.x - @from.x, @to.y - @from.y, point.x - @from.x, point.y - @from.y, gap)
  (along, squared_distance(@from, @to))
}

proof fn near_end_is_close(gap: Across, a: Segment, b: Segment) {
  require a.passes_an_end_of(b, gap)
  claim come_closer_than(gap, a, b) and come_closer_than(gap, b, a)

  spec is_first = a.passes_near(b.from, gap)
  spec nearest = a.nearest_to(if is_first { b.from } else { b.to }, gap)
  spec spots = Spots {
    on_a: nearest.0,
    on_b: if is_first { 0 } else { nearest.1 },
    whole: nearest.1,
  }

  prove spots.are_in_range() and spots.are_closer_than(gap, a, b)
  prove spots.swapped().are_in_range() and spots.swapped().are_closer_than(gap, b, a)
}

proof fn close_end_is_found(gap: Across, a: Segment, b: Segment, spots: Spots) {
  require spots.are_in_range(), spots.are_closer_than(gap, a, b)
  claim if spots.on_b == 0 or spots.on_b == spots.whole { a.passes_an_end_of(b, gap) }

  if spots.on_b == 0 { near_spot_is_found(a, b.from, gap, spots.on_a, spots.whole) }
  if spots.on_b == spots.whole { near_spot_is_found(a, b.to, gap, spots.on_a, spots.whole) }
}

proof fn near_spot_is_found(segment: Segment, point: Point, gap: Across, part: Int, whole: Int) {
  require segment.is_near_at(point, gap, part, whole)
  claim segment.passes_near(point, gap)

  spec dx = segment.to.x - segment.from.x
  spec dy = segment.to.y - segment.from.y
  spec x = point.x - segment.from.x
  spec y = point.y - segment.from.y
  if dx * x + dy * y <= 0 {
    end_is_nearest(dx, dy, x, y, gap, part, whole)
  } else if dx * x + dy * y >= dx * dx + dy * dy {
    end_is_nearest(-dx, -dy, x - dx, y - dy, gap, whole - part, whole)
  } else {
    line_is_nearest(dx, dy, x, y, gap, part, whole)
  }
}

// In these three, a segment runs from the origin to (dx, dy), and the point is (x, y).
proof fn foot_is_near(dx: Int, dy: Int, x: Int, y: Int, gap: Int) {
  spec part = dx * x + dy * y
  spec whole = dx * dx + dy * dy
  spec across = dx * part - x * whole
  spec up = dy * part - y * whole
  spec side = dx * y - dy * x

  require whole > 0

  claim if side * side < gap * gap * whole {
    across * across + up * up < (gap * whole) * (gap * whole)
  }
}

proof fn end_is_nearest(dx: Int, dy: Int, x: Int, y: Int, gap: Int, part: Int, whole: Int) {
  spec across = dx * part - x * whole
  spec up = dy * part - y * whole

  require whole > 0, part >= 0, dx * x + dy * y <= 0
  require across * across + up * up < (gap * whole) * (gap * whole)

  claim x * x + y * y < gap * gap
}

proof fn line_is_nearest(dx: Int, dy: Int, x: Int, y: Int, gap: Int, part: Int, whole: Int) {
  spec across = dx * part - x * whole
  spec up = dy * part - y * whole
  spec side = dx * y - dy * x
  spec squared_length = dx * dx + dy * dy

  require whole > 0, squared_length > 0
  require across * across + up * up < (gap * whole) * (gap * whole)

  claim side * side < gap * gap * squared_length

  spec along = dx * across + dy * up

  // This is Pythagoras' theorem, along the segment and across it.
  prove (across * across + up * up) * squared_length
    == side * side * (whole * whole) + along * along
  diagonal_is_longest(along, 0, 0)
  prove (across * across + up * up) * squared_length
    < (gap * whole) * (gap * whole) * squared_length
}

// Two spots can slide along their segments without getting farther apart: toward the place where
// the lines cross, or side by side if they're parallel. If the segments don't meet, one of the
// spots has to reach an end.
spec fn slid_to_an_end(gap: Across, a: Segment, b: Segment, spots: Spots) -> Spots {
  require not share_a_spot(a, b), spots.are_in_range(), spots.are_closer_than(gap, a, b)
  claim result.are_in_range() and result.are_closer_than(gap, a, b)
  claim result.swapped().are_closer_than(gap, b, a)
  claim any end in 0..4 { result.room_to(end) == 0 }

  way = way_to_slide(a, b)
  end = first_end_reached(spots, way)
  (kept, added) = (-way.room_to(end), spots.room_to(end))
  slid = spots.mixed(kept, way, added)
  prove every i in 0..4 {
    slid.room_to(i) == kept * spots.room_to(i) + added * way.room_to(i)
  }

  prove slid.room_to(0) >= 0
    and slid.room_to(1) >= 0
    and slid.room_to(2) >= 0
    and slid.room_to(3) >= 0
  prove slid.room_to(end) == 0
  prove slid.whole >= kept * spots.whole
  prove slid.across(a, b) == kept * spots.across(a, b) + added * way.across(a, b)
  prove slid.up(a, b) == kept * spots.up(a, b) + added * way.up(a, b)
  proof scaling_keeps_it_close(
    spots.across(a, b),
    spots.up(a, b),
    gap,
    spots.whole,
    kept,
    slid.whole,
  )
  slid
}

spec fn Spots.mixed(self, kept: Int, way: Spots, added: Int) -> Spots {
  Spots {
    on_a: kept * @on_a + added * way.on_a,
    on_b: kept * @on_b + added * way.on_b,
    whole: kept * @whole + added * way.whole,
  }
}

proof fn scaling_keeps_it_close(
  across: Int,
  up: Int,
  gap: Int,
  whole: Int,
  scale: Int,
  larger: Int,
) {
  require gap >= 0, whole > 0, scale > 0, larger >= scale * whole
  require across * across + up * up < (gap * whole) * (gap * whole)
  claim (scale * across) * (scale * across) + (scale * up) * (scale * up)
    < (gap * larger) * (gap * larger)

  product_grows(gap * scale * whole, gap * scale * whole, gap * larger, gap * larger)
}

// Ends 0 and 1 are those of `a`, and 2 and 3 are those of `b`.
spec fn Spots.room_to(self, end: Int) -> Int {
  match end {
    0 => @on_a
    1 => @whole - @on_a
    2 => @on_b
    else => @whole - @on_b
  }
}

spec fn way_to_slide(a: Segment, b: Segment) -> Spots {
  claim result.coincide(a, b) and result.whole >= 0
  claim result.whole > 0 or result.on_a != 0 or result.on_b != 0

  if crossing(a, b).whole > 0 { return crossing(a, b) }
  sideways = Spots { on_a: b.to.x - b.from.x, on_b: a.to.x - a.from.x, whole: 0 }
  upward = Spots { on_a: b.to.y - b.from.y, on_b: a.to.y - a.from.y, whole: 0 }
  if sideways.on_b != 0 { return sideways }
  if upward.on_b != 0 { return upward }
  Spots { on_a: 1, on_b: 0, whole: 0 }
}

spec fn is_reached_first(spots: Spots, way: Spots, end: Int, other: Int) -> Bool {
  way.room_to(end) < 0
    and spots.room_to(end) * way.room_to(other) >= spots.room_to(other) * way.room_to(end)
}

spec fn first_end_reached(spots: Spots, way: Spots) -> Int {
  require spots.are_in_range()
  require way.room_to(0) < 0 or way.room_to(1) < 0 or way.room_to(2) < 0 or way.room_to(3) < 0
  claim 0 <= result < 4 and every other in 0..4 { is_reached_first(spots, way, result, other) }

  var first = 0
  for end in 1..4 {
    if way.room_to(end) < 0 and not is_reached_first(spots, way, first, end) { first = end }
  }

  first
}
