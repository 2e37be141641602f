// Why `Segment.meets` is true just when two segments share a spot.
part of geometry

proof fn crossing_test_is_exact(a: Segment, b: Segment) {
  spec passes = not a.is_clear_of(b, 0) and a.splits(b) and b.splits(a)
  claim passes == share_a_spot(a, b)

  if passes {
    if a.side(b.from.x, b.from.y) != a.side(b.to.x, b.to.y) {
      slanted_segments_cross(a, b)
    } else {
      segments_in_line_overlap(a, b)
    }
  } else {
    prove every spots: Spots { not (spots.are_in_range() and spots.coincide(a, b)) } by {
      if spots.are_in_range() and spots.coincide(a, b) {
        spot_is_in_box(a, spots.on_a, spots.whole)
        spot_is_in_box(b, spots.on_b, spots.whole)
        shared_spot_splits(a, b, spots)
        shared_spot_splits(b, a, spots.swapped())
      }
    }
  }
}

spec fn Spots.swapped(self) -> Spots { Spots { on_a: @on_b, on_b: @on_a, whole: @whole } }

proof fn spot_is_in_box(segment: Segment, part: Int, whole: Int) {
  require 0 <= part <= whole

  spec from = segment.from
  spec to = segment.to
  claim min(from.x, to.x) * whole
    <= from.x * whole + (to.x - from.x) * part
    <= max(from.x, to.x) * whole
  claim min(from.y, to.y) * whole
    <= from.y * whole + (to.y - from.y) * part
    <= max(from.y, to.y) * whole
}

// The shared spot is on `a`'s line, and its `side` is a weighted average of those of `b`'s ends.
proof fn shared_spot_splits(a: Segment, b: Segment, spots: Spots) {
  require spots.are_in_range(), spots.coincide(a, b)
  claim a.splits(b)

  spec first = a.side(b.from.x, b.from.y)
  spec last = a.side(b.to.x, b.to.y)
  prove first * (spots.whole - spots.on_b) + last * spots.on_b
    == (a.to.y - a.from.y) * spots.across(a, b) - (a.to.x - a.from.x) * spots.up(a, b)
}

// Where the two segments' lines meet, if they're carried on forever. `whole` is 0 if they're
// parallel.
spec fn crossing(a: Segment, b: Segment) -> Spots {
  claim result.coincide(a, b) and result.whole >= 0

  on_a = -b.side(a.from.x, a.from.y)
  on_b = a.side(b.from.x, b.from.y)
  whole = on_b - a.side(b.to.x, b.to.y)
  if whole < 0 {
    Spots { on_a: -on_a, on_b: -on_b, whole: -whole }
  } else {
    Spots { on_a, on_b, whole }
  }
}

proof fn slanted_segments_cross(a: Segment, b: Segment) {
  require a.splits(b), b.splits(a), a.side(b.from.x, b.from.y) != a.side(b.to.x, b.to.y)
  claim share_a_spot(a, b)

  prove crossing(a, b).are_in_range() and crossing(a, b).coincide(a, b)
}

spec fn Segment.holds(self, point: Point) -> Bool {
  @side(point.x, point.y) == 0
    and min(@from.x, @to.x) <= point.x <= max(@from.x, @to.x)
    and min(@from.y, @to.y) <= point.y <= max(@from.y, @to.y)
}

// How far along the segment a point on it is, as a part and a whole.
spec fn Segment.fraction_at(self, point: Point) -> (Int, Int) {
  claim if @holds(point) {
    result.1 > 0
      and 0 <= result.0 <= result.1
      and (point.x - @from.x) * result.1 == (@to.x - @from.x) * result.0
      and (point.y - @from.y) * result.1 == (@to.y - @from.y) * result.0
  }

  if @from.x != @to.x { return ((point.x - @from.x).abs(), (@to.x - @from.x).abs()) }
  if @from.y != @to.y { return ((point.y - @from.y).abs(), (@to.y - @from.y).abs()) }
  (0, 1)
}

proof fn an_end_is_shared(a: Segment, b: Segment) {
  claim if a.holds(b.from) or a.holds(b.to) { share_a_spot(a, b) and share_a_spot(b, a) }

  if a.holds(b.from) or a.holds(b.to) {
    spec fraction = a.fraction_at(if a.holds(b.from) { b.from } else { b.to })
    spec spots = Spots {
      on_a: fraction.0,
      on_b: if a.holds(b.from) { 0 } else { fraction.1 },
      whole: fraction.1,
    }

    prove spots.are_in_range() and spots.coincide(a, b)
    prove spots.swapped().are_in_range() and spots.swapped().coincide(b, a)
  }
}

proof fn segments_in_line_overlap(a: Segment, b: Segment) {
  require not a.is_clear_of(b, 0), a.splits(b), b.splits(a)
  require a.side(b.from.x, b.from.y) == a.side(b.to.x, b.to.y)
  claim share_a_spot(a, b)

  prove a.side(b.from.x, b.from.y) == 0 and b.side(a.from.x, a.from.y) == 0
  prove a.holds(b.from) or a.holds(b.to) or b.holds(a.from) or b.holds(a.to)

  an_end_is_shared(a, b)
  an_end_is_shared(b, a)  // The end may be either segment's.
}
