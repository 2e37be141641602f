// Estimates the worst fall on each stretch, which is the one just before the next bolt is clipped.
part fall_proofs

import json { Json }
import ./cliff { Allowances, Cliff, Ledge, Length }
import ./geometry { distance, Height, Point, Segment }
import ./line { Line }

pub data Fall is Json {
  stretch: Segment,
  length: Int,  // how far the climber drops, if nothing is in the way
  is_too_long: Bool,
  hits_ground: Bool,
  ledges: Set<Text>,  // the ids of those that the climber could strike

  // This lets a ruling be refused if the ground has moved since its fall was copied. It's none only
  // in a fall that an earlier build reported.
  start_height: Height? = none,
}

pub fn Fall.is_flagged(self) -> Bool { @is_too_long or @hits_ground or not @ledges.is_empty() }

// Whether this is a fall on the same stretch, which is no longer and has no new hazard.
pub fn Fall.is_no_worse_than(self, other: Fall) -> Bool {
  @stretch == other.stretch
    and @length <= other.length
    and (other.is_too_long or not @is_too_long)
    and @hits_no_more_than(other)
}

pub fn Fall.hits_no_more_than(self, other: Fall) -> Bool {
  (other.hits_ground or not @hits_ground) and other.ledges.has_all(@ledges)
}

// Returns the fall before each bolt, and then the one before the anchor.
pub fn along(line: Line, cliff: Cliff) -> List<Fall> {
  claim result.size == line.stretches().size
  claim every i in 0..result.size {
    identical(result[i], estimate(line.start, line.stretches()[i], cliff))
  }

  // The rope holds every fall but the first.
  claim identical(result[0], unroped(line.stretches()[0], cliff))
  claim every i in 1..result.size {
    identical(result[i], roped(line.start, line.stretches()[i], cliff))
  }

  line.stretches().map(stretch => estimate(line.start, stretch, cliff))
}

pub proof fn a_move_rechecks_both_sides(line: Line, number: Int, position: Point, cliff: Cliff) {
  require 1 <= number <= line.bolts.size, position.y > line.start.y

  spec earlier = along(line, cliff)
  spec later = along(line.with_bolt_at(number, position), cliff)
  spec below = Segment { from: line.points()[number - 1], to: position }
  spec above = Segment { from: position, to: line.points()[number + 1] }
  claim identical(later[number - 1], estimate(line.start, below, cliff))
  claim identical(later[number], estimate(line.start, above, cliff))
  claim every i in 0..later.size {
    i == number - 1 or i == number or identical(later[i], earlier[i])
  }
}

pub fn estimate(start: Point, stretch: Segment, cliff: Cliff) -> Fall {
  claim result.stretch == stretch and result.start_height == start.y

  if stretch.from == start { unroped(stretch, cliff) } else { roped(start, stretch, cliff) }
}

// Whether `estimate` would flag the fall. Advice asks this of thousands of stretches, so it doesn't
// collect the ledges.
pub fn would_flag(start: Point, stretch: Segment, cliff: Cliff) -> Bool {
  spec fall = estimate(start, stretch, cliff)
  claim result == (fall.is_too_long or fall.hits_ground or not fall.ledges.is_empty())

  Allowances { clearance, max_fall, max_first_bolt, .. } = cliff.allowances
  rise = stretch.to.y - stretch.from.y
  if stretch.from == start {
    zone = unroped_zone(stretch, clearance)
    rise > min(max_fall, max_first_bolt) or cliff.ledges.any((_, ledge) => {
      zone.strikes(ledge, start) or steps_off(ledge, stretch, clearance)
    })
  } else {
    length = rise + hanging_rope(start, stretch, cliff.allowances)
    zone = roped_zone(stretch, length, clearance)
    length > max_fall
      or zone.bottom <= start.y
      or cliff.ledges.any((_, ledge) => zone.strikes(ledge, start))
  }
}

// Every fall before the first bolt ends on the ground, so that only counts if the bolt is too high,
// or is out past the ledge that the start stands on. The drop beside that ledge adds no length.
fn unroped(stretch: Segment, cliff: Cliff) -> Fall {
  claim result.stretch == stretch
  claim result.hits_ground
    == (stretch.to.y - stretch.from.y > cliff.allowances.max_first_bolt
      or any _, ledge in cliff.ledges { steps_off(ledge, stretch, cliff.allowances.clearance) })
  claim result.length == stretch.to.y - stretch.from.y
  claim result.is_too_long == (result.length > cliff.allowances.max_fall)
  claim every id: Text {
    result.ledges.has(id)
      == (cliff.ledges.get(id) is some(ledge)
        and (steps_off(ledge, stretch, cliff.allowances.clearance)
          or (stretch.from.y < ledge.height <= stretch.to.y
            and ledge.left - cliff.allowances.clearance <= max(stretch.from.x, stretch.to.x)
            and ledge.right + cliff.allowances.clearance >= min(stretch.from.x, stretch.to.x))))
  }

  Segment { from: start, to: bolt } = stretch
  length = bolt.y - start.y
  zone = unroped_zone(stretch, cliff.allowances.clearance)
  left_behind = ledges_stepped_off(stretch, cliff)
  Fall {
    stretch,
    length,
    is_too_long: length > cliff.allowances.max_fall,
    hits_ground: length > cliff.allowances.max_first_bolt or not left_behind.is_empty(),
    ledges: ledges_in(zone, start, cliff).union(left_behind),
    start_height: start.y,
  }
}

fn ledges_stepped_off(first: Segment, cliff: Cliff) -> Set<Text> {
  claim every id: Text {
    result.has(id)
      == (cliff.ledges.get(id) is some(ledge)
        and steps_off(ledge, first, cliff.allowances.clearance))
  }

  var left_behind = Set<Text>()
  for id, ledge in cliff.ledges {
    if steps_off(ledge, first, cliff.allowances.clearance) { left_behind.add(id) }
  }

  left_behind
}

// Whether the start stands on the ledge, and the first bolt is to the left or the right of it.
fn steps_off(ledge: Ledge, first: Segment, clearance: Length) -> Bool {
  Segment { from: start, to: bolt } = first
  ledge.left <= start.x <= ledge.right
    and ledge.height <= start.y <= ledge.height + clearance
    and (bolt.x < ledge.left or bolt.x > ledge.right)
}

// The climber ends up hanging below the last bolt, and swings as far past it as they were to its
// side.
fn roped(start: Point, stretch: Segment, cliff: Cliff) -> Fall {
  claim result.stretch == stretch
  claim result.is_too_long == (result.length > cliff.allowances.max_fall)

  // Whatever the formula, a climber falls at least as far below a bolt as they were above it, plus
  // the slack. Nothing in the way of that fall goes unflagged.
  spec least_drop = stretch.to.y - stretch.from.y + cliff.allowances.slack
  spec feet = stretch.from.y - least_drop - cliff.allowances.clearance
  claim result.length >= stretch.to.y - stretch.from.y + least_drop
  claim if feet <= start.y { result.hits_ground }
  claim every id, ledge in cliff.ledges {
    is_below = ledge.left <= stretch.to.x <= ledge.right and start.y < ledge.height <= stretch.to.y
    if is_below and feet <= ledge.height { result.ledges.has(id) }
  }

  // Just what's within the body's clearance of the drop and the swing is reported.
  spec clearance = cliff.allowances.clearance
  spec swing = (stretch.to.x - stretch.from.x).abs()
  claim result.length
    == stretch.to.y - stretch.from.y + hanging_rope(start, stretch, cliff.allowances)
  claim result.hits_ground == (stretch.to.y - result.length - clearance <= start.y)
  claim every id: Text {
    result.ledges.has(id)
      == (cliff.ledges.get(id) is some(ledge)
        and start.y < ledge.height <= max(stretch.from.y, stretch.to.y)
        and ledge.height + clearance >= stretch.to.y - result.length
        and ledge.left - clearance <= stretch.from.x + swing
        and ledge.right + clearance >= stretch.from.x - swing)
  }

  Segment { from: bolt, to: climber } = stretch
  harness_height = bolt.y - hanging_rope(start, stretch, cliff.allowances)
  length = climber.y - harness_height
  zone = roped_zone(stretch, length, cliff.allowances.clearance)
  Fall {
    stretch,
    length,
    is_too_long: length > cliff.allowances.max_fall,
    hits_ground: zone.bottom <= start.y,
    ledges: ledges_in(zone, start, cliff),
    start_height: start.y,
  }
}

// Returns the length of rope between the last bolt and the fallen climber. The rope below that bolt
// is taken to run straight to the belayer, so a fall depends on no bolts but its own two.
fn hanging_rope(start: Point, stretch: Segment, allowances: Allowances) -> Int {
  claim result >= stretch.to.y - stretch.from.y + allowances.slack

  // All the rope that's out is stretched by the club's percentage, rounded up to a centimeter.
  spec unstretched = distance(stretch.from, stretch.to) + allowances.slack
  spec hundredths = (distance(start, stretch.from) + unstretched) * allowances.stretch_percent
  claim hundredths <= (result - unstretched) * 100 < hundredths + 100

  past_bolt = distance(stretch.from, stretch.to) + allowances.slack
  rope_out = distance(start, stretch.from) + past_bolt
  past_bolt + (rope_out * allowances.stretch_percent).ceil_div(100)
}

// Where a falling body may pass. Unlike a Rectangle, it may reach past the drawing's edge.
data FallZone { left: Int, right: Int, bottom: Int, top: Int }

fn unroped_zone(stretch: Segment, clearance: Length) -> FallZone {
  Segment { from: start, to: bolt } = stretch
  FallZone {
    left: min(start.x, bolt.x) - clearance,
    right: max(start.x, bolt.x) + clearance,
    bottom: start.y,
    top: bolt.y,
  }
}

fn roped_zone(stretch: Segment, length: Int, clearance: Length) -> FallZone {
  Segment { from: bolt, to: climber } = stretch
  reach = (climber.x - bolt.x).abs() + clearance
  FallZone {
    left: bolt.x - reach,
    right: bolt.x + reach,
    bottom: climber.y - length - clearance,
    top: max(bolt.y, climber.y),
  }
}

// A ledge that's no higher than the start is this route's ground, and isn't counted again.
fn FallZone.strikes(self, ledge: Ledge, start: Point) -> Bool {
  is_in_reach = ledge.left <= @right and @left <= ledge.right
  is_in_reach and @bottom <= ledge.height <= @top and ledge.height > start.y
}

fn ledges_in(zone: FallZone, start: Point, cliff: Cliff) -> Set<Text> {
  claim every id: Text {
    result.has(id)
      == (cliff.ledges.get(id) is some(ledge)
        and ledge.left <= zone.right
        and zone.left <= ledge.right
        and max(zone.bottom, start.y + 1) <= ledge.height <= zone.top)
  }

  var struck = Set<Text>()
  for id, ledge in cliff.ledges {
    if zone.strikes(ledge, start) { struck.add(id) }
  }

  struck
}
