// What a bolt's room is, said without the search that finds it.
part of advice

spec fn includes(room: [HeightRange], y: Int) -> Bool {
  any range in room { range.low <= y <= range.high }
}

spec fn are_ordered_and_apart(room: [HeightRange]) -> Bool {
  (every range in room { range.low <= range.high })
    and every i in 1..room.size { room[i - 1].high + 1 < room[i].low }
}

spec fn Slot.has_room(self, room: [HeightRange], cliff: Cliff) -> Bool {
  are_ordered_and_apart(room) and every y: Height { includes(room, y) == @allows(y, cliff) }
}

spec fn Slot.allows(self, y: Height, cliff: Cliff) -> Bool {
  (y - @bolt.y).abs() <= 300
    and (@previous.y < y < @next.y or @next.y < y < @previous.y)
    and @is_safe_at(y, cliff)
}

spec fn Slot.is_safe_at(self, y: Height, cliff: Cliff) -> Bool {
  spot = Point { x: @bolt.x, y }
  (to_bolt, from_bolt) = (Segment { from: @previous, to: spot }, Segment { from: spot, to: @next })
  not falls.would_flag(@start, to_bolt, cliff)
    and not falls.would_flag(@start, from_bolt, cliff)
    and avoids_closed_areas(to_bolt, cliff)
    and avoids_closed_areas(from_bolt, cliff)
}

spec fn avoids_closed_areas(stretch: Segment, cliff: Cliff) -> Bool {
  every _, closure in cliff.closures { not stretch.touches(closure.area) }
}

spec fn is_safe(fall: Fall, cliff: Cliff) -> Bool {
  is_clean(fall) and avoids_closed_areas(fall.stretch, cliff)
}

// This doesn't call `is_flagged`, so that a slip there can't pass.
spec fn is_clean(fall: Fall) -> Bool {
  not fall.is_too_long and not fall.hits_ground and fall.ledges.is_empty()
}

spec fn slot_of_bolt(line: Line, number: Int) -> Slot {
  Slot {
    start: line.start,
    previous: if number == 1 { line.start } else { line.bolts[number - 2] },
    bolt: line.bolts[number - 1],
    next: if number == line.bolts.size { line.anchor } else { line.bolts[number] },
  }
}

spec fn flagged_stretches(line: Line, cliff: Cliff) -> [Int] {
  estimates = falls.along(line, cliff)
  range_list(0, estimates.size).filter(i => not is_clean(estimates[i]))
}

spec fn Addition.is_for(self, line: Line, stretch: Int, cliff: Cliff) -> Bool {
  Segment { from, to } = line.stretches()[stretch]
  middle = Point { x: (from.x + to.x).floor_div(2), y: (from.y + to.y).floor_div(2) }
  @before == line.name_of_end(stretch)
    and @x == middle.x
    and Slot { start: line.start, previous: from, bolt: middle, next: to }.has_room(@room, cliff)
}

// Suppose that a bolter moves a bolt to an advised height. Then the new line's report flags neither
// of that bolt's falls, and neither of their stretches touches a closed area.
pub proof fn an_advised_move_is_safe(line: Line, number: Int, y: Height, cliff: Cliff) {
  require 1 <= number <= line.bolts.size

  spec move = moves(line, cliff)[number - 1]

  require includes(move.room, y)

  claim y > line.start.y

  spec later = falls.along(line.with_bolt_at(number, Point { x: move.x, y }), cliff)
  claim is_safe(later[number - 1], cliff) and is_safe(later[number], cliff)
}

// The same goes for a line that's `extended` by one bolt, at the place that an addition advises.
pub proof fn an_advised_addition_is_safe(line: Line, n: Int, extended: Line, cliff: Cliff) {
  require 0 <= n < additions(line, cliff).size

  spec added = additions(line, cliff)[n]
  spec i = flagged_stretches(line, cliff)[n]

  require extended.start == line.start and extended.anchor == line.anchor
  require extended.bolts.size == line.bolts.size + 1
  require extended.bolts == line.bolts[..i] + [extended.bolts[i]] + line.bolts[i..]
  require extended.bolts[i].x == added.x and includes(added.room, extended.bolts[i].y)

  spec later = falls.along(extended, cliff)
  claim is_safe(later[i], cliff) and is_safe(later[i + 1], cliff)

  spec stretch = line.stretches()[i]
  spec spot = extended.bolts[i]
  prove added.is_for(line, i, cliff)

  // The extra bolt splits that stretch in two. The search is slow and unsteady without these.
  prove extended.stretches()[i] == Segment { from: stretch.from, to: spot }
  prove extended.stretches()[i + 1] == Segment { from: spot, to: stretch.to }

  prove not falls.would_flag(line.start, extended.stretches()[i], cliff)
  prove not falls.would_flag(line.start, extended.stretches()[i + 1], cliff)
  prove avoids_closed_areas(extended.stretches()[i], cliff)
  prove avoids_closed_areas(extended.stretches()[i + 1], cliff)
}
