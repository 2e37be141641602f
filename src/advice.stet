// Finds the heights at which a line's bolts could go.
part advice_proofs

import json { Json }
import ./cliff { Cliff }
import ./falls { Fall }
import ./geometry { Across, Height, Point, Segment }
import ./line { Line }

const max_shift = 300  // how far up or down a bolt's room is searched

// A range includes both of its ends.
pub data HeightRange { low: Height, high: Height }

// Bolts are numbered from 1.
pub data Move is Json { bolt: Int, x: Across, room: List<HeightRange> }

// An extra bolt in the stretch that leads to `before`.
pub data Addition is Json { before: Text, x: Across, room: List<HeightRange> }

pub fn moves(line: Line, cliff: Cliff) -> List<Move> {
  claim result.size == line.bolts.size
  claim every i, move in result {
    move.bolt == i + 1
      and move.x == line.bolts[i].x
      and slot_of_bolt(line, i + 1).has_room(move.room, cliff)
  }

  points = line.points()
  List.filled_by(line.bolts.size, i => {
    slot = Slot { start: line.start, previous: points[i], bolt: points[i + 1], next: points[i + 2] }
    Move { bolt: i + 1, x: slot.bolt.x, room: slot.room(cliff) }
  })
}

// Returns one for each flagged fall, whether or not it has a ruling.
pub fn additions(line: Line, cliff: Cliff) -> List<Addition> {
  spec flagged = flagged_stretches(line, cliff)
  claim result.size == if line.bolts.size == 60 { 0 } else { flagged.size }
  claim every n, added in result { added.is_for(line, flagged[n], cliff) }

  if not line.takes_another_bolt() { return [] }

  estimates = falls.along(line, cliff)
  numbers = List.filled_by(estimates.size, i => i)
  prove numbers == range_list(0, estimates.size)
  prove numbers.filter(i => estimates[i].is_flagged()) == flagged
  numbers.filter(i => estimates[i].is_flagged()).map(i => {
    Segment { from, to } = estimates[i].stretch
    middle = Point { x: (from.x + to.x) / 2, y: (from.y + to.y) / 2 }
    slot = Slot { start: line.start, previous: from, bolt: middle, next: to }
    Addition { before: line.name_of_end(i), x: middle.x, room: slot.room(cliff) }
  })
}

// A bolt, and the points of its line that its two falls depend on.
data Slot { start: Point, previous: Point, bolt: Point, next: Point }

// Every height is tried, since ledges and closed areas can cut the room into any number of pieces.
fn Slot.room(self, cliff: Cliff) -> List<HeightRange> {
  claim @has_room(result, cliff)

  lowest = max(@bolt.y - max_shift, min(@previous.y, @next.y) + 1)
  highest = min(@bolt.y + max_shift, max(@previous.y, @next.y) - 1)
  var ranges = List<HeightRange>()
  for y in lowest..highest + 1 {
    invariant are_ordered_and_apart(ranges) and every range in ranges { range.high < y }
    invariant every height: Height {
      includes(ranges, height) == (height < y and @allows(height, cliff))
    }

    if not @is_clear_at(y, cliff) { continue }
    if ranges.last()?.high == y - 1 {
      ranges[ranges.size - 1].high = y
    } else {
      ranges.push(HeightRange { low: y, high: y })
    }
  }

  ranges
}

fn Slot.is_clear_at(self, y: Height, cliff: Cliff) -> Bool {
  claim result == @is_safe_at(y, cliff)

  spot = Point { x: @bolt.x, y }
  (to_bolt, from_bolt) = (Segment { from: @previous, to: spot }, Segment { from: spot, to: @next })
  not falls.would_flag(@start, to_bolt, cliff)
    and not falls.would_flag(@start, from_bolt, cliff)
    and not cliff.closures.any((_, closure) => {
      to_bolt.touches(closure.area) or from_bolt.touches(closure.area)
    })
}
