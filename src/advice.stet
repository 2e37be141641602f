// Finds the heights at which a line's bolts could go.
import json { Json }
import ./cliff { Cliff }
import ./falls
import ./geometry { Across, Height, Point, Segment }
import ./line { Line }

const max_shift = 300  // how far up or down a bolt's room is searched

// A range includes both of its ends.
pub data HeightRange { low: Height, high: Height }

// Bolts are numbered from 1.
pub data Move is Json { bolt: Int, x: Across, room: List<HeightRange> }

// An extra bolt in the stretch that leads to `before`.
pub data Addition is Json { before: Text, x: Across, room: List<HeightRange> }

pub fn moves(line: Line, cliff: Cliff) -> List<Move> {
  points = line.points()
  List.filled_by(line.bolts.size, i => {
    slot = Slot { start: line.start, previous: points[i], bolt: points[i + 1], next: points[i + 2] }
    Move { bolt: i + 1, x: slot.bolt.x, room: slot.room(cliff) }
  })
}

// Returns one for each flagged fall, whether or not it has a ruling.
pub fn additions(line: Line, cliff: Cliff) -> List<Addition> {
  if not line.takes_another_bolt() { return [] }

  var found = List<Addition>()
  for i, fall in falls.along(line, cliff) {
    if not fall.is_flagged() { continue }
    Segment { from, to } = fall.stretch
    middle = Point { x: (from.x + to.x) / 2, y: (from.y + to.y) / 2 }
    slot = Slot { start: line.start, previous: from, bolt: middle, next: to }
    found.push(Addition { before: line.name_of_end(i), x: middle.x, room: slot.room(cliff) })
  }

  found
}

// A bolt, and the points of its line that its two falls depend on.
data Slot { start: Point, previous: Point, bolt: Point, next: Point }

// Every height is tried, since ledges and closed areas can cut the room into any number of pieces.
fn Slot.room(self, cliff: Cliff) -> List<HeightRange> {
  lowest = max(@bolt.y - max_shift, min(@previous.y, @next.y) + 1)
  highest = min(@bolt.y + max_shift, max(@previous.y, @next.y) - 1)
  var ranges = List<HeightRange>()
  for y in lowest..highest + 1 {
    if not @is_clear_at(y, cliff) { continue }
    if ranges.last()?.high == y - 1 {
      ranges[ranges.size - 1].high = y
    } else {
      ranges.push(HeightRange { low: y, high: y })
    }
  }

  ranges
}

fn Slot.is_clear_at(self, y: Height, cliff: Cliff) -> Bool {
  spot = Point { x: @bolt.x, y }
  (to_bolt, from_bolt) = (Segment { from: @previous, to: spot }, Segment { from: spot, to: @next })
  not falls.would_flag(@start, to_bolt, cliff)
    and not falls.would_flag(@start, from_bolt, cliff)
    and not cliff.closures.any((_, closure) => {
      to_bolt.touches(closure.area) or from_bolt.touches(closure.area)
    })
}
