import sim
import ./cliff { Allowances, Closure, Ledge }
import ./club { signed }
import ./drawing { at, short_line, vertical, with_ledge }
import ./geometry { Rectangle }

fn pairs(room: [HeightRange]) -> List<(Int, Int)> { room.map(range => (range.low, range.high)) }

fn room_of(number: Int, line: Line, cliff: Cliff = Cliff {}) -> List<(Int, Int)> {
  pairs(moves(line, cliff)[number - 1].room)
}

// No fall here is flagged for its length, or for a high first bolt.
fn lenient_cliff() -> Cliff {
  var cliff = Cliff {}
  cliff.allowances.max_first_bolt = 5_000
  cliff.allowances.max_fall = 5_000
  cliff
}

test "a bolt has no room if no height clears both of its falls" {
  line = vertical([350, 480, 900])
  expect room_of(1, line) == [(342, 400)] and room_of(2, line) == []
  expect room_of(1, Line { start: at(1_000, 0), bolts: [at(1_101, 500)], anchor: at(1_101, 600) })
    == []
}

test "room lies between the points on either side, whichever is higher" {
  line = vertical([2_000, 2_100, 2_050, 1_900, 1_950, 1_900])
  expect room_of(3, line, lenient_cliff()) == [(1_901, 2_099)]

  // The bolt's own height needn't be between them.
  expect room_of(2, line, lenient_cliff()) == [(2_001, 2_049)]

  // Nothing is between two points that are level.
  expect room_of(5, line, lenient_cliff()) == []
}

test "a ledge limits a bolt's room" {
  line = vertical([2_000, 2_100, 2_300])
  expect room_of(2, line, with_ledge(900, 1_100, 1_000)) == [(2_043, 2_259)]
  expect room_of(2, line, with_ledge(900, 1_100, 1_500)) == [(2_093, 2_130)]
}

test "room stops short of the drawing's top" {
  line = Line { start: at(0, 49_600), bolts: [at(0, 49_990)], anchor: at(0, 50_000) }
  expect room_of(1, line) == [(49_898, 49_999)]
}

test "an extra bolt's room is searched from the middle, rounded down" {
  line = Line { start: at(1_000, 0), bolts: [at(1_000, 4_000)], anchor: at(1_003, 5_001) }
  var cliff = lenient_cliff()
  expect additions(line, cliff) == []

  cliff.allowances.max_fall = 2_500
  [first, last] = additions(line, cliff) else panic("both falls are too long")
  expect first.before == "bolt 1" and last.before == "anchor"
  expect last.x == 1_001 and pairs(last.room) == [(4_200, 4_800)]
}

test "a line of 60 bolts gets no additions" {
  (bolts, added) = each((59, 60), (60, 0))
  line = vertical(List.filled_by(bolts + 1, i => 500 * (i + 1)))
  expect moves(line, Cliff {}).size == bolts and additions(line, Cliff {}).size == added
}

// Finds the heights that are within reach, between the points on either side, clear of flagged
// falls and out of closed areas. It checks the whole line at each height, as a report would.
fn plain_room(line: Line, number: Int, cliff: Cliff) -> List<(Int, Int)> {
  points = line.points()
  (previous, bolt, next) = (points[number - 1], points[number], points[number + 1])
  var heights = Set<Int>()
  for y in bolt.y - 300..=bolt.y + 300 {
    if not (previous.y < y < next.y or next.y < y < previous.y) { continue }
    both = falls.along(line.with_bolt_at(number, at(bolt.x, y)), cliff)
    passes = both[number - 1..number + 1].all(fall => {
      not fall.is_flagged()
        and cliff.closures.all((_, closure) => not fall.stretch.touches(closure.area))
    })

    if passes { heights.add(y) }
  }

  lows = heights.keys().filter(y => not heights.has(y - 1))
  highs = heights.keys().filter(y => not heights.has(y + 1))
  List.filled_by(lows.size, i => (lows[i], highs[i]))
}

fn any_line() -> Line {
  var points: List<Point> = [at(900 + Sim.below(200), Sim.below(300))]
  for _ in 0..2 + Sim.below(4) {
    y = points[points.size - 1].y + Sim.below(600) - 150
    points.push(at(900 + Sim.below(200), max(y, points[0].y + 300)))
  }

  last = points.size - 1
  Line { start: points[0], bolts: copy points[1..last], anchor: points[last] }
}

fn any_cliff() -> Cliff {
  var cliff = Cliff {}
  cliff.allowances.slack = Sim.below(60)
  cliff.allowances.clearance = Sim.below(110)
  cliff.allowances.max_fall = 500 + Sim.below(1_000)
  cliff.allowances.max_first_bolt = 300 + Sim.below(400)
  for i in 0..Sim.below(3) {
    left = 700 + Sim.below(500)
    height = Sim.below(600)
    cliff.ledges["{i}"] = Ledge { name: "Shelf", left, right: left + Sim.below(200), height }
  }

  for i in 0..Sim.below(6) {
    (left, bottom) = (900 + Sim.below(200), Sim.below(1_200))
    area = Rectangle { left, right: left + Sim.below(5), bottom, top: bottom + Sim.below(5) }
    cliff.closures["{i}"] = Closure { area, reason: "A nest", by: signed("kham") }
  }

  cliff
}

test "each bolt's room is what moving it to every height shows" (_seed: Int) {
  (line, cliff) = (any_line(), any_cliff())
  advised = moves(line, cliff)
  expect advised.size == line.bolts.size
  for i, move in advised {
    expect move.bolt == i + 1 and move.x == line.bolts[i].x
    expect pairs(move.room) == plain_room(line, i + 1, cliff)
  }
}

test "each flagged fall has the room that a bolt at its middle would" (_seed: Int) {
  (line, cliff) = (any_line(), any_cliff())
  var expected = List<(Text, Int, List<(Int, Int)>)>()
  for i, fall in falls.along(line, cliff) {
    if not fall.is_flagged() { continue }
    Segment { from, to } = fall.stretch
    var bolts = copy line.bolts
    bolts.insert(i, at((from.x + to.x).floor_div(2), (from.y + to.y).floor_div(2)))
    before: Text = if i < line.bolts.size { "bolt {i + 1}" } else { "anchor" }
    expected.push((before, bolts[i].x, plain_room(Line { ..line, bolts }, i + 1, cliff)))
  }

  expect additions(line, cliff).map(added => (added.before, Int(added.x), pairs(added.room)))
    == expected
}
