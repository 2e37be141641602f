// The line of a route runs from its start on the ground, through each bolt, to its anchor. A
// stretch is the straight piece between two of those points.
import json { Json }
import ./cliff { Length }
import ./geometry { Point, Rectangle, Segment, squared_distance }

pub type Bolts = List<Point> where 1 <= it.size <= 60, "must have 1 to 60 bolts"

// The bolts are in the order that they're clipped, so a line may traverse or dip.
pub data Line { start: Point, bolts: Bolts, anchor: Point }
  where anchor.y > start.y and bolts.all(bolt => bolt.y > start.y),
    "must have its bolts and its anchor above its start"

pub Line is Json

// Point 0 is the start, so point n is bolt n.
pub fn Line.points(self) -> List<Point> {
  claim result == [@start] + @bolts + [@anchor]

  var points: List<Point> = [@start]
  points.extend(@bolts)
  points.push(@anchor)
  points
}

pub fn Line.stretches(self) -> List<Segment> {
  claim result.size == @bolts.size + 1
  claim result[0].from == @start and result[@bolts.size].to == @anchor
  claim every i in 0..@bolts.size {
    result[i].to == @bolts[i] and result[i + 1].from == @bolts[i]
  }

  points = @points()
  List.filled_by(points.size - 1, i => Segment { from: points[i], to: points[i + 1] })
}

pub fn Line.takes_another_bolt(self) -> Bool { Bolts.of(@bolts + [@anchor]) is not none }

// Names the point that a stretch leads to, such as "bolt 2" or "anchor".
pub fn Line.name_of_end(self, stretch: Int) -> Text {
  if stretch == @bolts.size { "anchor" } else { "bolt {stretch + 1}" }
}

pub fn Line.enters(self, area: Rectangle) -> Bool {
  @stretches().any(stretch => stretch.touches(area))
}

// Bolts are numbered from 1.
pub fn Line.with_bolt_at(self, number: Int, position: Point) -> Line {
  require 1 <= number <= @bolts.size, position.y > @start.y
  claim result.start == @start and result.anchor == @anchor and result.bolts.size == @bolts.size
  claim every i in 0..@bolts.size {
    result.bolts[i] == if i == number - 1 { position } else { @bolts[i] }
  }

  var bolts = copy @bolts
  bolts[number - 1] = position
  Line { ..self, bolts }
}

// Whether this has the plan's points, each within `tolerance` of its place.
pub fn Line.follows(self, plan: Line, tolerance: Length) -> Bool {
  claim result
    == (@bolts.size == plan.bolts.size
      and is_within(@start, plan.start, tolerance)
      and is_within(@anchor, plan.anchor, tolerance)
      and every i in 0..@bolts.size { is_within(@bolts[i], plan.bolts[i], tolerance) })

  (actual, planned) = (@points(), plan.points())
  actual.size == planned.size and every i in 0..actual.size {
    squared_distance(actual[i], planned[i]) <= tolerance * tolerance
  }
}

// This doesn't call `squared_distance`, so that a slip there can't pass.
spec fn is_within(actual: Point, planned: Point, tolerance: Int) -> Bool {
  (across, up) = (actual.x - planned.x, actual.y - planned.y)
  across * across + up * up <= tolerance * tolerance
}
