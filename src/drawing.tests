// Shapes that several modules' tests use.
import ./cliff { Cliff, Ledge }
import ./geometry { Across, Height, Point }
import ./line { Line }

pub fn at(x: Across, y: Height) -> Point { Point { x, y } }

// A line straight up from the ground. The last height is the anchor's.
pub fn vertical(heights: [Height], x: Across = 1_000) -> Line {
  last = heights.size - 1
  Line { start: at(x, 0), bolts: heights[..last].map(y => at(x, y)), anchor: at(x, heights[last]) }
}

// With the placeholder allowances, this has no flagged fall.
pub fn safe_line(x: Across = 1_000) -> Line { vertical([350, 480, 650, 850, 1_050], x) }

// Nor has this, which has only two bolts.
pub fn short_line(x: Across = 1_000) -> Line { vertical([350, 480, 650], x) }

// The short line at 1,000, with its second bolt at `x`.
pub fn bent_line(x: Across) -> Line { short_line().with_bolt_at(2, at(x, 480)) }

// This has a flagged fall, before the anchor.
pub fn runout_line() -> Line { vertical([350, 480, 650, 850, 1_200]) }

// The fall before its second bolt hits the ground.
pub fn decking_line() -> Line { vertical([350, 550, 650]) }

// The decking line, with its second bolt drilled at this height.
pub fn drilled_at(height: Int) -> Line { vertical([350, height, 650]) }

// Its last fall runs from the bolt at 900, and is the only one that may be flagged.
pub fn long_finish(start: Height, anchor: Height) -> Line {
  Line { ..vertical([370, 500, 700, 900, anchor]), start: at(1_000, start) }
}

// This starts at (1,000, `height`), and its one bolt is 390 cm higher, at `x`.
pub fn high_line(x: Across, height: Height = 2_000) -> Line {
  Line { start: at(1_000, height), bolts: [at(x, height + 390)], anchor: at(x, height + 500) }
}

pub fn with_ledge(left: Across, right: Across, height: Height) -> Cliff {
  Cliff { ledges: Map.of_pairs([("shelf", Ledge { name: "Shelf", left, right, height })]) }
}
