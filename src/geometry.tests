fn segment(x1: Across, y1: Height, x2: Across, y2: Height) -> Segment {
  Segment { from: Point { x: x1, y: y1 }, to: Point { x: x2, y: y2 } }
}

const origin = Point { x: 0, y: 0 }

expect distance(origin, Point { x: 300, y: 400 }) == 500
expect distance(origin, Point { x: 1, y: 1 }) == 2
expect distance(origin, Point { x: 200_000, y: 50_000 }) == 206_156

test "a segment touches an area even if both of its ends are outside" {
  area = Rectangle { left: 100, right: 200, bottom: 100, top: 200 }
  expect segment(150, 0, 150, 300).touches(area)
  expect segment(0, 100, 200, 300).touches(area)  // It only meets the corner.
  expect not segment(0, 101, 200, 301).touches(area)
}

type Small = Int where 0 <= it <= 5

// On a grid this small, a segment can only enter a rectangle at a whole number of sixtieths.
test "touching agrees with a walk along the segment" (ends: [Small; 4], edges: [Small; 4]) {
  [x1, y1, x2, y2] = ends
  (left, right) = (min(edges[0], edges[1]), max(edges[0], edges[1]))
  (bottom, top) = (min(edges[2], edges[3]), max(edges[2], edges[3]))
  was_inside = any step in 0..=60 {
    (x, y) = (x1 * (60 - step) + x2 * step, y1 * (60 - step) + y2 * step)
    left * 60 <= x <= right * 60 and bottom * 60 <= y <= top * 60
  }

  expect segment(x1, y1, x2, y2).touches(Rectangle { left, right, bottom, top }) == was_inside
}
