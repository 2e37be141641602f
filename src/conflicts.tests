import ./drawing { at, safe_line }

test "parallel lines are crowded only inside the club's spacing" {
  expect conflict(safe_line(), safe_line(1_150), 150) is none
  expect conflict(safe_line(), safe_line(1_149), 150) == :crowds
  expect conflict(safe_line(), safe_line(), each(0, 150)) == :crosses
}

test "lines cross even if none of their bolts are near" {
  diagonal = Line { start: at(0, 0), bolts: [at(2_000, 1_100)], anchor: at(2_000, 1_200) }
  expect conflict(safe_line(), diagonal, 10) == :crosses
}

test "a bolt crowds the middle of a neighbor's stretch" {
  bent = Line { start: at(2_000, 0), bolts: [at(1_040, 750)], anchor: at(2_000, 1_200) }
  expect conflict(safe_line(), bent, 41) == :crowds and conflict(bent, safe_line(), 41) == :crowds
  expect conflict(safe_line(), bent, 40) is none
}

test "lines may span the whole drawing" {
  rising = Line { start: at(0, 0), bolts: [at(200_000, 50_000)], anchor: at(200_000, 50_000) }
  corner = Line { start: at(199_000, 0), bolts: [at(200_000, 1)], anchor: at(200_000, 2) }
  expect conflict(rising, corner, 5_000) is none
}

type Small = Int where 1 <= it <= 6

// The model walks along one segment in small steps, and measures each spot's distance to the other.
fn gap(a: Segment, b: Segment) -> F64 {
  (dx, dy) = (F64(b.to.x - b.from.x), F64(b.to.y - b.from.y))
  var least = F64.infinity()
  for step in 0..=200 {
    x = F64(a.from.x - b.from.x) + F64((a.to.x - a.from.x) * step) / 200.0
    y = F64(a.from.y - b.from.y) + F64((a.to.y - a.from.y) * step) / 200.0
    t = if b.from == b.to { 0.0 } else { ((x * dx + y * dy) / (dx * dx + dy * dy)).clamp(0.0, 1.0) }
    least = min(least, ((x - t * dx).powi(2) + (y - t * dy).powi(2)).sqrt())
  }

  least
}

fn small_line(n: [Small; 5]) -> Line {
  Line { start: at(n[0], 0), bolts: [at(n[1], n[2])], anchor: at(n[3], n[4]) }
}

// On this grid, lines that don't meet are at least 0.12 apart, and the walk is off by under 0.02.
test "conflicts agree with a walk along both lines" (ours: [Small; 5], theirs: [Small; 5]) {
  (a, b) = (small_line(ours), small_line(theirs))
  gaps = a.stretches().flat_map(first => b.stretches().map(second => gap(first, second)))
  spacing = each(0, 1, 2)
  found = conflict(a, b, spacing)
  if gaps.any(least => least < 0.05) {
    expect found == :crosses
  } else if gaps.any(least => least < F64(spacing) - 0.000_001) {
    expect found == :crowds
  } else {
    expect found is none
  }
}
