// What must never happen to a climber, said without the zone that `estimate` works with.
part of falls

// Suppose that a falling climber's harness passes through some spot, on `rope` of rope from the
// last bolt. If their body would touch the ground or a ledge there, the fall is flagged for it.
pub proof fn nothing_in_a_swing_is_missed(
  start: Point,
  stretch: Segment,
  cliff: Cliff,
  harness: Point,
  rope: Int,
) {
  spec bolt = stretch.from
  spec climber = stretch.to
  spec clearance = cliff.allowances.clearance

  require bolt != start

  // The rope has no more slack or stretch than the club allows for.
  spec paid_out = distance(bolt, climber) + cliff.allowances.slack

  require (rope - paid_out) * 100
    <= (distance(start, bolt) + paid_out) * cliff.allowances.stretch_percent

  // The spot is in its reach, and is no higher or farther to either side than the climber was.
  require distance(harness, bolt) <= rope
  require harness.y <= climber.y, (harness.x - bolt.x).abs() <= (climber.x - bolt.x).abs()

  spec fall = estimate(start, stretch, cliff)
  claim fall.length >= climber.y - harness.y
  claim if harness.y - clearance <= start.y { fall.hits_ground }
  claim every id, ledge in cliff.ledges {
    is_beside = ledge.left - clearance <= harness.x <= ledge.right + clearance
    if is_beside and harness.y - clearance <= ledge.height <= harness.y {
      if ledge.height > start.y { fall.ledges.has(id) } else { fall.hits_ground }
    }
  }
}

// Suppose that a climber sets off from a ledge, and is at `x` somewhere on the way to the first
// bolt. If that ledge is no longer under them, the fall is flagged for it, whatever else is drawn.
pub proof fn no_step_off_a_ledge_is_missed(line: Line, cliff: Cliff, id: Text, x: Int) {
  spec start = line.start
  spec bolt = line.bolts[0]

  require min(start.x, bolt.x) <= x <= max(start.x, bolt.x)

  spec fall = along(line, cliff)[0]
  claim if cliff.ledges.get(id) is some(ledge) {
    is_underfoot = ledge.left <= start.x <= ledge.right
      and 0 <= start.y - ledge.height <= cliff.allowances.clearance
    if is_underfoot and not (ledge.left <= x <= ledge.right) {
      fall.hits_ground and fall.ledges.has(id)
    }
  }
}

// A club that allows for more slack, stretch or clearance never gets a shorter fall or fewer flags.
pub proof fn caution_never_clears_a_flag(
  start: Point,
  stretch: Segment,
  cliff: Cliff,
  cautious: Allowances,
) {
  spec usual = cliff.allowances

  require cautious.slack >= usual.slack, cautious.stretch_percent >= usual.stretch_percent
  require cautious.clearance >= usual.clearance
  require cautious.max_fall <= usual.max_fall, cautious.max_first_bolt <= usual.max_first_bolt

  spec worse = estimate(start, stretch, Cliff { ..cliff, allowances: cautious })
  claim estimate(start, stretch, cliff).is_no_worse_than(worse)
}
