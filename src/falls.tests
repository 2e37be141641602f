import ./drawing { at, high_line, runout_line, safe_line, vertical, with_ledge }

fn flags(line: Line, cliff: Cliff) -> List<Bool> {
  along(line, cliff).map(fall => fall.is_flagged())
}

test "there's a fall before each bolt, and one before the anchor" {
  // The second is twice its 130 cm, plus 50 cm of slack, plus a tenth of the 530 cm of rope.
  expect along(safe_line(), Cliff {}).map(fall => fall.length) == [350, 363, 460, 540, 560]
  expect not flags(safe_line(), Cliff {}).has(true)
  expect flags(runout_line(), Cliff {}) == [false, false, false, false, true]
}

test "a fall is too long only past the club's limit" {
  longest = along(vertical([1_150, 1_450]), Cliff {})[1]
  expect longest.length == 800 and not longest.is_flagged()
  expect along(vertical([1_151, 1_451]), Cliff {})[1].is_too_long
}

test "a high first bolt is a ground fall, and so is a second that's too far above it" {
  expect not along(vertical([400, 500]), Cliff {})[0].is_flagged()
  expect along(vertical([401, 500]), Cliff {})[0].hits_ground
  expect not along(vertical([350, 494]), Cliff {})[1].is_flagged()
  expect along(vertical([350, 495]), Cliff {})[1].hits_ground
}

test "a ledge is struck if the climber's feet reach it" {
  // From the anchor at 1,050, the harness drops 560, and the feet are 100 lower.
  expect along(safe_line(), with_ledge(900, 1_100, each(390, 1_050)))[4].ledges.has("shelf")
  expect not along(safe_line(), with_ledge(900, 1_100, each(389, 1_051)))[4].is_flagged()
}

test "a ledge is struck before the first bolt too, unless the route starts from it" {
  expect flags(safe_line(), with_ledge(1_100, 1_200, 1))[0]
  expect not flags(safe_line(), with_ledge(1_101, 1_200, 1))[0]
  expect not flags(safe_line(), with_ledge(900, 1_100, 0))[0]
}

test "a start stands on a ledge from end to end, and up to the clearance above it" {
  line = high_line(each(700, 1_300))
  fall = along(line, with_ledge(each(900, 1_000), each(1_000, 1_100), each(1_900, 2_000)))[0]
  expect fall.hits_ground and fall.ledges.has("shelf")

  for cliff in [
    with_ledge(1_001, 1_100, 2_000),
    with_ledge(900, 999, 2_000),
    with_ledge(900, 1_100, 1_899),
  ] {
    expect not flags(line, cliff)[0]
  }

  // One that's higher is in the way, and isn't the ground.
  expect not along(line, with_ledge(900, 1_100, 2_001))[0].hits_ground
}

test "a first bolt is off a ledge only past one of its ends" {
  cliff = with_ledge(900, 1_100, 2_000)
  expect flags(high_line(each(899, 1_101)), cliff)[0]
  expect not flags(high_line(each(900, 1_100)), cliff)[0]
}

test "stepping off a ledge is flagged even onto another, and changes nothing else" {
  var cliff = with_ledge(900, 1_100, 2_000)
  cliff.ledges["narrow"] = Ledge { name: "Narrow", left: 990, right: 1_010, height: 1_950 }
  cliff.ledges["wide"] = Ledge { name: "Wide", left: 0, right: 2_000, height: 2_000 }
  var expected = along(high_line(1_300), Cliff {})
  expected[0].hits_ground = true
  expected[0].ledges.extend(["shelf", "narrow"])
  expect along(high_line(1_300), cliff) == expected
}

test "a fall from a traverse swings past the bolt" {
  traverse = Segment { from: at(1_000, 1_000), to: at(1_300, 1_000) }
  fall = estimate(at(1_000, 0), traverse, with_ledge(500, 600, 800))
  expect fall.length == 300 + 50 + 135 and fall.ledges.has("shelf")
  expect not estimate(at(1_000, 0), traverse, with_ledge(500, 599, 800)).is_flagged()
}

test "a swing is the same from either side, and reaches ledges on both" {
  diagonal = Segment { from: at(1_000, 2_000), to: at(each(880, 1_120), 2_160) }
  (reached, missed) = each((780, 779), (1_220, 1_221))
  fall = estimate(at(1_000, 0), diagonal, with_ledge(reached, reached, 1_600))
  expect fall.length == 160 + 200 + 50 + 225 and fall.ledges.has("shelf")
  expect not estimate(at(1_000, 0), diagonal, with_ledge(missed, missed, 1_600)).is_flagged()
}

test "the rope's stretch alone can drop a climber onto a ledge" {
  // The route starts off the ground and to one side, so 500 + 100 + 50 cm of rope is out.
  stretch = Segment { from: at(1_000, 1_400), to: at(1_000, 1_500) }
  var cliff = with_ledge(900, 1_100, 1_143)
  cliff.allowances.stretch_percent = 0
  expect not estimate(at(700, 1_000), stretch, cliff).is_flagged()

  cliff.allowances.stretch_percent = 1
  fall = estimate(at(700, 1_000), stretch, cliff)
  expect fall.length == 250 + 7 and fall.ledges.has("shelf")
}

test "bolts that are listed out of order are flagged, and no fall is negative" {
  falls = along(vertical([850, 350, 650, 480, 1_050]), Cliff {})
  expect falls[0].hits_ground and falls[2].hits_ground and falls.all(fall => fall.length > 0)
}

type Near = Int where 1 <= it <= 1_500
type Extra = Int where 0 <= it <= 90

test "more slack or stretch never shortens a fall or clears a flag" (
  ends: [Near; 4],
  ledge: [Near; 2],
  slack: Extra,
  percent: Extra,
) {
  stretch = Segment { from: at(ends[0], ends[1]), to: at(ends[2], ends[3]) }
  var cliff = with_ledge(ledge[0], ledge[0] + 300, ledge[1])
  tight = estimate(at(700, 0), stretch, cliff)
  cliff.allowances.slack += slack
  cliff.allowances.stretch_percent += percent
  loose = estimate(at(700, 0), stretch, cliff)
  expect loose.length >= tight.length and loose.ledges.has_all(tight.ledges)
  expect loose.is_flagged() or not tight.is_flagged()
}
