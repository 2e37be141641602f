// Which ruling counts for a fall. src/route.tests has `Crag`, and the other shared helpers.
import ./club { signed }
import ./drawing { at, high_line, long_finish, runout_line, safe_line, vertical, with_ledge }
import ./geometry { Segment }

// A fall before its second bolt just brushes the ground, if that's at height 0.
fn low_line(ground: Int) -> Line {
  Line { ..vertical([350, 495, 650]), start: at(1_000, ground) }
}

// The plan is ruled on and approved, and then measured as `drilled`.
fn drilled_crag(plan: Line, drilled: Line, cliff: Cliff = Cliff {}) -> Crag {
  var crag = approved_crag(plan, cliff)
  crag.measure(drilled)
  crag
}

fn runout_to(anchor: Int) -> Line { Line { ..runout_line(), anchor: at(1_000, anchor) } }

// How far past the ground each fall would carry the climber's harness.
fn Crag.overshoots(self) -> List<Int> {
  ground = @route.line().start.y
  @route.falls(@cliff).map(fall => ground - (fall.stretch.to.y - fall.length))
}

fn Crag.last_fall(self) -> Fall { @route.falls(@cliff)[4] }

fn Crag.last_ruling(self) -> Ruling? { @route.ruling_for(4, @last_fall(), @cliff)?.ruling }

test "a flagged fall is settled by someone else's ruling" {
  var crag = Crag(runout_line())
  expect crag.status() == :has_flagged_falls
  expect crag.act("ann", crag.ruling_on(4)) fails :own_route
  expect crag.act("bo", crag.ruling_on(3)) fails :no_such_fall
  crag.act("bo", crag.ruling_on(4))
  expect crag.status() == :awaiting_consent
}

test "a ruling with nothing to read settles no fall" {
  var crag = Crag(runout_line())
  fall = crag.route.falls(crag.cliff)[4]

  // Lao is typed with zero-width spaces, so a box that looks empty can still have some.
  reason: Note = each("\u{200b}", " \u{200b}\u{200b} ", "\u{feff}", "\u{0}", "\u{3164}", "...")
  expect crag.act("bo", :rule(NewRuling { fall, reason })) fails :no_reason
  expect crag.status() == :has_flagged_falls

  crag.act("bo", :rule(NewRuling { fall, reason: "ຕົກ\u{200b}ປອດໄພ" }))
  expect crag.status() == :awaiting_consent
}

test "a ruling stands while its fall gets no worse" {
  var crag = Crag(runout_line())
  crag.act("bo", crag.ruling_on(4))
  crag.cliff.allowances.slack = 49
  expect crag.status() == :awaiting_consent
  crag.cliff.allowances.slack = 51
  expect crag.status() == :has_flagged_falls
  crag.cliff = with_ledge(900, 1_100, 900)
  expect crag.status() == :has_flagged_falls
}

test "a ruling is refused if the fall changed while it was being written" {
  var crag = Crag(runout_line())
  ruling = crag.ruling_on(4)
  crag.cliff = with_ledge(900, 1_100, 900)
  expect crag.act("bo", ruling) fails :no_such_fall
}

test "there's no ruling on a closed area" {
  var crag = Crag(runout_line())
  crag.close(between_bolts)
  expect crag.act("bo", crag.ruling_on(4)) fails :closed_area
}

test "moving a bolt ends the rulings on both sides of it, and no others" {
  var crag = Crag(vertical([500, 1_000, 1_500, 2_000]))
  for stretch in 0..4 { crag.act("bo", crag.ruling_on(stretch)) }
  crag.act("ann", move(2, at(1_001, 1_000)))
  expect crag.unsettled() == [false, true, true, false]
  crag.act("ann", move(2, at(1_000, 1_000)))
  expect crag.unsettled() == [false, true, true, false]
}

test "a ruling on a ground fall doesn't cover ground that turns out to be higher" {
  var crag = Crag(low_line(0))
  crag.act("bo", crag.ruling_on(1))
  crag.gather_approvals()
  measurement = Measurement { revision: 1, line: low_line(30) }
  crag.act("ann", each(Step.measure(measurement), Step.set_plan(low_line(105))))
  expect crag.status() == :has_flagged_falls and crag.unsettled()[1]
}

test "a ruling that an earlier build saved still counts, but a fall that it reported is refused" {
  var crag = Crag(low_line(0))
  fall = Fall { ..crag.route.falls(crag.cliff)[1], start_height: none }
  expect crag.act("bo", :rule(NewRuling { fall, reason: "It's soft" })) fails :no_such_fall

  crag.route = Route {
    ..crag.route,
    rulings: [Ruling { fall, reason: "It's soft", by: signed("bo") }],
  }

  expect crag.status() == :awaiting_consent
  crag.act("ann", :set_plan(low_line(1)))
  expect crag.status() == :has_flagged_falls
}

test "a ruling on any fall is refused if the start has moved up or down since it was copied" {
  var crag = Crag(Line { ..runout_line(), start: at(1_000, 5) })
  ruling = crag.ruling_on(4)
  length = crag.route.falls(crag.cliff)[4].length
  crag.act("ann", :set_plan(Line { ..runout_line(), start: at(1_000, each(4, 6)) }))
  expect crag.route.falls(crag.cliff)[4].length == length
  expect crag.act("bo", ruling) fails :no_such_fall
}

type LowGround = Int where 0 <= it < 350

test "a ruling never covers a harder landing than the one that its author saw" (
  first: LowGround,
  measured: List<LowGround>,
  redrawn: List<LowGround>,
) {
  var crag = Crag(low_line(first))
  crag.rule_on_flagged_falls()
  accepted = crag.overshoots()
  crag.gather_approvals()
  for n, ground in measured + redrawn {
    line = low_line(ground)
    if n < measured.size { crag.measure(line) } else { crag.act("ann", :set_plan(line)) }
    for i, fall in crag.route.falls(crag.cliff) {
      if fall.hits_ground and crag.route.ruling_for(i, fall, crag.cliff) is not none {
        expect crag.overshoots()[i] <= accepted[i]
      }
    }
  }
}

test "a ruling on a high first bolt doesn't cover stepping off a ledge" {
  var crag = Crag(high_line(1_300))
  crag.cliff.allowances.max_first_bolt = 389
  crag.act("bo", crag.ruling_on(0))
  expect crag.status() == :awaiting_consent
  crag.cliff.ledges = with_ledge(900, 1_100, 2_000).ledges
  expect crag.status() == :has_flagged_falls
}

test "higher ground leaves the rulings on falls that don't reach it" {
  var crag = Crag(runout_line())
  crag.act("bo", crag.ruling_on(4))
  crag.act("ann", :set_plan(Line { ..runout_line(), start: at(1_000, 10) }))
  expect crag.status() == :awaiting_consent
}

test "a ruling on a long fall isn't carried to one that hits the ground" {
  var crag = drilled_crag(runout_to(1_400), runout_to(1_403))
  expect crag.status() == :open
  crag.measure(runout_to(1_404))
  expect crag.route.falls(crag.cliff)[4].hits_ground and crag.status() == :has_flagged_falls
  crag.act("bo", crag.ruling_on(4))
  expect crag.status() == :open
}

test "a ruling isn't carried to a fall that strikes a ledge which its author didn't see it strike" {
  // The plan's last fall reaches down to 225, and the measured one to 219.
  shelf = with_ledge(900, 1_100, 220)
  var crag = drilled_crag(runout_to(1_200), runout_to(1_205), shelf)
  expect crag.unsettled() == [false, false, false, false, true]

  crag = drilled_crag(runout_to(1_200), runout_to(1_205))
  expect crag.status() == :open
  crag.cliff = shelf
  expect crag.unsettled()[4]
}

test "a ruling on a ledge strike is carried, even if the drilling took the fall past max_fall" {
  crag = drilled_crag(runout_to(1_160), runout_to(1_170), with_ledge(900, 1_100, 300))
  expect crag.route.rulings.all(ruling => not ruling.fall.is_too_long)
  expect crag.route.falls(crag.cliff)[4].is_too_long and crag.status() == :open
}

test "a ruling isn't carried to the fall before another bolt" {
  // Only the plan's last fall is flagged. It hits the ground, as the measured second fall does.
  crag = drilled_crag(vertical([350, 490, 800]), vertical([350, 500, 800]))
  expect crag.unsettled() == [false, true, false]
}

test "a ruling on one measurement isn't carried to its correction" {
  var crag = drilled_crag(safe_line(), vertical([350, 501, 650, 850, 1_050]))
  crag.act("bo", crag.ruling_on(1))
  crag.measure(vertical([350, 500, 650, 850, 1_050]))
  expect crag.status() == :has_flagged_falls
}

test "a ruling isn't carried to a new plan, however near the last measurement that is" {
  var crag = drilled_crag(runout_to(1_200), runout_to(1_205))
  crag.act("ann", :set_plan(Line { ..runout_to(1_200), start: at(700, 0) }))
  expect crag.route.rulings.size == 1 and crag.unsettled()[4]
}

test "a later ruling on a shorter fall leaves the plan's own ruling standing" {
  var crag = drilled_crag(long_finish(20, 1_280), long_finish(40, 1_280))
  crag.act("cy", crag.ruling_on(4))
  expect crag.last_ruling()?.by.member == "cy"

  plan = crag.route.plan
  crag.act("ann", each(Step.measure(Measurement { revision: 1, line: plan }), Step.set_plan(plan)))
  expect crag.last_ruling()?.by.member == "bo"
}

test "a ruling on a measured line is carried once that line has been made the plan" {
  var crag = drilled_crag(long_finish(20, 1_212), long_finish(0, 1_212))
  crag.act("cy", crag.ruling_on(4))
  crag.act("ann", :set_plan(crag.route.line()))

  // A ruling on the new plan is carried too, though an earlier revision was measured before it.
  author = each("cy", "bo")
  if author == "bo" { crag.act("bo", crag.ruling_on(4)) }
  crag.gather_approvals()
  crag.measure(long_finish(0, 1_230))
  expect crag.status() == :open and crag.last_ruling()?.by.member == author
}

test "a ruling that an earlier build saved counts as the plan's" {
  var crag = drilled_crag(long_finish(20, 1_212), long_finish(0, 1_212))
  saved = Ruling { fall: crag.last_fall(), reason: "It's steep", by: signed("bo") }
  crag.route = Route { ..crag.route, rulings: [saved] }
  crag.measure(long_finish(0, 1_230))
  expect crag.status() == :open
}

test "repeated rulings on a measured fall replace each other" {
  var crag = drilled_crag(long_finish(20, 1_280), long_finish(20, 1_280))
  for name in ["cy", "eve", "cy"] { crag.act(name, crag.ruling_on(4)) }
  expect crag.route.rulings.map(ruling => ruling.by.member) == ["bo", "cy"]
}

// With so few places, a measured line often has the plan's last stretch.
type Shift = Int where -1 <= it <= 1
type Sequel = measured(start: Shift, anchor: Shift) | ruled

test "a ruling that's written after drilling changes nothing but the falls that it covers" (
  sequels: List<Sequel>,
) {
  // The plan's last fall is just short of being flagged, or is ruled on by Bo.
  anchor = each(1_212, 1_280)
  var crag = drilled_crag(long_finish(20, anchor), long_finish(20, anchor))
  var unruled_twin = copy crag, accepted = Map<Segment, Int>()
  for sequel in sequels {
    match sequel {
      :measured(start, shift) => {
        crag.measure(long_finish(20 + 20 * start, anchor + 25 * shift))
        unruled_twin.measure(crag.route.line())
      }
      :ruled => if crag.last_fall().is_flagged() {
        crag.act("cy", crag.ruling_on(4))
        accepted[crag.last_fall().stretch] = crag.last_fall().length
      }
    }

    fall = crag.last_fall()
    accepted.retain((stretch, _) => stretch == fall.stretch or stretch.to.y == anchor)
    if accepted.get(fall.stretch) is some(length) and fall.length <= length {
      expect crag.last_ruling()?.by.member == "cy"
    } else {
      expect crag.last_ruling() == unruled_twin.last_ruling()
    }
  }
}
