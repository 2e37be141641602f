import ./cliff { Closure }
import ./club { approvals, signed }
import ./drawing { at, high_line, runout_line, safe_line, vertical, with_ledge }
import ./geometry { Rectangle }

// Ann's route, and the cliff that it's on.
pub data Crag { route: Route, cliff: Cliff = Cliff {} }

fn Crag.new(line: Line) -> Crag {
  Crag { route: propose("Sticky Rice", line, signed("ann"), Cliff {}) }
}

pub fn Crag.status(self) -> Status { @route.status(@cliff) }

pub fn Crag.act(edit self, name: Str, step: Step) {
  @route.apply(step, signed(name), @cliff, new_neighbors: [])
}

pub fn Crag.ruling_on(self, stretch: Int) -> Step {
  :rule(NewRuling {
    fall: @route.falls(@cliff)[stretch],
    reason: "It's steep, so the fall is clean",
  })
}

fn Crag.close(edit self, area: Rectangle) {
  @cliff.closures["shrine"] = Closure { area, reason: "A shrine", by: signed("kham") }
}

const between_bolts = Rectangle { left: 900, right: 1_100, bottom: 700, top: 720 }

fn move(number: Int, to: Point) -> Step { :move_bolt(BoltMove { number, to }) }

fn Crag.unsettled(self) -> List<Bool> {
  estimates = @route.falls(@cliff)
  List.filled_by(estimates.size, i => {
    estimates[i].is_flagged() and @route.ruling_for(i, estimates[i], @cliff) is none
  })
}

fn Crag.rule_on_flagged_falls(edit self) {
  for i, is_flagged in @unsettled() {
    if is_flagged { @act("bo", @ruling_on(i)) }
  }
}

fn Crag.yes(self) -> Verdict { Verdict { revision: @route.revision, approves: true } }
pub fn Crag.no(self) -> Verdict { Verdict { revision: @route.revision, approves: false } }

fn Crag.gather_approvals(edit self) {
  for (name, step) in approvals(@route.revision) { @act(name, step) }
}

pub fn Crag.measure(edit self, line: Line, name: Str = "ann") {
  @act(name, :measure(Measurement { revision: @route.revision, line }))
}

// The plan has a ruling on each flagged fall, and every approval.
pub fn approved_crag(plan: Line = safe_line(), cliff: Cliff = Cliff {}) -> Crag {
  var crag = Crag { ..Crag(plan), cliff }
  crag.rule_on_flagged_falls()
  crag.gather_approvals()
  crag
}

test "moving a bolt can mend the stretch above it and spoil the one below" {
  var crag = Crag(runout_line())
  crag.act("ann", move(4, at(1_000, 1_000)))
  expect crag.unsettled() == [false, false, false, true, false]
  crag.act("ann", move(4, at(1_000, 900)))
  expect crag.status() == :awaiting_consent and crag.route.revision == 3
}

test "a move that's refused or changes nothing makes no revision" {
  var crag = Crag(safe_line())
  expect crag.act("bo", move(1, at(1_000, 300))) fails :not_proposer
  expect crag.act("ann", move(each(-1, 0, 5), at(1_000, 300))) fails :no_such_bolt
  expect crag.act("ann", move(1, at(1_000, 0))) fails :below_start
  crag.act("ann", :set_plan(safe_line()))
  expect crag.route.revision == 1
}

test "a line can be redrawn out of a closed area, but not into one" {
  var crag = Crag(safe_line())
  crag.close(between_bolts)
  crag.act("ann", :set_plan(safe_line(1_101)))
  expect crag.status() == :awaiting_consent
  expect crag.act("ann", move(3, at(1_090, 650))) fails :closed_area
  expect crag.act("ann", move(4, at(1_090, 850))) fails :closed_area
}

test "consent comes first, then two reviewers, and then someone else's test climb" {
  var crag = Crag(runout_line())
  expect crag.act("kham", :consent(crag.yes())) fails :too_early
  crag.act("bo", crag.ruling_on(4))
  expect crag.act("bo", :review(crag.yes())) fails :too_early
  crag.act("kham", :consent(crag.yes()))

  for _ in 0..2 { crag.act("bo", :review(crag.yes())) }
  expect crag.status() == :awaiting_reviews
  expect crag.act("dao", :test_climb(each(crag.yes(), crag.no()))) fails :too_early
  crag.act("cy", :review(crag.yes()))

  expect crag.act("cy", :test_climb(crag.yes())) fails :same_person
  crag.act("dao", :test_climb(crag.yes()))
  expect crag.act("dao", :review(crag.yes())) fails :same_person
  expect crag.status() == :awaiting_measurement
}

test "nobody approves their own route" {
  var crag = Crag(safe_line())
  expect crag.act("ann", :consent(crag.yes())) fails :own_route
  crag.act("kham", :consent(crag.yes()))
  expect crag.act("ann", :review(crag.yes())) fails :own_route
  for name in ["bo", "cy"] { crag.act(name, :review(crag.yes())) }
  expect crag.act("ann", :test_climb(crag.yes())) fails :own_route
}

test "a yes as the village or as a reviewer bars the other only while it stands" {
  var crag = approved_crag()
  expect crag.act("bo", :consent(crag.yes())) fails :same_person
  crag.act("bo", :review(crag.no()))
  crag.act("bo", :consent(crag.yes()))
  crag.act("kham", :review(crag.yes()))

  expect crag.act("bo", :review(crag.yes())) fails :same_person
  crag.act("noy", :consent(crag.yes()))
  crag.act("bo", :review(crag.yes()))
  expect crag.status() == :awaiting_measurement
}

test "a consent and a review that were saved from one person still count" {
  var crag = approved_crag()
  crag.route = Route { ..crag.route, consent: crag.route.reviews["bo"] }
  crag.measure(safe_line())
  expect crag.status() == :open
}

test "a no can't be outvoted" {
  var crag = approved_crag()
  crag.act("dao", :test_climb(crag.no()))
  expect crag.act("eve", :test_climb(crag.yes())) fails :already_climbed
  expect crag.status() == :test_climb_failed

  crag.act("eve", :review(crag.no()))
  expect crag.status() == :reviewer_objects

  crag.act("kham", :consent(crag.no()))
  expect crag.act("eve", :review(crag.yes())) fails :too_early
  expect crag.status() == :consent_refused
}

test "an objection outlasts later approvals, until its author takes it back" {
  var crag = Crag(safe_line())
  crag.act("eve", :review(crag.no()))
  crag.act("kham", :consent(crag.yes()))
  for name in ["bo", "cy"] { crag.act(name, :review(crag.yes())) }
  crag.act("ann", :set_plan(safe_line()))
  expect crag.status() == :reviewer_objects

  crag.act("eve", :review(crag.yes()))
  expect crag.status() == :awaiting_test_climb
}

test "moving a bolt ends every approval, and one for the old plan is refused" {
  var crag = approved_crag()
  late = crag.yes()
  crag.act("ann", move(4, at(1_000, 851)))
  expect crag.route.consent is none and crag.route.reviews.is_empty()
  expect crag.route.test_climb() is none
  expect crag.act("kham", :consent(late)) fails :stale_revision
}

test "each kind of new plan keeps an objection and a failed climb, and ends the other verdicts" {
  var crag = approved_crag()
  crag.measure(safe_line(1_001))
  crag.act("dao", :test_climb(crag.no()))
  crag.act("bo", :review(crag.no()))
  crag.act("kham", :consent(crag.no()))
  (objection, climb) = (crag.route.reviews["bo"], copy crag.route.test_climb())

  steps: List<Step> = each(
    [move(4, at(1_001, 851)), move(4, at(1_001, 850))],
    [Step.set_plan(safe_line(5_000))],
    [Step.set_plan(safe_line())],  // This is new only because the route was measured elsewhere.
  )

  for step in steps { crag.act("ann", step) }
  expect crag.route.reviews.values() == [objection] and crag.route.test_climb() == climb
  expect crag.status() == :awaiting_consent
}

test "a no that its author took back doesn't return with a new plan" {
  var crag = approved_crag()
  crag.act("dao", :test_climb(crag.no()))
  crag.act("bo", :review(crag.no()))
  crag.act("ann", move(4, at(1_000, 851)))
  crag.gather_approvals()
  crag.act("ann", move(4, at(1_000, 850)))
  expect crag.route.reviews.is_empty() and crag.route.test_climb() is none
}

test "in a closed area a yes is refused, but a no is heard" {
  var crag = approved_crag()
  crag.close(between_bolts)
  expect crag.act("kham", :consent(crag.yes())) fails :closed_area
  expect crag.act("eve", :review(crag.yes())) fails :closed_area
  expect crag.act("dao", :test_climb(crag.yes())) fails :closed_area
  crag.act("fay", :test_climb(crag.no()))
  crag.act("bo", :review(crag.no()))
  crag.cliff = Cliff {}
  expect crag.status() == :reviewer_objects
}

test "only its proposer measures a route, once it's approved" {
  var crag = Crag(safe_line())
  expect crag.measure(safe_line()) fails :too_early
  crag.gather_approvals()
  expect crag.measure(safe_line(), "bo") fails :not_proposer
  crag.measure(safe_line())
  expect crag.status() == :open
}

test "a measurement of any other revision is refused" {
  var crag = approved_crag()
  crag.act("ann", move(4, at(1_000, 860)))
  crag.gather_approvals()
  stale = Step.measure(Measurement { revision: each(1, 3), line: safe_line() })
  expect crag.act("ann", stale) fails :stale_revision
  expect crag.status() == :awaiting_measurement

  // Nor is it taken as a correction.
  crag.measure(crag.route.plan)
  expect crag.act("ann", stale) fails :stale_revision
  expect crag.route.line() == crag.route.plan
}

test "a bolt that's drilled within tolerance can still flag a fall" {
  var crag = approved_crag()
  crag.measure(vertical([350, 500, 650, 850, 1_050]))
  expect crag.status() == :has_flagged_falls
  crag.act("bo", crag.ruling_on(1))
  expect crag.status() == :open
}

test "a line that's drilled off its plan needs approvals of its own" {
  var crag = approved_crag()
  crag.measure(safe_line(1_030))
  expect crag.status() == :open

  drilled = each(safe_line(1_031), vertical([350, 480, 650, 850, 1_040, 1_050]))
  crag.measure(drilled)
  expect crag.status() == :drilled_off_plan

  crag.act("ann", :set_plan(drilled))
  expect crag.status() == :awaiting_consent
}

// Point 0 is the start, and the last is the anchor.
fn with_point_shifted(line: Line, index: Int, across: Int, up: Int) -> Line {
  var points = line.points()
  points[index] = at(points[index].x + across, points[index].y + up)
  last = points.size - 1
  Line { start: points[0], bolts: copy points[1..last], anchor: points[last] }
}

test "one point that's past the tolerance holds a route back, whichever way it's off" {
  // This starts off the ground and is closely bolted, so any point can shift without a flagged
  // fall.
  plan = Line { ..vertical([400, 450, 500, 550]), start: at(1_000, 50) }
  var crag = Crag(plan)
  crag.gather_approvals()

  (index, x_sign, y_sign) = (each(0..5), each(-1, 1), each(-1, 1))
  (at_limit, past_limit) = each(((30, 0), (31, 0)), ((0, 30), (0, 31)), ((18, 24), (19, 24)))
  crag.measure(with_point_shifted(plan, index, at_limit.0 * x_sign, at_limit.1 * y_sign))
  expect crag.status() == :open
  crag.measure(with_point_shifted(plan, index, past_limit.0 * x_sign, past_limit.1 * y_sign))
  expect crag.status() == :drilled_off_plan
}

test "a tighter tolerance takes an open route off the list" {
  var crag = approved_crag()
  crag.measure(with_point_shifted(safe_line(), 3, 0, 1))
  expect crag.status() == :open
  crag.cliff.allowances.drilling_tolerance = 0
  expect crag.status() == :drilled_off_plan
  crag.measure(safe_line())
  expect crag.status() == :open
}

test "moving a bolt of an open route calls for a new measurement" {
  var crag = approved_crag()
  crag.measure(safe_line(1_010))
  crag.act("ann", move(4, at(1_010, 860)))
  expect crag.route.plan == vertical([350, 480, 650, 860, 1_050], 1_010)
  crag.gather_approvals()
  expect crag.status() == :awaiting_measurement
}

test "a line that's drilled into a closed area can't be measured back out of it" {
  var crag = approved_crag()
  crag.close(Rectangle { ..between_bolts, left: 1_010 })
  crag.measure(safe_line(1_010))
  expect crag.status() == :in_closed_area
  expect crag.measure(safe_line()) fails :closed_area
  crag.act("ann", :set_plan(safe_line()))
  expect crag.status() == :awaiting_consent
}

test "an open route that turns out to step off a ledge needs a ruling or a moved bolt" {
  var crag = Crag(high_line(1_300))
  crag.gather_approvals()
  crag.measure(high_line(1_300))
  crag.cliff = with_ledge(900, 1_100, 2_000)
  expect crag.status() == :has_flagged_falls

  (name, remedy, status) = each(
    ("bo", crag.ruling_on(0), Status.open),
    ("ann", Step.set_plan(high_line(1_100)), Status.awaiting_consent),
  )

  crag.act(name, remedy)
  expect crag.status() == status
}
