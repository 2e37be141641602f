// The steps that change a route. src/access.stet decides which roles may take each.
part of route

pub type Step =
  | move_bolt(BoltMove)
  | set_plan(Line)
  | rule(NewRuling)
  | consent(Verdict)
  | review(Verdict)
  | test_climb(Verdict)
  | measure(Measurement)
  | withdraw

pub Step is Json { tag = :member("type") }

pub data BoltMove { number: Int, to: Point }

// A ruling quotes the fall that its author saw, so it can't land on one that has changed since.
pub data NewRuling is Json { fall: Fall, reason: Note }

// In the same way, a verdict names the revision that its author saw.
pub data Verdict is Json { revision: Int, approves: Bool, note: Note? = none }

pub data Measurement is Json { revision: Int, line: Line }

// `new_neighbors` is what `new_neighbors.of_step` gives for this step.
pub fn Route.apply(
  edit self,
  step: Step,
  by: Signature,
  cliff: Cliff,
  new_neighbors: [NewNeighbor],
) {
  claim succeeds == (old self).allows(step, by.member, cliff)
  claim if fails { identical(self, old self) }

  // src/guarantees.stet spells these out.
  claim if succeeds { plan_guarantees(old self, self, step, by) }
  claim if succeeds { closure_guarantees(old self, self, step, cliff) }
  claim if succeeds { ruling_guarantees(old self, self, step, by, cliff) }
  claim if succeeds { consent_guarantees(old self, self, step, by) }
  claim if succeeds { review_guarantees(old self, self, step, by) }
  claim if succeeds { test_climb_guarantees(old self, self, step, by) }
  claim if succeeds { measurement_guarantees(old self, self, step, by) }
  claim if succeeds { new_neighbor_guarantees(old self, self, step, new_neighbors) }

  if @is_withdrawn { fail Refusal.withdrawn }

  match step {
    :move_bolt(move) => @set_plan(moved(@line(), move), by, cliff)
    :set_plan(line) => @set_plan(line, by, cliff)
    :rule(ruling) => @rule(ruling, by, cliff)
    :consent(verdict) => @answer_for_village(verdict, by, cliff)
    :review(verdict) => @review(verdict, by, cliff)
    :test_climb(verdict) => @report_climb(verdict, by, cliff)
    :measure(measurement) => @measure(measurement, by, cliff, new_neighbors)
    :withdraw => @withdraw(by)
  }
}

// Whether the step is a withdrawal, or a no that isn't on record yet. Nobody can keep taking such
// steps without others in between, so they can be let past a limit.
pub fn Route.is_stopped_by(self, step: Step, by: Signature) -> Bool {
  match step {
    :withdraw => true
    :consent(verdict) => not verdict.approves and @consent?.approves != false
    :review(verdict) => not verdict.approves and @reviews.get(by.member)?.approves != false
    :test_climb(verdict) => not verdict.approves and not @has_failed_climb_by(by.member)
    :move_bolt(_) | :set_plan(_) | :rule(_) | :measure(_) => false
  }
}

fn moved(line: Line, move: BoltMove) -> Line {
  if not (1 <= move.number <= line.bolts.size) { fail Refusal.no_such_bolt }
  if move.to.y <= line.start.y { fail Refusal.below_start }
  line.with_bolt_at(move.number, move.to)
}

fn Route.set_plan(edit self, line: Line, by: Signature, cliff: Cliff) {
  if by.member != @proposer.member { fail Refusal.not_proposer }
  if is_closed(line, cliff) { fail Refusal.closed_area }

  // Sending the same plan again shouldn't cost a route its approvals. But a route that was drilled
  // just on its plan has no other way to put a new neighbor before its reviewers.
  if line != @plan or line != @line() or not @new_neighbors.is_empty() { @revise(line) }
}

fn Route.revise(edit self, plan: Line) {
  @drop_stale_rulings(plan, line: plan)
  @end_passed_climb()
  @plan = plan
  @revision += 1
  @consent = none  // Even its no ends, since the village has to answer again anyway.
  @reviews.retain((_, review) => not review.approves)
  @new_neighbors = NewNeighbors()
}

// A member's role can change, so having this one doesn't show that they aren't a test climber or
// a reviewer.
fn Route.answer_for_village(edit self, verdict: Verdict, by: Signature, cliff: Cliff) {
  if verdict.approves and @is_test_climber(by.member) { fail Refusal.same_person }
  if verdict.approves and @reviews.get(by.member)?.approves == true { fail Refusal.same_person }

  @consent = @decide(verdict, :awaiting_consent, by, cliff)
}

fn Route.review(edit self, verdict: Verdict, by: Signature, cliff: Cliff) {
  if @is_test_climber(by.member) { fail Refusal.same_person }
  if verdict.approves
      and @consent is some(given)
      and given.approves
      and given.by.member == by.member {
    fail Refusal.same_person
  }

  @reviews[by.member] = @decide(verdict, :awaiting_reviews, by, cliff)
}

// A measurement is recorded however bad it is, and `status` then holds the route back.
fn Route.measure(
  edit self,
  measurement: Measurement,
  by: Signature,
  cliff: Cliff,
  new_neighbors: [NewNeighbor],
) {
  if by.member != @proposer.member { fail Refusal.not_proposer }
  if measurement.revision != @revision { fail Refusal.stale_revision }

  // A measurement can be corrected, but not to get out of a closed area without the village's
  // consent.
  if is_closed(@line(), cliff) { fail Refusal.closed_area }
  if not @is_measured() { @check_reached(:awaiting_measurement, cliff) }

  @drop_stale_rulings(@plan, measurement.line)
  @survey = Survey { line: measurement.line, revision: @revision, by }
  @new_neighbors.record(new_neighbors)
}

fn Route.withdraw(edit self, by: Signature) {
  if by.member != @proposer.member { fail Refusal.not_proposer }

  @is_withdrawn = true
}

// Accepts a verdict that belongs to the given stage. A yes has to wait its turn, but a no is always
// heard, so that an approval can be taken back while the route is held up by something else.
fn Route.decide(self, verdict: Verdict, stage: Status, by: Signature, cliff: Cliff) -> Decision {
  if by.member == @proposer.member { fail Refusal.own_route }
  if verdict.revision != @revision { fail Refusal.stale_revision }
  if verdict.approves { @check_reached(stage, cliff) }

  Decision { approves: verdict.approves, note: verdict.note, by }
}

fn Route.check_reached(self, stage: Status, cliff: Cliff) {
  status = @status(cliff)
  if status is :in_closed_area { fail Refusal.closed_area }
  if not status.has_reached(stage) { fail Refusal.too_early }
}
