// The steps that change a route. src/access.stet decides which roles may take each.
part of route

pub type Step =
  | move_bolt(BoltMove)
  | set_plan(Line)
  | rule(NewRuling)
  | consent(Verdict)
  | review(Verdict)
  | test_climb(Verdict)
  | measure(Measurement)
  | withdraw

pub Step is Json { tag = :member("type") }

pub data BoltMove { number: Int, to: Point }

// A ruling quotes the fall that its author saw, so it can't land on one that has changed since.
pub data NewRuling is Json { fall: Fall, reason: Note }

// In the same way, a verdict names the revision that its author saw.
pub data Verdict is Json { revision: Int, approves: Bool, note: Note? = none }

pub data Measurement is Json { revision: Int, line: Line }

// `new_neighbors` is what `new_neighbors.of_step` gives for this step.
pub fn Route.apply(
  edit self,
  step: Step,
  by: Signature,
  cliff: Cliff,
  new_neighbors: [NewNeighbor],
) {
  claim succeeds == (old self).allows(step, by.member, cliff)
  claim if fails { identical(self, old self) }
  claim if succeeds and step is :move_bolt(move) {
    @line() == (old self).line().with_bolt_at(move.number, move.to)
  }

  claim if succeeds and step is :set_plan(line) { @plan == line and @line() == line }

  // In a closed area no yes is taken, and no step leads out of one with the village's consent
  // intact.
  claim if not avoids_closed_areas((old self).line(), cliff) {
    (fails or not is_progress(step))
      and (@consent is none or not avoids_closed_areas(@line(), cliff))
  }

  // No yes, answer from the village or measurement for one plan counts for another.
  claim @revision >= old @revision and (@plan == old @plan or @revision > old @revision)
  claim if @revision > old @revision {
    @consent is none
      and (every _, review in @reviews { not review.approves })
      and @test_climb()?.approves != true
      and not @is_measured()
  }

  claim if succeeds and step is :consent(verdict) | :review(verdict) | :test_climb(verdict) {
    verdict.revision == @revision
  }

  // Each kind of approval comes only from its own step, in the name of whoever took that.
  claim if @consent is some(given) and @consent != old @consent {
    step is :consent(_) and given.by == by
  }

  claim every member, review in @reviews {
    (old @reviews).get(member) == review or (step is :review(_) and member == by.member)
  }

  claim if @test_climb() is some(climb) and @test_climb() != (old self).test_climb() {
    step is :test_climb(_) and (climb.by == by or (old @test_climbs).has(climb))
  }

  claim every climb in @failed_climbs() {
    (old self).failed_climbs().has(climb) or (step is :test_climb(_) and climb.by == by)
  }

  claim every ruling in @rulings {
    (old @rulings).has(ruling) or (step is :rule(new) and ruling.records(new, by))
  }

  // No step leaves one person as both the village's yes and a test climber, whatever their roles.
  claim (old self).has_consent_from_climber() or not @has_consent_from_climber()

  // Nor as both the village's yes and an approving reviewer.
  claim every member: Text {
    (old self).has_consent_and_approval_from(member) or not @has_consent_and_approval_from(member)
  }

  // A verdict is saved just as it was given, so a no never becomes a yes.
  claim if succeeds and step is :consent(verdict) { records(@consent, verdict, by) }
  claim if succeeds and step is :review(verdict) { records(@reviews.get(by.member), verdict, by) }

  // A failed climb joins those that stand. A pass ends its author's, and is saved if that was the
  // last. Neither changes the order of the rest.
  claim if succeeds and step is :test_climb(verdict) {
    (earlier, later) = ((old self).failed_climbs(), @failed_climbs())
    if verdict.approves {
      later == earlier.filter(climb => climb.by.member != by.member)
        and (not later.is_empty() or records(@test_climb(), verdict, by))
    } else {
      (any climb in later { records(climb, verdict, by) })
        and later.size >= earlier.size
        and every i, climb in earlier { later[i].by.member == climb.by.member }
    }
  }

  claim if step is not :test_climb(_) { @failed_climbs() == (old self).failed_climbs() }

  // Within a revision, the village's answer stays until it gives another, and a review until its
  // own author does. So does a pass, unless someone reports a failed climb.
  claim if @revision == old @revision and @consent != old @consent { step is :consent(_) }
  claim if @revision == old @revision {
    every member, review in old @reviews {
      @reviews.get(member) == review or (step is :review(_) and member == by.member)
    }
  }

  claim if @revision == old @revision and @test_climb() != (old self).test_climb() {
    step is :test_climb(verdict)
      and if (old self).test_climb() is some(climb) {
        climb.by.member == by.member or (climb.approves and not verdict.approves)
      }
  }

  // Only its author ends an objection or a failed test climb, whatever happens to the plan.
  claim every member, review in old @reviews {
    review.approves
      or @reviews.get(member) == review
      or (step is :review(_) and member == by.member)
  }

  claim if (old self).test_climb() is some(climb) and not climb.approves {
    @test_climb() == climb or (step is :test_climb(_) and climb.by.member == by.member)
  }

  claim every climb in (old self).failed_climbs() {
    @failed_climbs().has(climb) or (step is :test_climb(_) and climb.by.member == by.member)
  }

  // Only the proposer makes a revision. A plan that changes nothing makes one just if the route has
  // new neighbors.
  claim @proposer == old @proposer and @name == old @name
  claim if @revision != old @revision {
    (step is :move_bolt(_) | :set_plan(_))
      and by.member == @proposer.member
      and (@plan != old @plan or @plan != (old self).line() or not (old @new_neighbors).is_empty())
  }

  claim if succeeds and step is :move_bolt(_) | :set_plan(_) { @new_neighbors.is_empty() }

  // The saved measurement is the line that was sent, and only its proposer's next one changes it.
  claim if succeeds and step is :measure(sent) {
    sent.revision == @revision and @survey == Survey { line: sent.line, revision: @revision, by }
  }

  claim if @survey != old @survey { step is :measure(_) and by.member == @proposer.member }

  // Its new neighbors are saved with it, and stay until the next measurement or the next plan.
  claim if succeeds and step is :measure(_) {
    @new_neighbors.ids == sorted_ids(new_neighbors)
  } else {
    @new_neighbors.ids == old @new_neighbors.ids or @revision > old @revision
  }

  // What made them new stays for the whole revision, even once a correction is clear of them.
  claim every encounter: NewNeighbor {
    is_kept = @revision == old @revision and (old @new_neighbors).remembered.has(encounter)
    is_added = succeeds and step is :measure(_) and new_neighbors.has(encounter)
    @new_neighbors.remembered.has(encounter) == (is_kept or is_added)
  }

  // A ruling is saved as it was written, and is on one of the route's falls as they are now. It
  // stays until it's replaced, or its stretch is in neither the plan nor the measured line, or the
  // ground that its fall hits is raised. Once the route is measured, none of the plan's is
  // replaced.
  claim if succeeds and step is :rule(new) {
    @falls(cliff).has(new.fall) and any ruling in @rulings { ruling.records(new, by) }
  }

  claim every ruling in old @rulings {
    @rulings.has(ruling)
      or (step is :rule(new)
        and new.fall.stretch == ruling.fall.stretch
        and not (@is_measured() and @is_for_plan(ruling)))
      or not (@plan.stretches().has(ruling.fall.stretch)
        or @line().stretches().has(ruling.fall.stretch))
      or (ruling.fall.hits_ground and @line().start.y > (old self).line().start.y)
  }

  claim if @line().start.y > (old self).line().start.y {
    every ruling in @rulings { not ruling.fall.hits_ground }
  }

  // The plan's rulings are all that the route has until it's measured, and it gains none after
  // that.
  claim every ruling in @rulings {
    @is_for_plan(ruling)
      == (not (@is_measured() and (old self).is_measured())
        or ((old @rulings).has(ruling) and (old self).is_for_plan(ruling)))
  }

  claim if (old self).was_ruled_from_no_lower() { @was_ruled_from_no_lower() }

  claim @is_withdrawn == (old @is_withdrawn or (succeeds and step is :withdraw))

  if @is_withdrawn { fail Refusal.withdrawn }

  match step {
    :move_bolt(move) => @set_plan(moved(@line(), move), by, cliff)
    :set_plan(line) => @set_plan(line, by, cliff)
    :rule(ruling) => @rule(ruling, by, cliff)
    :consent(verdict) => @answer_for_village(verdict, by, cliff)
    :review(verdict) => @review(verdict, by, cliff)
    :test_climb(verdict) => @report_climb(verdict, by, cliff)
    :measure(measurement) => @measure(measurement, by, cliff, new_neighbors)
    :withdraw => @withdraw(by)
  }
}

// Whether the step is a withdrawal, or a no that isn't on record yet. Nobody can keep taking such
// steps without others in between, so they can be let past a limit.
pub fn Route.is_stopped_by(self, step: Step, by: Signature) -> Bool {
  match step {
    :withdraw => true
    :consent(verdict) => not verdict.approves and @consent?.approves != false
    :review(verdict) => not verdict.approves and @reviews.get(by.member)?.approves != false
    :test_climb(verdict) => not verdict.approves and not @has_failed_climb_by(by.member)
    :move_bolt(_) | :set_plan(_) | :rule(_) | :measure(_) => false
  }
}

spec fn records(decision: Decision?, verdict: Verdict, by: Signature) -> Bool {
  decision is some(saved)
    and saved.approves == verdict.approves
    and saved.note == verdict.note
    and saved.by == by
}

spec fn Ruling.records(self, new: NewRuling, by: Signature) -> Bool {
  @fall == new.fall and @reason == new.reason and @by == by
}

spec fn Route.has_consent_from_climber(self) -> Bool {
  @consent is some(given) and given.approves and @was_climbed_by(given.by.member)
}

spec fn Route.has_consent_and_approval_from(self, member: Text) -> Bool {
  @consent is some(given)
    and given.approves
    and given.by.member == member
    and @reviews.get(member)?.approves == true
}

spec fn is_progress(step: Step) -> Bool {
  match step {
    :consent(verdict) | :review(verdict) | :test_climb(verdict) => verdict.approves
    :rule(_) | :measure(_) => true
    :move_bolt(_) | :set_plan(_) | :withdraw => false
  }
}

fn moved(line: Line, move: BoltMove) -> Line {
  if not (1 <= move.number <= line.bolts.size) { fail Refusal.no_such_bolt }
  if move.to.y <= line.start.y { fail Refusal.below_start }
  line.with_bolt_at(move.number, move.to)
}

fn Route.set_plan(edit self, line: Line, by: Signature, cliff: Cliff) {
  if by.member != @proposer.member { fail Refusal.not_proposer }
  if is_closed(line, cliff) { fail Refusal.closed_area }

  // Sending the same plan again shouldn't cost a route its approvals. But a route that was drilled
  // just on its plan has no other way to put a new neighbor before its reviewers.
  if line != @plan or line != @line() or not @new_neighbors.is_empty() { @revise(line) }
}

fn Route.revise(edit self, plan: Line) {
  @drop_stale_rulings(plan, line: plan)
  @end_passed_climb()
  @plan = plan
  @revision += 1
  @consent = none  // Even its no ends, since the village has to answer again anyway.
  @reviews.retain((_, review) => not review.approves)
  @new_neighbors = NewNeighbors()
}

// A member's role can change, so having this one doesn't show that they aren't a test climber or
// a reviewer.
fn Route.answer_for_village(edit self, verdict: Verdict, by: Signature, cliff: Cliff) {
  if verdict.approves and @is_test_climber(by.member) { fail Refusal.same_person }
  if verdict.approves and @reviews.get(by.member)?.approves == true { fail Refusal.same_person }

  @consent = @decide(verdict, :awaiting_consent, by, cliff)
}

fn Route.review(edit self, verdict: Verdict, by: Signature, cliff: Cliff) {
  if @is_test_climber(by.member) { fail Refusal.same_person }
  if verdict.approves
      and @consent is some(given)
      and given.approves
      and given.by.member == by.member {
    fail Refusal.same_person
  }

  @reviews[by.member] = @decide(verdict, :awaiting_reviews, by, cliff)
}

// A measurement is recorded however bad it is, and `status` then holds the route back.
fn Route.measure(
  edit self,
  measurement: Measurement,
  by: Signature,
  cliff: Cliff,
  new_neighbors: [NewNeighbor],
) {
  if by.member != @proposer.member { fail Refusal.not_proposer }
  if measurement.revision != @revision { fail Refusal.stale_revision }

  // A measurement can be corrected, but not to get out of a closed area without the village's
  // consent.
  if is_closed(@line(), cliff) { fail Refusal.closed_area }
  if not @is_measured() { @check_reached(:awaiting_measurement, cliff) }

  @drop_stale_rulings(@plan, measurement.line)
  @survey = Survey { line: measurement.line, revision: @revision, by }
  @new_neighbors.record(new_neighbors)
}

fn Route.withdraw(edit self, by: Signature) {
  if by.member != @proposer.member { fail Refusal.not_proposer }

  @is_withdrawn = true
}

// Accepts a verdict that belongs to the given stage. A yes has to wait its turn, but a no is always
// heard, so that an approval can be taken back while the route is held up by something else.
fn Route.decide(self, verdict: Verdict, stage: Status, by: Signature, cliff: Cliff) -> Decision {
  if by.member == @proposer.member { fail Refusal.own_route }
  if verdict.revision != @revision { fail Refusal.stale_revision }
  if verdict.approves { @check_reached(stage, cliff) }

  Decision { approves: verdict.approves, note: verdict.note, by }
}

fn Route.check_reached(self, stage: Status, cliff: Cliff) {
  status = @status(cliff)
  if status is :in_closed_area { fail Refusal.closed_area }
  if not status.has_reached(stage) { fail Refusal.too_early }
}
