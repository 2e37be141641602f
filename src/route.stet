// A climbing route, on its way from a proposal to the list of open routes.
//
// Its falls and its status are never stored. They're worked out from the cliff as it is now, so a
// new closure, ledge or allowance applies to every route at once.
part steps

import json { Json }
import server/store
import ./cliff { Cliff }
import ./falls { Fall }
import ./geometry { Point }
import ./line { Line }
import ./refusal { Refusal }
import ./signature { Name, Note, Signature }

pub type Route {
  pub readonly name: Name,
  pub readonly proposer: Signature,
  pub readonly plan: Line,
  pub readonly revision: Int = 1,  // counts the plans that it has had
  pub readonly rulings: List<Ruling> = [],

  // These three are about the current revision.
  pub readonly consent: Decision? = none,
  pub readonly reviews: Map<Text, Decision> = Map(),  // by reviewer, so nobody counts twice
  pub readonly test_climb: Decision? = none,

  pub readonly survey: Survey? = none,  // the latest, which may be of an earlier revision
  pub readonly is_withdrawn: Bool = false,
}
  // Nobody approves their own route, and its test climber is never one of its reviewers.
  claim every ruling in @rulings { ruling.by.member != @proposer.member }
  claim @consent?.by.member != @proposer.member and not @reviews.has(@proposer.member)
  claim if @test_climb is some(climb) {
    climb.by.member != @proposer.member and not @reviews.has(climb.by.member)
  }
  claim if @survey is some(survey) { survey.revision <= @revision }

pub Route is store.Row

// An experienced bolter's written reason for accepting a flagged fall.
pub data Ruling { fall: Fall, reason: Note, by: Signature }

pub data Decision is Json { approves: Bool, note: Note?, by: Signature }

// The positions that were measured after a revision was drilled.
pub data Survey is Json { line: Line, revision: Int, by: Signature }

const reviews_needed = 2

// The first thing that stands in a route's way, in the order that they're dealt with.
pub type Status =
  | withdrawn
  | in_closed_area
  | has_flagged_falls
  | awaiting_consent
  | consent_refused
  | awaiting_reviews
  | reviewer_objects
  | awaiting_test_climb
  | test_climb_failed
  | awaiting_measurement
  | drilled_off_plan
  | open

pub Status is Json

fn Status.has_reached(self, stage: Status) -> Bool { Int(self) >= Int(stage) }

pub fn Route.status(self, cliff: Cliff) -> Status {
  spec is_clear = not @is_withdrawn and avoids_closed_areas(@line(), cliff)
  spec are_falls_settled = every fall in falls.along(@line(), cliff) { is_settled(fall, @rulings) }
  claim (result is :withdrawn | :in_closed_area) == not is_clear
  claim (result is :has_flagged_falls) == (is_clear and not are_falls_settled)
  spec may_be_drilled = is_clear and are_falls_settled and @has_every_approval()
  claim (result is :awaiting_measurement | :drilled_off_plan | :open) == may_be_drilled
  claim (result is :open) == (may_be_drilled and @was_measured_on_plan(cliff))

  if @is_withdrawn { return :withdrawn }
  if is_closed(@line(), cliff) { return :in_closed_area }
  if @falls(cliff).any(fall => fall.is_flagged() and @ruling_for(fall) is none) {
    return :has_flagged_falls
  }

  consent = @consent else return :awaiting_consent
  if not consent.approves { return :consent_refused }

  if @reviews.any((_, review) => not review.approves) { return :reviewer_objects }
  if @reviews.size < reviews_needed { return :awaiting_reviews }

  climb = @test_climb else return :awaiting_test_climb
  if not climb.approves { return :test_climb_failed }

  if not @is_measured() { return :awaiting_measurement }
  if @line().follows(@plan, cliff.allowances.drilling_tolerance) {
    :open
  } else {
    :drilled_off_plan
  }
}

spec fn Route.was_measured_on_plan(self, cliff: Cliff) -> Bool {
  @survey is some(survey)
    and survey.revision == @revision
    and survey.line == @line()
    and survey.line.follows(@plan, cliff.allowances.drilling_tolerance)
}

spec fn Route.has_every_approval(self) -> Bool {
  @consent?.approves == true
    and @reviews.size >= 2
    and (every _, review in @reviews { review.approves })
    and @test_climb?.approves == true
}

// This spells the rule out, so that a slip in `is_flagged` or `ruling_for` can't pass.
spec fn is_settled(fall: Fall, rulings: [Ruling]) -> Bool {
  is_clean = not fall.is_too_long and not fall.hits_ground and fall.ledges.is_empty()
  is_clean or any ruling in rulings {
    ruling.fall.stretch == fall.stretch
      and ruling.fall.length >= fall.length
      and (ruling.fall.is_too_long or not fall.is_too_long)
      and (ruling.fall.hits_ground or not fall.hits_ground)
      and ruling.fall.ledges.has_all(fall.ledges)
  }
}

pub fn Route.is_measured(self) -> Bool { @survey?.revision == @revision }

// The line that's checked: the plan, until the drilled positions take its place.
pub fn Route.line(self) -> Line {
  if @survey is some(survey) and @is_measured() { survey.line } else { @plan }
}

pub fn Route.falls(self, cliff: Cliff) -> List<Fall> { falls.along(@line(), cliff) }

pub fn Route.ruling_for(self, fall: Fall) -> read Ruling? {
  @rulings.first_where(ruling => fall.is_no_worse_than(ruling.fall))
}

fn is_closed(line: Line, cliff: Cliff) -> Bool {
  claim result == not avoids_closed_areas(line, cliff)

  cliff.closures.any((_, closure) => line.enters(closure.area))
}

spec fn avoids_closed_areas(line: Line, cliff: Cliff) -> Bool {
  every _, closure in cliff.closures {
    every stretch in line.stretches() { not stretch.touches(closure.area) }
  }
}

pub fn propose(take name: Name, take plan: Line, take proposer: Signature, cliff: Cliff) -> Route {
  claim succeeds == avoids_closed_areas(old plan, cliff)

  if is_closed(plan, cliff) { fail Refusal.closed_area }
  Route { name, proposer, plan }
}
