// A climbing route, on its way from a proposal to the list of open routes.
//
// Its falls and its status are never stored. They're worked out from the cliff as it is now, so a
// new closure, ledge or allowance applies to every route at once.
part guarantees, rulings, status, steps, test_climbs, turns, upgrade

import json { Json }
import server/store
import ./cliff { Allowances, Cliff }
import ./falls { Fall }
import ./geometry { Point }
import ./line { Line }
import ./new_neighbors { NewNeighbor, NewNeighbors, sorted_ids }
import ./refusal { Refusal }
import ./signature { has_letters, Name, Note, Signature }

pub type Route {
  pub readonly name: Name,
  pub readonly proposer: Signature,
  pub readonly plan: Line,
  pub readonly revision: Int = 1,           // counts the plans that it has had
  pub readonly rulings: List<Ruling> = [],  // oldest first

  // These three count for the current revision, though an objection or a failed test climb may have
  // been given on an earlier one.
  pub readonly consent: Decision? = none,
  pub readonly reviews: Map<Text, Decision> = Map(),  // by reviewer, so nobody counts twice
  test_climbs: List<Decision> = [],                   // those that stand, oldest first

  pub readonly survey: Survey? = none,  // the latest, which may be of an earlier revision
  pub readonly new_neighbors: NewNeighbors = NewNeighbors(),  // of the current revision
  pub readonly is_withdrawn: Bool = false,
}
  // Nobody approves their own route, and its test climbers are never among its reviewers.
  claim every ruling in @rulings { ruling.by.member != @proposer.member }
  claim @consent?.by.member != @proposer.member and not @reviews.has(@proposer.member)
  claim every climb in @test_climbs {
    climb.by.member != @proposer.member and not @reviews.has(climb.by.member)
  }

  // A pass stands only by itself.
  claim every climb in @test_climbs { not climb.approves or @test_climbs.size == 1 }

  // Nothing is saved for a measurement that hasn't been sent.
  claim if @survey is some(survey) { survey.revision <= @revision }
  claim every ruling in @rulings {
    if ruling.survey_revision is some(number) {
      @survey is some(survey) and number <= survey.revision
    }
  }
  claim @new_neighbors.is_empty() or @survey?.revision == @revision

pub Route is store.Row {
  version = 2
  fn upgrade(take old: RouteV1) -> Route { old.upgraded() }
}

pub data Decision is Json { approves: Bool, note: Note?, by: Signature }

// The positions that were measured after a revision was drilled.
pub data Survey is Json { line: Line, revision: Int, by: Signature }

pub fn Route.is_measured(self) -> Bool { @survey?.revision == @revision }

// The line that's checked: the plan, until the drilled positions take its place.
pub fn Route.line(self) -> Line {
  claim if @survey?.revision == @revision { @survey?.line == result } else { result == @plan }

  if @survey is some(survey) and @is_measured() { survey.line } else { @plan }
}

pub fn Route.is_within_tolerance(self, allowances: Allowances) -> Bool {
  @is_measured() and @line().follows(@plan, allowances.drilling_tolerance)
}

pub fn Route.falls(self, cliff: Cliff) -> List<Fall> { falls.along(@line(), cliff) }

fn is_closed(line: Line, cliff: Cliff) -> Bool {
  claim result == not avoids_closed_areas(line, cliff)

  cliff.closures.any((_, closure) => line.enters(closure.area))
}

spec fn avoids_closed_areas(line: Line, cliff: Cliff) -> Bool {
  every _, closure in cliff.closures {
    every stretch in line.stretches() { not stretch.touches(closure.area) }
  }
}

pub fn propose(take name: Name, take plan: Line, take proposer: Signature, cliff: Cliff) -> Route {
  claim succeeds == avoids_closed_areas(old plan, cliff)
  claim if succeeds {
    result.consent is none and result.reviews.is_empty() and result.rulings.is_empty()
  }

  claim if succeeds {
    result.test_climbs.is_empty() and result.survey is none and not result.is_withdrawn
  }

  claim if succeeds {
    result.name == old name and result.plan == old plan and result.proposer == old proposer
  }

  if is_closed(plan, cliff) { fail Refusal.closed_area }
  Route { name, proposer, plan }
}
