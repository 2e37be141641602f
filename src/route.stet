// A climbing route, on its way from a proposal to the list of open routes.
//
// Its falls and its status are never stored. They're worked out from the cliff as it is now, so a
// new closure, ledge or allowance applies to every route at once.
part rulings, status, steps, turns

import json { Json }
import server/store
import ./cliff { Allowances, Cliff }
import ./falls { Fall }
import ./geometry { Point }
import ./line { Line }
import ./new_neighbors { NewNeighbor }
import ./refusal { Refusal }
import ./signature { has_letters, Name, Note, Signature }

pub type Route {
  pub readonly name: Name,
  pub readonly proposer: Signature,
  pub readonly plan: Line,
  pub readonly revision: Int = 1,           // counts the plans that it has had
  pub readonly rulings: List<Ruling> = [],  // oldest first

  // These four count for the current revision, though an objection or a failed test climb may have
  // been given on an earlier one.
  pub readonly consent: Decision? = none,
  pub readonly reviews: Map<Text, Decision> = Map(),  // by reviewer, so nobody counts twice
  pub readonly test_climb: Decision? = none,  // the pass, or else the oldest failure that stands
  pub readonly later_failures: List<Decision> = [],  // the others that stand, oldest first

  pub readonly survey: Survey? = none,  // the latest, which may be of an earlier revision
  pub readonly is_withdrawn: Bool = false,

  // The ids of the neighbors that the current revision's measurement brought. They're stored as
  // they were when it was sent, so that a later proposal can't take this route off the list.
  pub readonly new_neighbors: List<Text> = [],

  // What has made a neighbor new in any of this revision's measurements. Read it by `encounters`.
  saved_encounters: Set<NewNeighbor> = Set(),
}
  // Nobody approves their own route, and its test climbers are never among its reviewers.
  claim every ruling in @rulings { ruling.by.member != @proposer.member }
  claim @consent?.by.member != @proposer.member and not @reviews.has(@proposer.member)
  claim if @test_climb is some(climb) {
    climb.by.member != @proposer.member and not @reviews.has(climb.by.member)
  }
  claim every climb in @later_failures {
    not climb.approves and climb.by.member != @proposer.member and not @reviews.has(climb.by.member)
  }
  claim @later_failures.is_empty() or @test_climb?.approves == false
  claim if @survey is some(survey) { survey.revision <= @revision }
  claim every ruling in @rulings {
    if ruling.survey_revision is some(number) {
      @survey is some(survey) and number <= survey.revision
    }
  }
  claim @new_neighbors.is_empty() or @survey?.revision == @revision

pub Route is store.Row

pub data Decision is Json { approves: Bool, note: Note?, by: Signature }

// The positions that were measured after a revision was drilled.
pub data Survey is Json { line: Line, revision: Int, by: Signature }

// An earlier build saved only the ids, and the plan is taken to have been clear of those.
pub fn Route.encounters(self) -> Set<NewNeighbor> {
  if not @saved_encounters.is_empty() { return @saved_encounters }
  Set.of(@new_neighbors.map(id => NewNeighbor { id }))
}

pub fn Route.is_measured(self) -> Bool { @survey?.revision == @revision }

// The line that's checked: the plan, until the drilled positions take its place.
pub fn Route.line(self) -> Line {
  claim if @survey?.revision == @revision { @survey?.line == result } else { result == @plan }

  if @survey is some(survey) and @is_measured() { survey.line } else { @plan }
}

pub fn Route.is_within_tolerance(self, allowances: Allowances) -> Bool {
  @is_measured() and @line().follows(@plan, allowances.drilling_tolerance)
}

pub fn Route.falls(self, cliff: Cliff) -> List<Fall> { falls.along(@line(), cliff) }

// Those that stand, oldest first.
fn Route.failed_climbs(self) -> List<Decision> {
  if @test_climb is some(oldest) and not oldest.approves { [oldest] + @later_failures } else { [] }
}

fn Route.has_failed_climb_by(self, member: Str) -> Bool {
  @failed_climbs().any(climb => climb.by.member == member)
}

fn Route.is_test_climber(self, member: Str) -> Bool {
  @test_climb?.by.member == member or @has_failed_climb_by(member)
}

fn is_closed(line: Line, cliff: Cliff) -> Bool {
  claim result == not avoids_closed_areas(line, cliff)

  cliff.closures.any((_, closure) => line.enters(closure.area))
}

spec fn avoids_closed_areas(line: Line, cliff: Cliff) -> Bool {
  every _, closure in cliff.closures {
    every stretch in line.stretches() { not stretch.touches(closure.area) }
  }
}

pub fn propose(take name: Name, take plan: Line, take proposer: Signature, cliff: Cliff) -> Route {
  claim succeeds == avoids_closed_areas(old plan, cliff)
  claim if succeeds {
    result.consent is none and result.reviews.is_empty() and result.rulings.is_empty()
  }

  claim if succeeds {
    result.test_climb is none and result.survey is none and not result.is_withdrawn
  }

  claim if succeeds {
    result.name == old name and result.plan == old plan and result.proposer == old proposer
  }

  if is_closed(plan, cliff) { fail Refusal.closed_area }
  Route { name, proposer, plan }
}
