// A climbing route, on its way from a proposal to the list of open routes.
//
// Its falls and its status are never stored. They're worked out from the cliff as it is now, so a
// new closure, ledge or allowance applies to every route at once.
part steps

import json { Json }
import server/store
import ./cliff { Cliff }
import ./falls { Fall }
import ./geometry { Point }
import ./line { Line }
import ./refusal { Refusal }
import ./signature { Name, Note, Signature }

pub type Route {
  pub readonly name: Name,
  pub readonly proposer: Signature,
  pub readonly plan: Line,
  pub readonly revision: Int = 1,  // counts the plans that it has had
  pub readonly rulings: List<Ruling> = [],
}
  claim every ruling in @rulings { ruling.by.member != @proposer.member }

pub Route is store.Row

// An experienced bolter's written reason for accepting a flagged fall.
pub data Ruling { fall: Fall, reason: Note, by: Signature }

// The first thing that stands in a route's way, in the order that they're dealt with.
pub type Status = in_closed_area | has_flagged_falls | awaiting_consent

pub Status is Json

pub fn Route.status(self, cliff: Cliff) -> Status {
  if is_closed(@plan, cliff) { return :in_closed_area }
  if @falls(cliff).any(fall => fall.is_flagged() and @ruling_for(fall) is none) {
    return :has_flagged_falls
  }

  :awaiting_consent
}

pub fn Route.falls(self, cliff: Cliff) -> List<Fall> { falls.along(@plan, cliff) }

pub fn Route.ruling_for(self, fall: Fall) -> read Ruling? {
  @rulings.first_where(ruling => fall.is_no_worse_than(ruling.fall))
}

fn is_closed(line: Line, cliff: Cliff) -> Bool {
  claim result == not avoids_closed_areas(line, cliff)

  cliff.closures.any((_, closure) => line.enters(closure.area))
}

spec fn avoids_closed_areas(line: Line, cliff: Cliff) -> Bool {
  every _, closure in cliff.closures {
    every stretch in line.stretches() { not stretch.touches(closure.area) }
  }
}

pub fn propose(take name: Name, take plan: Line, take proposer: Signature, cliff: Cliff) -> Route {
  claim succeeds == avoids_closed_areas(old plan, cliff)

  if is_closed(plan, cliff) { fail Refusal.closed_area }
  Route { name, proposer, plan }
}
