// A climbing route, on its way from a proposal to the list of open routes.
//
// Its falls and its status are never stored. They're worked out from the cliff as it is now, so a
// new closure, ledge or allowance applies to every route at once.
import json { Json }
import server/store
import ./cliff { Cliff }
import ./falls { Fall }
import ./line { Line }
import ./refusal { Refusal }
import ./signature { Name, Signature }

pub type Route {
  pub readonly name: Name,
  pub readonly proposer: Signature,
  pub readonly plan: Line,
}

pub Route is store.Row

// The first thing that stands in a route's way, in the order that they're dealt with.
pub type Status = in_closed_area | has_flagged_falls | awaiting_consent

pub Status is Json

pub fn Route.status(self, cliff: Cliff) -> Status {
  if is_closed(@plan, cliff) { return :in_closed_area }
  if @falls(cliff).any(fall => fall.is_flagged()) { return :has_flagged_falls }
  :awaiting_consent
}

pub fn Route.falls(self, cliff: Cliff) -> List<Fall> { falls.along(@plan, cliff) }

fn is_closed(line: Line, cliff: Cliff) -> Bool {
  claim result == not avoids_closed_areas(line, cliff)

  cliff.closures.any((_, closure) => line.enters(closure.area))
}

spec fn avoids_closed_areas(line: Line, cliff: Cliff) -> Bool {
  every _, closure in cliff.closures {
    every stretch in line.stretches() { not stretch.touches(closure.area) }
  }
}

pub fn propose(take name: Name, take plan: Line, take proposer: Signature, cliff: Cliff) -> Route {
  claim succeeds == avoids_closed_areas(old plan, cliff)

  if is_closed(plan, cliff) { fail Refusal.closed_area }
  Route { name, proposer, plan }
}
