// A neighbor is new if a measured line is in a worse conflict with it than the plan was. The
// reviewers never weighed that conflict, so it keeps the route from opening.
part new_neighbor_proofs

import ./conflicts { Conflict }
import ./line { Line }
import ./neighbors { Neighbor, of_route }
import ./route { Measurement, Route, Step }
import ./state { State }

// How the plan lay beside a neighbor, when a measurement came closer to it and made it new.
pub data NewNeighbor {
  id: Text,
  did_plan_crowd: Bool = false,  // If not, the plan was clear of it.

  // A neighbor may have both a drilled line and a plan. This is the other of the two, if the plan
  // was in a worse conflict with that one.
  other_line: Line? = none,
}

// Returns what makes each new neighbor of a measurement new. Other steps bring none.
pub fn of_step(step: Step, own_id: Str, route: Route, state: State) -> List<NewNeighbor> {
  :measure(sent) = step else return []
  measured = of_route(own_id, sent.line, state)
  new_against_plan(measured, of_route(own_id, route.plan, state), state)
    + still_new(measured, route.encounters(), state)
}

// A route that has a drilled line and a plan is two neighbors, and is new if either of them is.
fn new_against_plan(measured: [Neighbor], planned: [Neighbor], state: State) -> List<NewNeighbor> {
  claim every neighbor in measured {
    is_known_from(neighbor, planned)
      or any new in result { new.describes(neighbor, planned, state) }
  }

  claim every new in result {
    any neighbor in measured {
      not is_known_from(neighbor, planned) and new.describes(neighbor, planned, state)
    }
  }

  known = Set.of(planned)
  measured.filter(neighbor => not is_beside_plan(neighbor, known)).map(neighbor => {
    did_plan_crowd = is_beside_plan(Neighbor { ..neighbor, conflict: :crowds }, known)
    other = Neighbor {
      ..neighbor,
      is_drilled: not neighbor.is_drilled,
      conflict: if did_plan_crowd { :crosses } else { :crowds },
    }

    other_line = if is_beside_plan(other, known) { other.line(state) } else { none }
    NewNeighbor { id: neighbor.id, did_plan_crowd, other_line }
  })
}

// The plan isn't compared afresh with these, since the neighbor may have been drilled toward it.
fn still_new(measured: [Neighbor], earlier: Set<NewNeighbor>, state: State) -> List<NewNeighbor> {
  claim every new: NewNeighbor {
    result.has(new)
      == (earlier.has(new) and any neighbor in measured { is_still_new(neighbor, new, state) })
  }

  by_id = measured.group_by(neighbor => neighbor.id)
  earlier.keys().filter(new => {
    by_id.get(new.id) is some(lines) and lines.any(neighbor => is_still_new(neighbor, new, state))
  })
}

fn is_still_new(neighbor: Neighbor, new: NewNeighbor, state: State) -> Bool {
  neighbor.id == new.id
    and (neighbor.conflict is :crosses or not new.did_plan_crowd)
    and (new.other_line is none or new.other_line != neighbor.line(state))
}

fn is_beside_plan(neighbor: Neighbor, known: Set<Neighbor>) -> Bool {
  known.has(neighbor) or known.has(Neighbor { ..neighbor, conflict: :crosses })
}

spec fn NewNeighbor.describes(self, neighbor: Neighbor, planned: [Neighbor], state: State) -> Bool {
  worse: Conflict = if @did_plan_crowd { :crosses } else { :crowds }
  other = Neighbor { ..neighbor, is_drilled: not neighbor.is_drilled, conflict: worse }
  @id == neighbor.id
    and @did_plan_crowd == is_known_from(Neighbor { ..neighbor, conflict: :crowds }, planned)
    and @other_line == if is_known_from(other, planned) { other.line(state) } else { none }
}

// Whether the plan has this same line for a neighbor, in a conflict that's at least as bad.
spec fn is_known_from(neighbor: Neighbor, planned: [Neighbor]) -> Bool {
  any seen in planned {
    seen.id == neighbor.id
      and seen.name == neighbor.name
      and seen.is_drilled == neighbor.is_drilled
      and (seen.conflict is :crosses or neighbor.conflict is :crowds)
  }
}
