// A neighbor is new if a measured line is in a worse conflict with it than the plan was. The
// reviewers never weighed that conflict, so it keeps the route from opening.
part new_neighbor_proofs

import server/store
import ./conflicts { Conflict, is_worse }
import ./line { Line }
import ./neighbors { Neighbor, of_route }
import ./route { Measurement, Route, Step }
import ./state { State }

// How the plan lay beside a neighbor, when a measurement came closer to it and made it new.
pub data NewNeighbor {
  id: Text,
  did_plan_crowd: Bool = false,  // If not, the plan was clear of it.

  // A neighbor may have both a drilled line and a plan. This is the other of the two, if the plan
  // was in a worse conflict with that one.
  other_line: Line? = none,
}

// What a route keeps of one revision's new neighbors.
pub type NewNeighbors {
  // Those of the latest measurement, in order. They're stored as they were when it was sent, so
  // that a later proposal can't take the route off the list.
  pub readonly ids: List<Text>,

  // Those of every measurement, even once a correction is clear of them.
  pub readonly remembered: Set<NewNeighbor>,
}

pub NewNeighbors is store.Row

pub fn NewNeighbors.new(
  take ids: List<Text> = [],
  take remembered: Set<NewNeighbor> = Set(),
) -> NewNeighbors {
  NewNeighbors { ids, remembered }
}

// Whether the latest measurement brought none.
pub fn NewNeighbors.is_empty(self) -> Bool { @ids.is_empty() }

pub fn NewNeighbors.record(edit self, found: [NewNeighbor]) {
  @ids = sorted_ids(found)
  @remembered.extend(found)
}

pub fn sorted_ids(found: [NewNeighbor]) -> List<Text> {
  claim every new in found { result.has(new.id) }
  claim every id in result {
    any new in found { new.id == id }
  }

  claim every i in 1..result.size { result[i - 1] < result[i] }

  Set.of(found.map(new => new.id)).keys().sorted()
}

// Returns the new neighbors that a step brings, which only a measurement does. One id may come up
// more than once, if there's more than one reason why it's new.
pub fn of_step(step: Step, own_id: Str, route: Route, state: State) -> List<NewNeighbor> {
  :measure(sent) = step else return []
  measured = of_route(own_id, sent.line, state)
  new_against_plan(measured, of_route(own_id, route.plan, state), state)
    + still_new(measured, route.new_neighbors.remembered, state)
}

// `measured` and `planned` are the neighbors of the measured line and of the plan. A route that has
// a drilled line and a plan is two neighbors, and is new if either of them is.
fn new_against_plan(measured: [Neighbor], planned: [Neighbor], state: State) -> List<NewNeighbor> {
  claim every neighbor in measured {
    not is_new(neighbor, planned) or any new in result { new.describes(neighbor, planned, state) }
  }

  claim every new in result {
    any neighbor in measured {
      is_new(neighbor, planned) and new.describes(neighbor, planned, state)
    }
  }

  plan = PlanConflicts(planned)
  are_new = measured.filter(neighbor => {
    is_worse(neighbor.conflict, than: plan.conflict_with(neighbor.id, neighbor.is_drilled))
  })

  prove every neighbor in measured { are_new.has(neighbor) == is_new(neighbor, planned) }
  are_new.map(neighbor => {
    with_this_line = plan.conflict_with(neighbor.id, neighbor.is_drilled)
    with_other_line = plan.conflict_with(neighbor.id, not neighbor.is_drilled)
    other_line = if is_worse(with_other_line, than: with_this_line) {
      line_of(neighbor.id, not neighbor.is_drilled, state)
    } else {
      none
    }

    NewNeighbor { id: neighbor.id, did_plan_crowd: with_this_line == :crowds, other_line }
  })
}

// The lines that a plan crosses or crowds, each as its id and whether it's drilled. They're in sets
// since there may be thousands, and each neighbor of a measurement is looked up among them.
type PlanConflicts { crossed: Set<(Text, Bool)>, crowded: Set<(Text, Bool)> }

fn PlanConflicts.new(planned: [Neighbor]) -> PlanConflicts {
  claim every id: Text, is_drilled: Bool {
    found = result.conflict_with(id, is_drilled)
    (found is not none) == has_line(planned, id, is_drilled, at_least: :crowds)
      and (found == :crosses) == has_line(planned, id, is_drilled, at_least: :crosses)
  }

  PlanConflicts { crossed: lines_in(:crosses, planned), crowded: lines_in(:crowds, planned) }
}

fn lines_in(conflict: Conflict, neighbors: [Neighbor]) -> Set<(Text, Bool)> {
  claim every id: Text, is_drilled: Bool {
    result.has((id, is_drilled)) == any seen in neighbors {
      seen.id == id and seen.is_drilled == is_drilled and seen.conflict == conflict
    }
  }

  in_conflict = neighbors.filter(seen => seen.conflict == conflict)
  Set.of(in_conflict.map(seen => (seen.id, seen.is_drilled)))
}

fn PlanConflicts.conflict_with(self, id: Str, is_drilled: Bool) -> Conflict? {
  line: (Text, Bool) = (id, is_drilled)
  if @crossed.has(line) { :crosses } else if @crowded.has(line) { :crowds } else { none }
}

// Returns those that were new earlier in this revision, and that the measured line is still too
// close to. The plan isn't compared afresh, since a neighbor may have been drilled toward it.
fn still_new(measured: [Neighbor], earlier: Set<NewNeighbor>, state: State) -> List<NewNeighbor> {
  claim every new: NewNeighbor {
    result.has(new)
      == (earlier.has(new) and any neighbor in measured { is_still_new(neighbor, new, state) })
  }

  by_id = measured.group_by(neighbor => neighbor.id)
  earlier.keys().filter(new => {
    by_id.get(new.id) is some(lines) and lines.any(neighbor => is_still_new(neighbor, new, state))
  })
}

fn is_still_new(neighbor: Neighbor, new: NewNeighbor, state: State) -> Bool {
  neighbor.id == new.id
    and (neighbor.conflict is :crosses or not new.did_plan_crowd)
    and (new.other_line is none
      or new.other_line != line_of(neighbor.id, neighbor.is_drilled, state))
}

// A route's drilled line or its plan. This is none for an old route, which has no second line to be
// told from.
fn line_of(id: Str, is_drilled: Bool, state: State) -> Line? {
  try state.routes.read(id, route => if is_drilled { route.survey?.line } else { some(route.plan) })
}

// The next three spell the rules out, so that a slip in `PlanConflicts` or `is_worse` can't pass.
spec fn is_new(neighbor: Neighbor, planned: [Neighbor]) -> Bool {
  not has_line(planned, neighbor.id, neighbor.is_drilled, at_least: neighbor.conflict)
}

spec fn NewNeighbor.describes(self, neighbor: Neighbor, planned: [Neighbor], state: State) -> Bool {
  worse: Conflict = if @did_plan_crowd { :crosses } else { :crowds }
  has_worse_line = has_line(planned, @id, not neighbor.is_drilled, at_least: worse)
  @id == neighbor.id
    and @did_plan_crowd == has_line(planned, @id, neighbor.is_drilled, at_least: :crowds)
    and @other_line
      == if has_worse_line { line_of(@id, not neighbor.is_drilled, state) } else { none }
}

spec fn has_line(planned: [Neighbor], id: Text, is_drilled: Bool, at_least: Conflict) -> Bool {
  any seen in planned {
    seen.id == id
      and seen.is_drilled == is_drilled
      and (seen.conflict is :crosses or at_least is :crowds)
  }
}
