// Finds lines that cross or crowd each other.
part neighbor_proofs

import json { Json }
import ./cliff { Length }
import ./conflicts { conflict, Conflict }
import ./line { Line }
import ./route { Encounter, Measurement, Route, Step }
import ./state { State }

// A neighbor that isn't drilled is only someone's plan.
pub data Neighbor is Json { id: Text, name: Text, is_drilled: Bool, conflict: Conflict }

// Returns the other lines that a route's line crosses or crowds. Drilled bolts stay in the rock, so
// they count even if their route has since been withdrawn or has a new plan.
pub fn of_route(own_id: Str, line: Line, state: State) -> List<Neighbor> {
  claim every neighbor: Neighbor {
    result.has(neighbor)
      == (neighbor.is_old_route(line, state) or neighbor.is_other_route(own_id, line, state))
  }

  var search = Search { line, min_spacing: state.allowances.min_spacing }
  for row in state.old_routes.all() {
    invariant every neighbor: Neighbor {
      search.found.has(neighbor)
        == (neighbor.is_old_route(line, state) and not _rest.rows_left().has(neighbor.id))
    }

    other = row.value()
    search.compare(row.key(), other.name, other.line, is_drilled: true)
  }

  for row in state.routes.all() {
    invariant every neighbor: Neighbor {
      search.found.has(neighbor)
        == (neighbor.is_old_route(line, state)
          or (neighbor.is_other_route(own_id, line, state)
            and not _rest.rows_left().has(neighbor.id)))
    }

    id = row.key()
    other = row.value()
    if id == own_id { continue }
    if other.survey is some(survey) {
      search.compare(id, other.name, survey.line, is_drilled: true)
    }

    // A measurement that's past the tolerance may be mistyped, and a correction opens the route.
    if not other.is_withdrawn and not other.is_within_tolerance(state.allowances) {
      search.compare(id, other.name, other.plan, is_drilled: false)
    }
  }

  search.found
}

// Returns what makes each new neighbor of a measurement new. Other steps bring none.
pub fn brought_by(step: Step, own_id: Str, route: Route, state: State) -> List<Encounter> {
  :measure(sent) = step else return []
  measured = of_route(own_id, sent.line, state)
  met_now(measured, of_route(own_id, route.plan, state), state)
    + met_again(measured, route.encounters(), state)
}

// A route that has a drilled line and a plan is two neighbors, and is new if either of them is.
fn met_now(measured: [Neighbor], planned: [Neighbor], state: State) -> List<Encounter> {
  claim every neighbor in measured {
    neighbor.is_known_from(planned) or any met in result { neighbor.is_met_as(met, planned, state) }
  }

  claim every met in result {
    any neighbor in measured {
      not neighbor.is_known_from(planned) and neighbor.is_met_as(met, planned, state)
    }
  }

  known = Set.of(planned)
  measured.filter(neighbor => not neighbor.is_among(known)).map(neighbor => {
    did_plan_crowd = Neighbor { ..neighbor, conflict: :crowds }.is_among(known)
    other = Neighbor {
      ..neighbor,
      is_drilled: not neighbor.is_drilled,
      conflict: if did_plan_crowd { :crosses } else { :crowds },
    }

    other_line = if other.is_among(known) { other.line(state) } else { none }
    Encounter { id: neighbor.id, did_plan_crowd, other_line }
  })
}

// The plan isn't compared afresh with these, since the neighbor may have been drilled toward it.
fn met_again(measured: [Neighbor], earlier: Set<Encounter>, state: State) -> List<Encounter> {
  claim every met: Encounter {
    result.has(met)
      == (earlier.has(met) and any neighbor in measured { neighbor.repeats(met, state) })
  }

  by_id = measured.group_by(neighbor => neighbor.id)
  earlier.keys().filter(met => {
    by_id.get(met.id) is some(lines) and lines.any(neighbor => neighbor.repeats(met, state))
  })
}

fn Neighbor.repeats(self, met: Encounter, state: State) -> Bool {
  @id == met.id
    and (@conflict is :crosses or not met.did_plan_crowd)
    and (met.other_line is none or met.other_line != @line(state))
}

fn Neighbor.is_among(self, known: Set<Neighbor>) -> Bool {
  known.has(self) or known.has(Neighbor { ..self, conflict: :crosses })
}

// This is none for an old route, which has no second line to be told from.
fn Neighbor.line(self, state: State) -> Line? {
  try state.routes.read(@id, route => if @is_drilled {
    route.survey?.line
  } else {
    some(route.plan)
  })
}

spec fn Neighbor.is_met_as(self, met: Encounter, planned: [Neighbor], state: State) -> Bool {
  worse: Conflict = if met.did_plan_crowd { :crosses } else { :crowds }
  other = Neighbor { ..self, is_drilled: not @is_drilled, conflict: worse }
  met.id == @id
    and met.did_plan_crowd == Neighbor { ..self, conflict: :crowds }.is_known_from(planned)
    and met.other_line == if other.is_known_from(planned) { other.line(state) } else { none }
}

// Whether the plan has this same line for a neighbor, in a conflict that's at least as bad.
spec fn Neighbor.is_known_from(self, planned: [Neighbor]) -> Bool {
  any seen in planned {
    seen.id == @id
      and seen.name == @name
      and seen.is_drilled == @is_drilled
      and (seen.conflict is :crosses or @conflict is :crowds)
  }
}

spec fn Neighbor.is_old_route(self, line: Line, state: State) -> Bool {
  state.old_routes.row(@id) is some(other)
    and @name == other.name
    and @is_drilled
    and conflict(line, other.line, state.allowances.min_spacing) == @conflict
}

spec fn Neighbor.is_other_route(self, own_id: Str, line: Line, state: State) -> Bool {
  other = state.routes.row(@id) else return false
  spacing = state.allowances.min_spacing
  @id != own_id
    and @name == other.name
    and if @is_drilled {
      other.survey is some(survey) and conflict(line, survey.line, spacing) == @conflict
    } else {
      not (other.is_measured()
          and other.line().follows(other.plan, state.allowances.drilling_tolerance))
        and not other.is_withdrawn
        and conflict(line, other.plan, spacing) == @conflict
    }
}

type Search { line: Line, min_spacing: Length, found: List<Neighbor> = [] }

fn Search.compare(edit self, id: Str, name: Str, other: Line, is_drilled: Bool) {
  claim @line == old @line and @min_spacing == old @min_spacing
  claim every neighbor: Neighbor {
    @found.has(neighbor)
      == ((old @found).has(neighbor)
        or (neighbor.id == id
          and neighbor.name == name
          and neighbor.is_drilled == is_drilled
          and conflict(@line, other, @min_spacing) == neighbor.conflict))
  }

  if conflict(@line, other, @min_spacing) is some(kind) {
    @found.push(Neighbor { id, name, is_drilled, conflict: kind })
  }
}
