// Searches the cliff for the lines that a line crosses or crowds, which are its neighbors.
import json { Json }
import ./cliff { Length }
import ./conflicts { conflict, Conflict }
import ./line { Line }
import ./route { Route }
import ./state { State }

// A neighbor that isn't drilled is only someone's plan.
pub data Neighbor is Json { id: Text, name: Text, is_drilled: Bool, conflict: Conflict }

// Returns the other lines that a route's line crosses or crowds. Drilled bolts stay in the rock, so
// they count even if their route has since been withdrawn or has a new plan.
pub fn of_route(own_id: Str, line: Line, state: State) -> List<Neighbor> {
  claim every neighbor: Neighbor {
    result.has(neighbor)
      == (neighbor.is_old_route(line, state) or neighbor.is_other_route(own_id, line, state))
  }

  var search = Search { line, min_spacing: state.allowances.min_spacing }
  for row in state.old_routes.all() {
    invariant every neighbor: Neighbor {
      search.found.has(neighbor)
        == (neighbor.is_old_route(line, state) and not _rest.rows_left().has(neighbor.id))
    }

    other = row.value()
    search.compare(row.key(), other.name, other.line, is_drilled: true)
  }

  for row in state.routes.all() {
    invariant every neighbor: Neighbor {
      search.found.has(neighbor)
        == (neighbor.is_old_route(line, state)
          or (neighbor.is_other_route(own_id, line, state)
            and not _rest.rows_left().has(neighbor.id)))
    }

    id = row.key()
    other = row.value()
    if id == own_id { continue }
    if other.survey is some(survey) {
      search.compare(id, other.name, survey.line, is_drilled: true)
    }

    // A measurement that's past the tolerance may be mistyped, and a correction opens the route.
    if not other.is_withdrawn and not other.is_within_tolerance(state.allowances) {
      search.compare(id, other.name, other.plan, is_drilled: false)
    }
  }

  search.found
}

spec fn Neighbor.is_old_route(self, line: Line, state: State) -> Bool {
  state.old_routes.row(@id) is some(other)
    and @name == other.name
    and @is_drilled
    and conflict(line, other.line, state.allowances.min_spacing) == @conflict
}

spec fn Neighbor.is_other_route(self, own_id: Str, line: Line, state: State) -> Bool {
  other = state.routes.row(@id) else return false
  spacing = state.allowances.min_spacing
  @id != own_id
    and @name == other.name
    and if @is_drilled {
      other.survey is some(survey) and conflict(line, survey.line, spacing) == @conflict
    } else {
      not (other.is_measured()
          and other.line().follows(other.plan, state.allowances.drilling_tolerance))
        and not other.is_withdrawn
        and conflict(line, other.plan, spacing) == @conflict
    }
}

type Search { line: Line, min_spacing: Length, found: List<Neighbor> = [] }

fn Search.compare(edit self, id: Str, name: Str, other: Line, is_drilled: Bool) {
  claim @line == old @line and @min_spacing == old @min_spacing
  claim every neighbor: Neighbor {
    @found.has(neighbor)
      == ((old @found).has(neighbor)
        or (neighbor.id == id
          and neighbor.name == name
          and neighbor.is_drilled == is_drilled
          and conflict(@line, other, @min_spacing) == neighbor.conflict))
  }

  if conflict(@line, other, @min_spacing) is some(kind) {
    @found.push(Neighbor { id, name, is_drilled, conflict: kind })
  }
}

// Suppose that a line crosses the plan of a route which hasn't been withdrawn. Its report shows
// that crossing, unless the route has been drilled as planned, and so is compared as drilled.
pub proof fn no_live_plan_is_hidden(
  own_id: Text,
  line: Line,
  id: Text,
  route: Route,
  state: State,
) {
  require identical(state.routes.row(id), some(route)), id != own_id, not route.is_withdrawn
  require conflict(line, route.plan, state.allowances.min_spacing) == :crosses

  spec as_planned = Neighbor { id, name: route.name, is_drilled: false, conflict: :crosses }
  claim of_route(own_id, line, state).has(as_planned)
    or (route.survey is some(survey)
      and survey.revision == route.revision
      and survey.line.follows(route.plan, state.allowances.drilling_tolerance))
}
