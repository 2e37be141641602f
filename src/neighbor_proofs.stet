// What must never happen to a neighbor, said without the rules for finding or remembering one.
part of neighbors

// Suppose that a measured line was in a worse conflict with a neighbor than the plan was, and the
// route has kept what that brought, as `Route.apply` claims. However the cliff has changed since, a
// measurement that's in as bad a conflict with that neighbor brings it again. This leaves out only
// a second line that the neighbor had then, and that hasn't moved.
pub proof fn a_new_neighbor_stays_new(
  id: Text,
  first: Measurement,
  route: Route,
  state: State,
  neighbor: Neighbor,
  again: Measurement,
  later_route: Route,
  later_state: State,
  later_neighbor: Neighbor,
) {
  require not (state.old_routes.has(neighbor.id) and state.routes.has(neighbor.id))
  require of_route(id, first.line, state).has(neighbor)
  require not neighbor.is_known_from(of_route(id, route.plan, state))
  require every met in brought_by(:measure(first), id, route, state) {
    later_route.encounters().has(met)
  }

  spec line = later_neighbor.line(later_state)
  spec second_line = Neighbor { ..neighbor, is_drilled: not neighbor.is_drilled }.line(state)

  require of_route(id, again.line, later_state).has(later_neighbor)
  require later_neighbor.id == neighbor.id
  require later_neighbor.conflict is :crosses or neighbor.conflict is :crowds
  require second_line is none or line != second_line or line == neighbor.line(state)

  claim any met in brought_by(:measure(again), id, later_route, later_state) {
    met.id == neighbor.id
  }

  spec planned = of_route(id, route.plan, state)
  spec found = met_now(of_route(id, first.line, state), planned, state)
  spec measured = of_route(id, again.line, later_state)
  if found.first_where(met => neighbor.is_met_as(met, planned, state)) is some(met) {
    prove later_route.encounters().has(met)
    prove later_neighbor.conflict is :crosses or not met.did_plan_crowd
    equal_lines_conflict_alike(id, first.line, route.plan, state, neighbor)
    prove met.other_line is none or met.other_line != neighbor.line(state)
    prove later_neighbor.repeats(met, later_state)
    prove met_again(measured, later_route.encounters(), later_state).has(met)
  }
}

// If a neighbor's two lines coincide, the plan is in the same conflict with each.
proof fn equal_lines_conflict_alike(
  id: Text,
  line: Line,
  plan: Line,
  state: State,
  neighbor: Neighbor,
) {
  require of_route(id, line, state).has(neighbor),
    not state.old_routes.has(neighbor.id) or not state.routes.has(neighbor.id)

  spec planned = of_route(id, plan, state)
  claim every seen in planned {
    if seen.id == neighbor.id
        and seen.line(state) is not none
        and seen.line(state) == neighbor.line(state) {
      planned.has(Neighbor { ..neighbor, conflict: seen.conflict })
    }
  }
}

// Suppose that a line crosses the plan of a route which hasn't been withdrawn. Its report shows
// that crossing, unless the route has been drilled as planned, and so is compared as drilled.
pub proof fn no_live_plan_is_hidden(
  own_id: Text,
  line: Line,
  id: Text,
  route: Route,
  state: State,
) {
  require identical(state.routes.row(id), some(route)), id != own_id, not route.is_withdrawn
  require conflict(line, route.plan, state.allowances.min_spacing) == :crosses

  spec as_planned = Neighbor { id, name: route.name, is_drilled: false, conflict: :crosses }
  claim of_route(own_id, line, state).has(as_planned)
    or (route.survey is some(survey)
      and survey.revision == route.revision
      and survey.line.follows(route.plan, state.allowances.drilling_tolerance))
}
