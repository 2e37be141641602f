// What must never happen with a new neighbor, said without the rules for finding or remembering
// one.
part of new_neighbors

// Suppose that a measured line was in a worse conflict with a neighbor than the plan was, and the
// route has remembered that, as `Route.apply` claims. However the cliff has changed since, a
// measurement that's in as bad a conflict with that neighbor brings it again. This leaves out only
// a second line that the neighbor had then, and that hasn't moved.
pub proof fn a_new_neighbor_stays_new(
  id: Text,
  first: Measurement,
  route: Route,
  state: State,
  neighbor: Neighbor,
  again: Measurement,
  later_route: Route,
  later_state: State,
  later_neighbor: Neighbor,
) {
  require not (state.old_routes.has(neighbor.id) and state.routes.has(neighbor.id))
  require of_route(id, first.line, state).has(neighbor)
  require is_new(neighbor, of_route(id, route.plan, state))
  require every new in of_step(:measure(first), id, route, state) {
    later_route.new_neighbors.remembered.has(new)
  }

  spec line = line_of(later_neighbor.id, later_neighbor.is_drilled, later_state)
  spec first_line = line_of(neighbor.id, neighbor.is_drilled, state)
  spec second_line = line_of(neighbor.id, not neighbor.is_drilled, state)

  require of_route(id, again.line, later_state).has(later_neighbor)
  require later_neighbor.id == neighbor.id
  require later_neighbor.conflict is :crosses or neighbor.conflict is :crowds
  require second_line is none or line != second_line or line == first_line

  claim any new in of_step(:measure(again), id, later_route, later_state) { new.id == neighbor.id }

  spec planned = of_route(id, route.plan, state)
  spec found = new_against_plan(of_route(id, first.line, state), planned, state)
  spec measured = of_route(id, again.line, later_state)

  // What the first measurement saved of the neighbor passes each test of `is_still_new`.
  if found.first_where(new => new.describes(neighbor, planned, state)) is some(new) {
    prove later_route.new_neighbors.remembered.has(new)
    prove later_neighbor.conflict is :crosses or not new.did_plan_crowd
    equal_lines_conflict_alike(id, first.line, route.plan, state, neighbor)
    prove new.other_line is none or new.other_line != first_line
    prove is_still_new(later_neighbor, new, later_state)
    prove still_new(measured, later_route.new_neighbors.remembered, later_state).has(new)
  }
}

// If a neighbor's two lines coincide, the plan is in the same conflict with each.
proof fn equal_lines_conflict_alike(
  id: Text,
  line: Line,
  plan: Line,
  state: State,
  neighbor: Neighbor,
) {
  require of_route(id, line, state).has(neighbor),
    not state.old_routes.has(neighbor.id) or not state.routes.has(neighbor.id)

  spec planned = of_route(id, plan, state)
  spec its_line = line_of(neighbor.id, neighbor.is_drilled, state)
  claim every seen in planned {
    if seen.id == neighbor.id
        and its_line is not none
        and its_line == line_of(seen.id, seen.is_drilled, state) {
      planned.has(Neighbor { ..neighbor, conflict: seen.conflict })
    }
  }
}
