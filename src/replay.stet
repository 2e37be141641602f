// Ties the saved routes to their history. `State.rules` has every change prove `follows_history`,
// so all that's claimed of `propose` and `Route.apply` is true of what the server saves. The server
// never runs this code.
import ./neighbors
import ./new_neighbors
import ./route { propose, Route, Step }
import ./signature { Name, Signature }
import ./state { Role, State }

// A change adds at most one event to a route, and saves just what that event's step gives.
pub spec fn follows_history(before: State, after: State) -> Bool {
  every key: (Text, Text) {
    id = key.0
    if after.history.row(key) is some(event) and before.history.row(key) is none {
      after.history.count_in(:under(id)) == before.history.count_in(:under(id)) + 1
        and after.routes.row(id) is some(saved)
        and event.revision == saved.revision
        and identical(replayed(before, id, saved.name, event.step, event.by), some(saved))
    }
  }
}

// Each new event is in the name of whoever made the change, and is a step that their role allows.
pub spec fn is_signed_by(member: Text, before: State, after: State) -> Bool {
  every key: (Text, Text) {
    if after.history.row(key) is some(event) and before.history.row(key) is none {
      event.by.member == member
        and before.roles.row(member) is some(role)
        and may_take(role, event.step)
    }
  }
}

// If a measurement opens a route, its reviewers could have seen each of its neighbors beside the
// plan, and in as bad a conflict.
pub spec fn opens_with_known_neighbors(before: State, after: State) -> Bool {
  every key: (Text, Text) {
    id = key.0
    is_measurement = after.history.row(key) is some(event)
      and before.history.row(key) is none
      and event.step is :measure(_)
    if is_measurement
        and after.routes.row(id) is some(saved)
        and saved.status(before.cliff()) is :open {
      every neighbor in neighbors.of_route(id, saved.line(), before) {
        any seen in neighbors.of_route(id, saved.plan, before) {
          seen.id == neighbor.id
            and seen.is_drilled == neighbor.is_drilled
            and (seen.conflict is :crosses or neighbor.conflict is :crowds)
        }
      }
    }
  }
}

// This doesn't use the tables in src/access.stet, so that a slip in those can't pass.
spec fn may_take(role: Role, step: Step) -> Bool {
  match step {
    :consent(_) => role is :village
    :rule(_) | :review(_) => role is :bolter
    :move_bolt(_) | :set_plan(_) | :test_climb(_) | :measure(_) | :withdraw =>
      role is :volunteer | :bolter
  }
}

// Returns none if the step is refused. A proposal is recorded as a route's first plan.
pub fn replayed(state: State, id: Str, name: Name, step: Step, by: Signature) -> Route? {
  var route = state.routes.get(id) else {
    :set_plan(plan) = step else return none
    return propose(name, plan, by, state.cliff()) catch _ { return none }
  }

  found = new_neighbors.of_step(step, id, route, state)
  route.apply(step, by, state.cliff(), new_neighbors: found) catch _ { return none }
  route
}
