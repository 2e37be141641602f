// Ties the saved routes to their history. `State.rules` has every change prove `follows_history`,
// so all that's claimed of `propose` and `Route.apply` is true of what the server saves. The server
// never runs this code.
import ./route { propose, Route, Step }
import ./signature { Name, Signature }
import ./state { State }

// A change adds at most one event to a route, and saves just what that event's step gives.
pub spec fn follows_history(before: State, after: State) -> Bool {
  every key: (Text, Text) {
    id = key.0
    if after.history.row(key) is some(event) and before.history.row(key) is none {
      after.history.count_in(:under(id)) == before.history.count_in(:under(id)) + 1
        and after.routes.row(id) is some(saved)
        and event.revision == saved.revision
        and identical(replayed(before, id, saved.name, event.step, event.by), some(saved))
    }
  }
}

// Returns none if the step is refused. A proposal is recorded as a route's first plan.
fn replayed(state: State, id: Str, name: Name, step: Step, by: Signature) -> Route? {
  var route = state.routes.get(id) else {
    :set_plan(plan) = step else return none
    return propose(name, plan, by, state.cliff()) catch _ { return none }
  }

  route.apply(step, by, state.cliff()) catch _ { return none }
  route
}
