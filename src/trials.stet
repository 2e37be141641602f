// Tries a line on the cliff without saving it. A trial takes the real step on a copy of the route,
// and reads the real report, so it can't come to differ from either.
import json { Json }
import ./advice { Addition, Move }
import ./cliff { Cliff }
import ./line { Line }
import ./neighbors { Neighbor }
import ./refusal { Refusal }
import ./replay
import ./route { propose, Route, Ruling, Status }
import ./route_views { FallCheck, Report }
import ./signature { Name, Signature }
import ./state { State }

pub data Trial is Json {
  status: Status,
  checks: List<FallCheck>,
  neighbors: List<Neighbor>,
  closures: List<Text>,
  would_end: Ended,
  moves: List<Move>,
  additions: List<Addition>,
}

// How many of each a route's report shows now, and would no longer show.
pub data Ended { consent: Int, reviews: Int, test_climb: Int, rulings: Int }

// No route has an empty id, so a new line leaves none out of its neighbors.
const no_id = ""
const nobody = Signature { member: "", name: "", at: Moment.epoch() }

// Answers as if the line were newly proposed.
pub fn of_line(line: Line, state: State) -> Trial {
  claim succeeds and result.moves == advice.moves(line, state.cliff())
  claim succeeds and result.additions == advice.additions(line, state.cliff())

  route = propose("Trial", line, nobody, without_closures(state.cliff()))
  answer(no_id, route, route, state)
}

// Whoever goes on to propose the line, and under whatever name, its report says what the trial did.
pub proof fn a_proposal_is_as_tried(line: Line, name: Name, by: Signature, state: State) {
  claim if propose(name, line, by, state.cliff()) returns saved
      and of_line(line, state) returns trial {
    trial.says_what(route_views.report(no_id, saved, state))
  }

  if propose(name, line, by, state.cliff()) returns saved
      and propose("Trial", line, nobody, without_closures(state.cliff())) returns tried {
    spec real = route_views.report(no_id, saved, state)
    spec shown = route_views.report(no_id, tried, state)
    prove saved.line() == tried.line()
    prove real.status == shown.status
    prove every i in 0..real.checks.size { real.checks[i] == shown.checks[i] }
  }
}

// Answers as if the route's proposer had sent the plan, or for the route as it stands.
pub fn of_route(id: Str, route: Route, plan: Line?, state: State) -> Trial {
  claim fails == route.is_withdrawn
  claim if succeeds and plan is none { result.says_what(route_views.report(id, route, state)) }
  claim every by: Signature {
    if succeeds
        and plan is some(line)
        and identical(state.routes.get(id), some(route))
        and replay.replayed(state, id, route.name, :set_plan(line), by) is some(saved) {
      result.says_what(route_views.report(id, saved, state))
    }
  }

  spec advised = plan else route.line()
  claim if succeeds { result.moves == advice.moves(advised, state.cliff()) }
  claim if succeeds { result.additions == advice.additions(advised, state.cliff()) }

  if route.is_withdrawn { fail Refusal.withdrawn }

  var tried = copy route
  if plan is some(line) {
    tried.apply(:set_plan(line), route.proposer, without_closures(state.cliff()), new_neighbors: [])
  }

  answer(id, route, tried, state)
}

// A trial's step is taken on this, so that a closed area shows in its status and doesn't refuse it.
fn without_closures(cliff: Cliff) -> Cliff { Cliff { ..cliff, closures: Map() } }

fn answer(id: Str, now: Route, tried: Route, state: State) -> Trial {
  claim result.says_what(route_views.report(id, tried, state))
  claim result.moves == advice.moves(tried.line(), state.cliff())
  claim result.additions == advice.additions(tried.line(), state.cliff())

  (line, cliff) = (tried.line(), state.cliff())
  report = route_views.report(id, tried, state)
  Trial {
    status: report.status,
    checks: report.checks,
    neighbors: report.neighbors,
    closures: report.closures,
    would_end: ended(now, tried, cliff),
    moves: advice.moves(line, cliff),
    additions: advice.additions(line, cliff),
  }
}

spec fn Trial.says_what(self, report: Report) -> Bool {
  @status == report.status
    and @checks == report.checks
    and @neighbors == report.neighbors
    and @closures == report.closures
}

fn ended(now: Route, tried: Route, cliff: Cliff) -> Ended {
  still_shown = shown_rulings(tried, cliff)
  Ended {
    consent: if now.consent is not none and tried.consent is none { 1 } else { 0 },
    reviews: now.reviews.count((member, _) => not tried.reviews.has(member)),
    test_climb: if now.test_climb() is not none and tried.test_climb() is none { 1 } else { 0 },
    rulings: shown_rulings(now, cliff).count(ruling => not still_shown.has(ruling)),
  }
}

// A saved ruling isn't shown if it covers none of the line's falls, and is carried to none.
fn shown_rulings(route: Route, cliff: Cliff) -> List<Ruling> {
  estimates = route.falls(cliff)
  shown = List.filled_by(estimates.size, i => route.ruling_for(i, estimates[i], cliff))
  route.rulings.filter(ruling => shown.any(found => found?.ruling == ruling))
}
