// What clients are shown of a route.
import json { Json }
import ./cliff { Cliff }
import ./falls { Fall }
import ./line { Line }
import ./neighbors { Neighbor }
import ./route { Decision, Route, Status, Survey }
import ./signature { Signature }
import ./state { State }

pub data Summary is Json { id: Text, name: Text, proposer: Signature, status: Status }

pub fn summary(id: Str, route: Route, cliff: Cliff) -> Summary {
  Summary { id, name: route.name, proposer: route.proposer, status: route.status(cliff) }
}

// This is all that the public sees, so it names nobody.
pub data OpenRoute is Json { id: Text, name: Text, line: Line }

pub fn if_open(id: Str, route: Route, cliff: Cliff) -> OpenRoute? {
  claim (result is not none) == (route.status(cliff) is :open)
  claim if result is some(listed) { route.survey?.line == listed.line }

  // The first test is only for speed: it saves estimating the falls of every proposal.
  if not route.is_measured() or route.status(cliff) is not :open { return none }
  OpenRoute { id, name: route.name, line: route.line() }
}

pub data Report is Json {
  id: Text,
  name: Text,
  proposer: Signature,
  status: Status,
  revision: Int,
  plan: Line,
  closures: List<Text>,  // the ids of those that the line enters
  checks: List<FallCheck>,
  neighbors: List<Neighbor>,
  new_neighbors: List<Text>,
  consent: Decision?,
  reviews: List<Decision>,
  test_climb: Decision?,
  measurement: Survey?,
}

pub data FallCheck {
  before: Text,  // such as "bolt 2" or "anchor"
  fall: Fall,
  is_flagged: Bool,
  ruling: RulingView?,
}

pub data RulingView { reason: Text, by: Signature, is_carried: Bool }

pub fn report(id: Str, route: Route, state: State) -> Report {
  claim result.status == route.status(state.cliff())
  claim result.neighbors == neighbors.of_route(id, route.line(), state)
  claim result.new_neighbors == route.new_neighbors.ids
  claim identical(result.checks, fall_checks(route, state.cliff()))

  // A verdict names this revision, so it has to be shown beside its own plan.
  claim result.revision == route.revision and result.plan == route.plan

  (cliff, line) = (state.cliff(), route.line())
  Report {
    id,
    name: route.name,
    proposer: route.proposer,
    status: route.status(cliff),
    revision: route.revision,
    plan: route.plan,
    closures: cliff.closures.filter((_, closure) => line.enters(closure.area)).keys(),
    checks: fall_checks(route, cliff),
    neighbors: neighbors.of_route(id, line, state),
    new_neighbors: route.new_neighbors.ids,
    consent: route.consent,
    reviews: route.reviews.values(),
    test_climb: route.test_climb(),
    measurement: route.survey,
  }
}

fn fall_checks(route: Route, cliff: Cliff) -> List<FallCheck> {
  spec expected = falls.along(route.line(), cliff)
  claim result.size == expected.size
  claim every i, shown in result { identical(shown.fall, expected[i]) }
  claim every i, shown in result { shown.before == route.line().name_of_end(i) }
  claim every shown in result {
    shown.is_flagged
      == (shown.fall.is_too_long or shown.fall.hits_ground or not shown.fall.ledges.is_empty())
  }

  // A check shows a ruling just if one counts for its fall, in its author's words. It's marked as
  // carried just if none covers that fall.
  claim every i, shown in result {
    (shown.ruling is not none) == any ruling in route.rulings {
      ruling.covers(shown.fall) or route.carries(ruling, i, shown.fall, cliff)
    }
  }

  claim every i, shown in result {
    if shown.ruling is some(view) {
      view.is_carried == (every ruling in route.rulings { not ruling.covers(shown.fall) })
        and any ruling in route.rulings {
          view.reason == ruling.reason
            and view.by == ruling.by
            and if view.is_carried {
              route.carries(ruling, i, shown.fall, cliff)
            } else {
              ruling.covers(shown.fall)
            }
        }
    }
  }

  (line, estimates) = (route.line(), route.falls(cliff))
  List.filled_by(estimates.size, i => {
    fall = estimates[i]
    ruling = route.ruling_for(i, fall, cliff).map(found => RulingView {
      reason: found.ruling.reason,
      by: found.ruling.by,
      is_carried: found.is_carried,
    })

    FallCheck { before: line.name_of_end(i), fall, is_flagged: fall.is_flagged(), ruling }
  })
}
