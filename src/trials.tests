import ./club { signed }
import ./drawing { at, runout_line, short_line, vertical }
import ./route { Measurement, NewRuling, Step, Verdict }

const yes = Verdict { revision: 1, approves: true }
const no = Verdict { revision: 1, approves: false }

fn Route.act(edit self, name: Str, step: Step) { @apply(step, signed(name), Cliff {}, brought: []) }

// Ann's route, with a ruling on each flagged fall and every approval.
fn approved(line: Line) -> Route {
  var route = propose("Sticky Rice", line, signed("ann"), Cliff {})
  for fall in route.falls(Cliff {}).filter(fall => fall.is_flagged()) {
    route.act("bo", :rule(NewRuling { fall, reason: "The fall is clean" }))
  }

  route.act("kham", :consent(yes))
  route.act("bo", :review(yes))
  route.act("cy", :review(yes))
  route.act("dao", :test_climb(yes))
  route
}

fn would_end(route: Route, plan: Line, state: State = State {}) -> Ended {
  of_route("rice", route, plan, state).would_end
}

test "a new plan would end the village's no, but not an objection or a failed test climb" {
  var route = approved(short_line())
  route.act("dao", :test_climb(no))
  route.act("cy", :review(no))
  route.act("kham", :consent(no))
  expect would_end(route, runout_line())
    == Ended { consent: 1, reviews: 1, test_climb: 0, rulings: 0 }
}

test "an unchanged plan would end approvals only if the route was measured somewhere else" {
  var route = approved(short_line())
  route.act("ann", :measure(Measurement { revision: 1, line: short_line() }))
  expect would_end(route, short_line())
    == Ended { consent: 0, reviews: 0, test_climb: 0, rulings: 0 }

  route.act("ann", :measure(Measurement { revision: 1, line: short_line(1_010) }))
  expect would_end(route, short_line(each(1_000, 1_010)))
    == Ended { consent: 1, reviews: 2, test_climb: 1, rulings: 0 }
}

test "a ruling would end if its fall got longer, though its stretch stayed" {
  route = approved(runout_line())
  expect would_end(route, Line { ..runout_line(), start: at(1_000, 10) }).rulings == 0
  expect would_end(route, Line { ..runout_line(), start: at(700, 0) }).rulings == 1
}

test "a ruling counts only if the report shows it, whether or not its fall is flagged" {
  var route = approved(runout_line()), state = State {}
  state.allowances.slack = 0
  state.allowances.max_fall = 5_000
  expect would_end(route, short_line(), state).rulings == 1

  state.allowances.slack = 51
  expect would_end(route, short_line(), state).rulings == 0

  // The ruling is carried to the first of these, and the second is past the tolerance.
  for (height, shown) in [(851, 1), (819, 0)] {
    line = runout_line().with_bolt_at(4, at(1_000, height))
    route.act("ann", :measure(Measurement { revision: 1, line }))
    expect route.rulings.size == 1 and would_end(route, short_line()).rulings == shown
  }
}

test "a ruling on a stretch that the line repeats counts once, and only if neither stays" {
  route = approved(vertical([350, 550, 350, 550, 650]))
  expect would_end(route, short_line()).rulings == 1
  expect would_end(route, vertical([350, 550, 650])).rulings == 0
}

test "a ruling counts once, whether it's carried to one of its repeats or to both" {
  var route = approved(vertical([350, 550, 350, 550, 650]))
  drilled = vertical([350, each(550, 554), 350, 555, 650])
  route.act("ann", :measure(Measurement { revision: 1, line: drilled }))
  expect route.status(Cliff {}) == :open and would_end(route, short_line()).rulings == 1
}

test "a ruling on a measured line wouldn't end if that line were made the plan" {
  var route = approved(short_line())
  route.act("ann", :measure(Measurement { revision: 1, line: runout_line() }))
  route.act("cy", :rule(NewRuling { fall: route.falls(Cliff {})[4], reason: "It's steep" }))
  expect would_end(route, runout_line()).rulings == 0
  expect would_end(route, short_line()).rulings == 1
}
