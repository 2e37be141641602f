// These tests break each rule in `State.rules` on purpose. The handlers never do, so nothing else
// would notice if a rule were weakened or removed.
import ./club { approvals, signed }
import ./drawing { at, runout_line, safe_line, with_ledge }
import ./geometry { Rectangle }
import ./route { BoltMove, Measurement, NewRuling, propose, Verdict }
import ./falls

// Saves a step as a handler does, but without the rules. A new id proposes a route.
pub fn save_step(edit state: State, id: Str, step: Step, by: Signature) {
  route = replay.replayed(state, id, "Sticky Rice", step, by) else panic("it's refused")
  state.routes.put(id, route)
  state.history.insert((id, "{state.history.size()}"), Event { step, revision: route.revision, by })
}

// Ann proposes the route, or gives it a new plan.
pub fn send_plan(edit state: State, id: Str, line: Line) {
  save_step(edit state, id, :set_plan(line), signed("ann"))
}

fn revision_of(state: State, id: Str) -> Int {
  state.routes.get(id)?.revision else panic("it was proposed")
}

pub fn approve(edit state: State, id: Str) {
  for (name, step) in approvals(revision_of(state, id)) {
    save_step(edit state, id, step, signed(name))
  }
}

pub fn measure(edit state: State, id: Str, line: Line) {
  measurement = Measurement { revision: revision_of(state, id), line }
  save_step(edit state, id, :measure(measurement), signed("ann"))
}

fn closure(x: Int) -> Closure {
  area = Rectangle { left: x, right: x + 100, bottom: 0, top: 3_000 }
  Closure { area, reason: "A shrine", by: signed("kham") }
}

const shelf = Ledge { name: "Shelf", left: 8_000, right: 8_300, height: 500 }

fn old_route() -> OldRoute { OldRoute { name: "Tufa King", line: safe_line(9_000) } }

fn club_state() -> State {
  var state = State {}
  state.roles.put("ann", :volunteer)
  state.roles.put("bo", :bolter)
  state.roles.put("kham", :village)
  state.closures.put("shrine", closure(5_000))
  state.ledges.put("shelf", shelf)
  state.old_routes.put("tufa", old_route())
  state.record("rice", anns_route())
  state
}

// Returns whether the rules let `user_id` make this edit to `club_state()`.
fn is_allowed(user_id: Str, make_edit: fn(edit State)) -> Bool {
  before = club_state()
  level = if user_id == "admin" { admin_level } else { 0 }
  var after = copy before, tx = saved_state.fake_tx(user_id, Moment.epoch(), level)
  make_edit(edit after)
  saved_state.run_rules(before, after, edit tx)
  tx.broken_rule is none
}

fn who_may(make_edit: fn(edit State)) -> List<Text> {
  everyone: List<Text> = ["admin", "ann", "bo", "kham", ""]
  everyone.filter(user_id => is_allowed(user_id, make_edit))
}

test "only an admin gives roles, and only to others" {
  expect who_may(state => state.roles.put("bo", :village)) == ["admin"]
  expect who_may(state => state.roles.remove("kham")) == ["admin"]
  expect who_may(state => state.roles.put("admin", :village)).is_empty()
}

test "only the village closes or reopens an area" {
  expect who_may(state => state.closures.put("nests", closure(0))) == ["kham"]
  expect who_may(state => state.closures.put("shrine", closure(0))) == ["kham"]
  expect who_may(state => state.closures.remove("shrine")) == ["kham"]
}

test "there are at most 1,000 closures" {
  expect is_allowed("kham", state => for i in 1..1_000 { state.closures.put("{i}", closure(0)) })
  expect not is_allowed(
    "kham",
    state => for i in 0..1_000 { state.closures.put("{i}", closure(0)) },
  )
}

test "only an admin sets the allowances or erases a drawing" {
  expect who_may(state => state.allowances.slack = 0) == ["admin"]
  expect who_may(state => state.old_routes.remove("tufa")) == ["admin"]
  expect who_may(state => state.ledges.remove("shelf")) == ["admin"]
  expect who_may(state => state.ledges.put("shelf", Ledge { ..shelf, height: 1 })) == ["admin"]
}

test "there are at most 1,000 ledges" {
  expect is_allowed("bo", state => for i in 1..1_000 { state.ledges.put("{i}", shelf) })
  expect not is_allowed("bo", state => for i in 0..1_000 { state.ledges.put("{i}", shelf) })
}

test "there are at most 1,000 old routes" {
  expect is_allowed("bo", state => for i in 1..1_000 { state.old_routes.put("{i}", old_route()) })
  expect not is_allowed(
    "bo",
    state => for i in 0..1_000 { state.old_routes.put("{i}", old_route()) },
  )
}

fn anns_route() -> Route {
  propose("Sticky Rice", safe_line(), signed("ann"), Cliff {}) catch _ {
    panic("nothing is closed")
  }
}

// Saves a route, with an event in its history.
fn State.record(edit self, id: Str, route: Route) {
  event = Event { step: :set_plan(route.plan), revision: route.revision, by: signed("ann") }
  @routes.put(id, route)
  @history.insert((id, "{@history.size()}"), event)
}

test "a route changes only along with its history, which is never rewritten" {
  expect who_may(state => state.routes.put("new", anns_route())).is_empty()
  expect who_may(state => state.routes.remove("rice")).is_empty()
  expect who_may(state => state.history.remove(("rice", "0"))).is_empty()
}

test "there are at most 2,000 routes" {
  proposal = Step.set_plan(safe_line())
  var state = club_state()
  for i in 2..2_000 {
    save_step(edit state, "{i}", proposal, signed("member {i % 4}"))
  }

  expect state.accepts("last", proposal, signed("ann"))
  save_step(edit state, "last", proposal, signed("ann"))
  expect not state.accepts("another", proposal, signed("ann"))
}

const yes = Verdict { revision: 1, approves: true }

test "only the village consents" {
  var route = anns_route()
  route.apply(:consent(yes), signed("kham"), Cliff {}, new_neighbors: [])
  id = each("rice", "new")
  expect who_may(state => state.record(id, route)) == ["kham"]
}

test "only a bolter reviews or rules" {
  var route = anns_route()
  cliff = with_ledge(900, 1_100, 900)
  ruling = NewRuling { fall: route.falls(cliff)[4], reason: "It's narrow" }
  route.apply(
    each(Step.rule(ruling), Step.review(Verdict { ..yes, approves: false })),
    signed("bo"),
    cliff,
    new_neighbors: [],
  )
  id = each("rice", "new")
  expect who_may(state => state.record(id, route)) == ["bo"]
}

fn State.accepts(self, id: Str, step: Step, by: Signature) -> Bool {
  var after = copy self, tx = saved_state.fake_tx(by.member, by.at)
  save_step(edit after, id, step, by)
  saved_state.run_rules(self, after, edit tx)
  tx.broken_rule is none
}

fn on_day(day: Int, name: Str) -> Signature {
  Signature { ..signed(name), at: Moment.epoch() + 24h * day }
}

test "one member can't use up the club's routes, however slowly they propose" {
  var state = club_state()
  proposal = Step.set_plan(safe_line())
  for day in 1..499 { save_step(edit state, "{day}", proposal, on_day(day, "ann")) }
  expect state.accepts("last", proposal, on_day(499, "ann"))
  save_step(edit state, "last", proposal, on_day(499, "ann"))
  expect not state.accepts("another", proposal, on_day(500, "ann"))
  expect state.accepts("another", proposal, on_day(500, "bo"))
}

const no = Verdict { revision: 1, approves: false }

fn runout_ruling() -> Step {
  :rule(NewRuling { fall: falls.along(runout_line(), Cliff {})[4], reason: "It's steep" })
}

// Adds Ann's route "runout", which is ready for any step, since it was approved on day 0.
fn state_with_approved_route() -> State {
  var state = club_state()
  state.roles.put("cy", :bolter)
  state.roles.put("dao", :volunteer)
  save_step(edit state, "runout", :set_plan(runout_line()), signed("ann"))
  save_step(edit state, "runout", runout_ruling(), signed("bo"))
  approve(edit state, "runout")
  state
}

test "whichever step a member repeats, they can store only 1,000 in a day" {
  verdict = each(yes, no)
  (name, step) = each(
    ("ann", Step.set_plan(runout_line())),
    ("ann", Step.move_bolt(BoltMove { number: 1, to: at(1_000, 340) })),
    ("ann", Step.measure(Measurement { revision: 1, line: runout_line() })),
    ("bo", runout_ruling()),
    ("kham", Step.consent(verdict)),
    ("bo", Step.review(verdict)),
    ("dao", Step.test_climb(verdict)),
  )

  var state = state_with_approved_route()
  for _ in 1..1_000 { save_step(edit state, "runout", step, on_day(1, name)) }
  expect state.accepts("runout", step, on_day(1, name))
  save_step(edit state, "runout", step, on_day(1, name))

  expect not state.accepts("runout", step, on_day(1, name))
  expect state.accepts("runout", step, on_day(2, name))
  expect state.accepts("new", :set_plan(safe_line()), on_day(1, "cy"))
}

test "a withdrawal or a new no is saved even past the day's limit" {
  (name, usual, stop) = each(
    ("ann", Step.set_plan(runout_line()), Step.withdraw),
    ("kham", Step.consent(yes), Step.consent(no)),
    ("bo", Step.review(yes), Step.review(no)),
    ("dao", Step.test_climb(yes), Step.test_climb(no)),
  )

  var state = state_with_approved_route()
  for _ in 0..1_000 { save_step(edit state, "runout", usual, on_day(1, name)) }
  expect state.accepts("runout", stop, on_day(1, name))
}

test "each climber's first failed climb is saved past the day's limit, and no repeat is" {
  var state = state_with_approved_route()
  state.roles.put("eve", :volunteer)
  for _ in 0..1_000 {
    save_step(edit state, "eve's", :set_plan(safe_line()), on_day(1, "eve"))
  }

  save_step(edit state, "runout", :test_climb(no), on_day(1, "dao"))
  expect state.accepts("runout", :test_climb(no), on_day(1, "eve"))
  save_step(edit state, "runout", :test_climb(no), on_day(1, "eve"))
  expect not state.accepts("runout", :test_climb(no), on_day(1, "eve"))
}

test "a member who was over their share before it had a limit can still work on their routes" {
  var state = club_state()
  for i in 0..600 {
    save_step(edit state, "{i}", :set_plan(safe_line()), signed("ann"))
  }

  expect state.accepts("rice", :set_plan(runout_line()), on_day(1, "ann"))
}
