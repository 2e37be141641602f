import ./club { signed }
import ./drawing { runout_line, safe_line }

// The route as an earlier build saved it, if it has one test climb at most, and no new neighbor.
fn RouteV1.new(route: Route) -> RouteV1 {
  RouteV1 {
    name: route.name,
    proposer: route.proposer,
    plan: route.plan,
    revision: route.revision,
    rulings: route.rulings,
    consent: route.consent,
    reviews: route.reviews,
    test_climb: route.test_climb(),
    survey: route.survey,
    is_withdrawn: route.is_withdrawn,
  }
}

test "an upgraded route keeps its failed climbs in order" {
  var crag = approved_crag()
  for name in ["eve", "fay", "dao"] { crag.act(name, :test_climb(crag.no())) }
  later_failures =
    ["fay", "dao"].map(name => Decision { approves: false, note: none, by: signed(name) })
  expect RouteV1 { ..RouteV1(crag.route), later_failures }.upgraded() == crag.route
}

test "an upgraded route keeps its plan, its decisions and its measurement" {
  var crag = Crag(safe_line())
  expect RouteV1(crag.route).upgraded() == crag.route

  crag.act("ann", :set_plan(runout_line()))
  crag.rule_on_flagged_falls()
  crag.gather_approvals()
  crag.measure(runout_line())
  if each(false, true) { crag.act("ann", :withdraw) }
  expect RouteV1(crag.route).upgraded() == crag.route
}

test "the plan is taken to have been clear of a new neighbor that an earlier build saved" {
  var crag = approved_crag()
  crag.measure(safe_line(1_020))
  crag.route = RouteV1 { ..RouteV1(crag.route), new_neighbors: ["tufa"] }.upgraded()
  remembered = Set.of([NewNeighbor { id: "tufa", did_plan_crowd: false, other_line: none }])
  expect crag.route.new_neighbors.remembered == remembered
  expect crag.status() == :drilled_off_plan and crag.route.new_neighbors.ids == ["tufa"]

  crag.measure(safe_line())
  expect crag.status() == :open and crag.route.new_neighbors.remembered == remembered
}

test "an upgraded route remembers why each neighbor was new, even one that no longer is" {
  var crag = approved_crag()
  crag.measure(safe_line(1_020))
  tufa = NewNeighbor { id: "tufa", did_plan_crowd: true, other_line: safe_line(1_100) }
  saved_encounters = Set.of([tufa, NewNeighbor { id: "rice" }])
  ids: List<Text> = each(["tufa"], List<Text>())
  saved = RouteV1 { ..RouteV1(crag.route), new_neighbors: ids, saved_encounters }
  expect saved.upgraded().new_neighbors == NewNeighbors(ids, saved_encounters)
}
