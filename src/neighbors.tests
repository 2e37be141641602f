import ./drawing { safe_line }
import ./state { approve, measure, send_plan }

test "a measured route's plan is a neighbor just past the tolerance, as that's set now" {
  var state = State {}
  send_plan(edit state, "a", safe_line())
  approve(edit state, "a")
  measure(edit state, "a", safe_line(1_030))
  expect of_route("b", safe_line(), state).map(neighbor => neighbor.is_drilled) == [true]
  state.allowances.drilling_tolerance = 29
  expect of_route("b", safe_line(), state).map(neighbor => neighbor.is_drilled) == [true, false]
}
