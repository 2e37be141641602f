import ./conflicts { conflict }
import ./drawing { at, safe_line }
import ./geometry { Across }
import ./state { approve, measure, send_plan }

fn State.route(self, id: Str) -> Route { @routes.get(id) else panic("it was proposed") }

// Route A starts at 1,000 and B at 1,200. Each anchor leans toward the other by some steps of 40
// cm, so that the two may be clear, crowd or cross.
type Lean = Int where 0 <= it <= 4

fn line_a(lean: Lean) -> Line { Line { ..safe_line(), anchor: at(1_000 + 40 * lean, 1_050) } }

fn line_b(lean: Lean) -> Line {
  Line { ..safe_line(1_200), anchor: at(1_200 - 40 * lean, 1_050) }
}

type Change = measure_a(Lean) | resend_a | measure_b(Lean) | redraw_b(Lean) | set_spacing(Lean)

fn State.closeness_to_b(self, line: Line) -> Int {
  match conflict(line, @route("b").line(), @allowances.min_spacing) {
    none => 0
    some(:crowds) => 1
    some(:crosses) => 2
  }
}

test "whatever a new neighbor does next, only a clearer line or a new revision gets past it" (
  plan: Lean,
  changes: List<Change>,
) {
  var state = State {}
  state.allowances.drilling_tolerance = 5_000  // So only a neighbor can hold a route.
  for (id, line) in [("a", line_a(plan)), ("b", line_b(0))] {
    send_plan(edit state, id, line)
    approve(edit state, id)
  }

  // How close the plan was to B, each time that a measurement was closer.
  var reviewed = List<Int>(), is_held = false
  for change in changes {
    match change {
      :measure_a(lean) => {
        (planned, measured) =
          (state.closeness_to_b(line_a(plan)), state.closeness_to_b(line_a(lean)))
        if measured > planned { reviewed.push(planned) }
        is_held = reviewed.any(then => measured > then)
        measure(edit state, "a", line_a(lean))
        expect (state.route("a").status(state.cliff()) == :open) != is_held
      }
      :resend_a => {
        is_revised = is_held or state.route("a").line() != line_a(plan)
        send_plan(edit state, "a", line_a(plan))
        expect (state.route("a").consent is none) == is_revised
        if is_revised {
          approve(edit state, "a")
          reviewed = []
          is_held = false
        }
      }
      :measure_b(lean) => measure(edit state, "b", line_b(lean))
      :redraw_b(lean) => if not state.route("b").is_measured() {
        send_plan(edit state, "b", line_b(lean))
        approve(edit state, "b")
      }
      :set_spacing(steps) => state.allowances.min_spacing = 50 * steps
    }

    expect state.route("a").new_neighbors.ids == if is_held { ["b"] } else { [] }
  }
}

// B was drilled at 1,160, and has a new plan. A's plan is at 1,000, and is approved.
fn beside_redrawn_route(plan: Line) -> State {
  var state = State {}
  send_plan(edit state, "b", safe_line(1_160))
  approve(edit state, "b")
  measure(edit state, "b", safe_line(1_160))
  send_plan(edit state, "b", plan)
  approve(edit state, "b")
  send_plan(edit state, "a", safe_line())
  approve(edit state, "a")
  state
}

fn State.is_held_at(edit self, x: Across) -> Bool {
  measure(edit self, "a", safe_line(x))
  @route("a").new_neighbors.ids == ["b"]
}

test "a correction may lie beside a new neighbor's second line just as the plan did" {
  // A's plan crowds the first two of these, and crosses the third. At 1,020, A crosses the second.
  var state = beside_redrawn_route(safe_line(each(1_100, 1_020, 1_000)))
  expect state.is_held_at(1_020)
  expect not state.is_held_at(each(1_000, 1_010))
  expect state.is_held_at(1_020)
}

test "a second line that the plan crowded excuses no other line of that neighbor" {
  var state = beside_redrawn_route(safe_line(1_100))
  expect state.is_held_at(1_020)
  if each(false, true) {
    measure(edit state, "b", safe_line(1_120))
  } else {
    state.allowances.min_spacing = 170
  }

  expect state.is_held_at(1_020)
}

test "a drilled line that the plan crowded doesn't excuse the line that's drilled in its place" {
  var state = beside_redrawn_route(safe_line(1_210))
  state.allowances.min_spacing = 200
  expect state.is_held_at(1_020)
  measure(edit state, "b", safe_line(1_190))
  expect state.is_held_at(1_020)
  send_plan(edit state, "b", safe_line(5_000))
  expect state.is_held_at(1_020)
}
