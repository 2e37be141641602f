import ./club { signed }
import ./drawing { at, safe_line }
import ./geometry { Across, Point }
import ./state { approve, save_step }

test "parallel lines are crowded only inside the club's spacing" {
  expect conflict(safe_line(), safe_line(1_150), 150) is none
  expect conflict(safe_line(), safe_line(1_149), 150) == :crowds
  expect conflict(safe_line(), safe_line(), each(0, 150)) == :crosses
}

test "lines cross even if none of their bolts are near" {
  diagonal = Line { start: at(0, 0), bolts: [at(2_000, 1_100)], anchor: at(2_000, 1_200) }
  expect conflict(safe_line(), diagonal, 10) == :crosses
}

test "a bolt crowds the middle of a neighbor's stretch" {
  bent = Line { start: at(2_000, 0), bolts: [at(1_040, 750)], anchor: at(2_000, 1_200) }
  expect conflict(safe_line(), bent, 41) == :crowds and conflict(bent, safe_line(), 41) == :crowds
  expect conflict(safe_line(), bent, 40) is none
}

test "lines may span the whole drawing" {
  rising = Line { start: at(0, 0), bolts: [at(200_000, 50_000)], anchor: at(200_000, 50_000) }
  corner = Line { start: at(199_000, 0), bolts: [at(200_000, 1)], anchor: at(200_000, 2) }
  expect conflict(rising, corner, 5_000) is none
}

type Small = Int where 1 <= it <= 6

// The model walks along one segment in small steps, and measures each spot's distance to the other.
fn gap(a: Segment, b: Segment) -> F64 {
  (dx, dy) = (F64(b.to.x - b.from.x), F64(b.to.y - b.from.y))
  var least = F64.infinity()
  for step in 0..=200 {
    x = F64(a.from.x - b.from.x) + F64((a.to.x - a.from.x) * step) / 200.0
    y = F64(a.from.y - b.from.y) + F64((a.to.y - a.from.y) * step) / 200.0
    t = if b.from == b.to { 0.0 } else { ((x * dx + y * dy) / (dx * dx + dy * dy)).clamp(0.0, 1.0) }
    least = min(least, ((x - t * dx).powi(2) + (y - t * dy).powi(2)).sqrt())
  }

  least
}

fn small_line(n: [Small; 5]) -> Line {
  Line { start: at(n[0], 0), bolts: [at(n[1], n[2])], anchor: at(n[3], n[4]) }
}

// On this grid, lines that don't meet are at least 0.12 apart, and the walk is off by under 0.02.
test "conflicts agree with a walk along both lines" (ours: [Small; 5], theirs: [Small; 5]) {
  (a, b) = (small_line(ours), small_line(theirs))
  gaps = a.stretches().flat_map(first => b.stretches().map(second => gap(first, second)))
  spacing = each(0, 1, 2)
  found = conflict(a, b, spacing)
  if gaps.any(least => least < 0.05) {
    expect found == :crosses
  } else if gaps.any(least => least < F64(spacing) - 0.000_001) {
    expect found == :crowds
  } else {
    expect found is none
  }
}

fn State.route(self, id: Str) -> Route { @routes.get(id) else panic("it was proposed") }

fn State.plan(edit self, id: Str, line: Line) {
  save_step(edit self, id, :set_plan(line), signed("ann"))
}

fn State.measure(edit self, id: Str, line: Line) {
  save_step(
    edit self,
    id,
    :measure(Measurement { revision: @route(id).revision, line }),
    signed("ann"),
  )
}

// Route A starts at 1,000 and B at 1,200. Each anchor leans toward the other by some steps of 40
// cm, so that the two may be clear, crowd or cross.
type Lean = Int where 0 <= it <= 4

fn line_a(lean: Lean) -> Line { Line { ..safe_line(), anchor: at(1_000 + 40 * lean, 1_050) } }

fn line_b(lean: Lean) -> Line {
  Line { ..safe_line(1_200), anchor: at(1_200 - 40 * lean, 1_050) }
}

type Change = measure_a(Lean) | resend_a | measure_b(Lean) | redraw_b(Lean) | set_spacing(Lean)

fn State.closeness_to_b(self, line: Line) -> Int {
  match conflict(line, @route("b").line(), @allowances.min_spacing) {
    none => 0
    some(:crowds) => 1
    some(:crosses) => 2
  }
}

test "whatever a new neighbor does next, only a clearer line or a new revision gets past it" (
  plan: Lean,
  changes: List<Change>,
) {
  var state = State {}
  state.allowances.drilling_tolerance = 5_000  // So only a neighbor can hold a route.
  for (id, line) in [("a", line_a(plan)), ("b", line_b(0))] {
    state.plan(id, line)
    approve(edit state, id)
  }

  // How close the plan was to B, each time that a measurement was closer.
  var reviewed = List<Int>(), is_held = false
  for change in changes {
    match change {
      :measure_a(lean) => {
        (planned, measured) =
          (state.closeness_to_b(line_a(plan)), state.closeness_to_b(line_a(lean)))
        if measured > planned { reviewed.push(planned) }
        is_held = reviewed.any(then => measured > then)
        state.measure("a", line_a(lean))
        expect (state.route("a").status(state.cliff()) == :open) != is_held
      }
      :resend_a => {
        is_revised = is_held or state.route("a").line() != line_a(plan)
        state.plan("a", line_a(plan))
        expect (state.route("a").consent is none) == is_revised
        if is_revised {
          approve(edit state, "a")
          reviewed = []
          is_held = false
        }
      }
      :measure_b(lean) => state.measure("b", line_b(lean))
      :redraw_b(lean) => if not state.route("b").is_measured() {
        state.plan("b", line_b(lean))
        approve(edit state, "b")
      }
      :set_spacing(steps) => state.allowances.min_spacing = 50 * steps
    }

    expect state.route("a").new_neighbors == if is_held { ["b"] } else { [] }
  }
}

// B was drilled at 1,160, and has a new plan. A's plan is at 1,000, and is approved.
fn beside_redrawn_route(plan: Line) -> State {
  var state = State {}
  state.plan("b", safe_line(1_160))
  approve(edit state, "b")
  state.measure("b", safe_line(1_160))
  state.plan("b", plan)
  approve(edit state, "b")
  state.plan("a", safe_line())
  approve(edit state, "a")
  state
}

fn State.is_held_at(edit self, x: Across) -> Bool {
  @measure("a", safe_line(x))
  @route("a").new_neighbors == ["b"]
}

test "a correction may lie beside a new neighbor's second line just as the plan did" {
  // A's plan crowds the first two of these, and crosses the third. At 1,020, A crosses the second.
  var state = beside_redrawn_route(safe_line(each(1_100, 1_020, 1_000)))
  expect state.is_held_at(1_020)
  expect not state.is_held_at(each(1_000, 1_010))
  expect state.is_held_at(1_020)
}

test "a second line that the plan crowded excuses no other line of that neighbor" {
  var state = beside_redrawn_route(safe_line(1_100))
  expect state.is_held_at(1_020)
  if each(false, true) {
    state.measure("b", safe_line(1_120))
  } else {
    state.allowances.min_spacing = 170
  }

  expect state.is_held_at(1_020)
}

test "a drilled line that the plan crowded doesn't excuse the line that's drilled in its place" {
  var state = beside_redrawn_route(safe_line(1_210))
  state.allowances.min_spacing = 200
  expect state.is_held_at(1_020)
  state.measure("b", safe_line(1_190))
  expect state.is_held_at(1_020)
  state.plan("b", safe_line(5_000))
  expect state.is_held_at(1_020)
}

test "a measured route's plan is a neighbor just past the tolerance, as that's set now" {
  var state = State {}
  state.plan("a", safe_line())
  approve(edit state, "a")
  state.measure("a", safe_line(1_030))
  expect of_route("b", safe_line(), state).map(neighbor => neighbor.is_drilled) == [true]
  state.allowances.drilling_tolerance = 29
  expect of_route("b", safe_line(), state).map(neighbor => neighbor.is_drilled) == [true, false]
}
