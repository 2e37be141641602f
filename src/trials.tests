import ./drawing { at, runout_line, short_line, vertical }
import ./route { approved_crag, Crag }

fn would_end(crag: Crag, plan: Line, state: State = State {}) -> Ended {
  of_route("rice", crag.route, plan, state).would_end
}

test "a new plan would end the village's no, but not an objection or a failed test climb" {
  var crag = approved_crag(short_line())
  crag.act("dao", :test_climb(crag.no()))
  crag.act("cy", :review(crag.no()))
  crag.act("kham", :consent(crag.no()))
  expect would_end(crag, runout_line())
    == Ended { consent: 1, reviews: 1, test_climb: 0, rulings: 0 }
}

test "an unchanged plan would end approvals only if the route was measured somewhere else" {
  var crag = approved_crag(short_line())
  crag.measure(short_line())
  expect would_end(crag, short_line())
    == Ended { consent: 0, reviews: 0, test_climb: 0, rulings: 0 }

  crag.measure(short_line(1_010))
  expect would_end(crag, short_line(each(1_000, 1_010)))
    == Ended { consent: 1, reviews: 2, test_climb: 1, rulings: 0 }
}

test "a ruling would end if its fall got longer, though its stretch stayed" {
  crag = approved_crag(runout_line())
  expect would_end(crag, Line { ..runout_line(), start: at(1_000, 10) }).rulings == 0
  expect would_end(crag, Line { ..runout_line(), start: at(700, 0) }).rulings == 1
}

test "a ruling counts only if the report shows it, whether or not its fall is flagged" {
  var crag = approved_crag(runout_line()), state = State {}
  state.allowances.slack = 0
  state.allowances.max_fall = 5_000
  expect would_end(crag, short_line(), state).rulings == 1

  state.allowances.slack = 51
  expect would_end(crag, short_line(), state).rulings == 0

  // The ruling is carried to the first of these, and the second is past the tolerance.
  for (height, shown) in [(851, 1), (819, 0)] {
    line = runout_line().with_bolt_at(4, at(1_000, height))
    crag.measure(line)
    expect crag.route.rulings.size == 1 and would_end(crag, short_line()).rulings == shown
  }
}

test "a ruling on a stretch that the line repeats counts once, and only if neither stays" {
  crag = approved_crag(vertical([350, 550, 350, 550, 650]))
  expect would_end(crag, short_line()).rulings == 1
  expect would_end(crag, vertical([350, 550, 650])).rulings == 0
}

test "a ruling counts once, whether it's carried to one of its repeats or to both" {
  var crag = approved_crag(vertical([350, 550, 350, 550, 650]))
  drilled = vertical([350, each(550, 554), 350, 555, 650])
  crag.measure(drilled)
  expect crag.status() == :open and would_end(crag, short_line()).rulings == 1
}

test "a ruling on a measured line wouldn't end if that line were made the plan" {
  var crag = approved_crag(short_line())
  crag.measure(runout_line())
  crag.act("cy", crag.ruling_on(4))
  expect would_end(crag, runout_line()).rulings == 0
  expect would_end(crag, short_line()).rulings == 1
}
