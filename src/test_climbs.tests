// src/route.tests has `Crag`, and the other shared helpers.
import ./drawing { safe_line }

test "a test climber who comes to speak for the village can refuse a route, but not consent to it" {
  var crag = approved_crag()
  expect crag.act("dao", :consent(crag.yes())) fails :same_person
  crag.act("dao", :consent(crag.no()))
  expect crag.status() == :consent_refused
  crag.act("kham", :consent(crag.yes()))
  expect crag.status() == :awaiting_measurement
}

test "a second climber is kept apart from the proposer, the reviewers and the village" {
  var crag = approved_crag()
  expect crag.act("ann", :test_climb(crag.no())) fails :own_route
  expect crag.act(each("bo", "kham"), :test_climb(crag.no())) fails :same_person
  expect crag.act(each("ann", "kham"), :test_climb(crag.yes())) fails :already_climbed
  expect crag.act("eve", :test_climb(Verdict { ..crag.no(), revision: 2 })) fails :stale_revision

  for name in ["eve", "fay"] { crag.act(name, :test_climb(crag.no())) }
  climber = each("eve", "fay")
  expect crag.act(climber, :review(crag.yes())) fails :same_person
  expect crag.act(climber, :consent(crag.yes())) fails :same_person
}

test "a failed climb that's sent again has its new note, and keeps its place" {
  var crag = approved_crag()
  for name in ["eve", "fay"] { crag.act(name, :test_climb(crag.no())) }
  crag.act("eve", :test_climb(Verdict { ..crag.no(), note: "It's at bolt 3" }))
  expect crag.route.test_climb()?.note == "It's at bolt 3"
  crag.act("eve", :test_climb(crag.yes()))
  expect crag.route.test_climb()?.by.member == "fay" and crag.status() == :test_climb_failed
}

type Climber = dao | eve | fay
type Happening = warning(Climber) | pass(Climber) | new_plan | reviews | measurement

test "every climber's warning is heard, and holds the route until they take it back" (
  happenings: List<Happening>,
) {
  var crag = approved_crag(), is_reviewed = true
  var passer: Climber? = :dao, warners = List<Climber>()
  for happening in happenings {
    has_climb = passer is not none or not warners.is_empty()
    match happening {
      :warning(climber) => if has_climb or is_reviewed {
        crag.act(climber.name, :test_climb(crag.no()))
        warners.push_unique(climber)
        passer = none
      } else {
        expect crag.act(climber.name, :test_climb(crag.no())) fails :too_early
      }
      :pass(climber) => if has_climb and passer != climber and not warners.has(climber) {
        expect crag.act(climber.name, :test_climb(crag.yes())) fails :already_climbed
      } else if is_reviewed {
        crag.act(climber.name, :test_climb(crag.yes()))
        warners.retain(warner => warner != climber)
        if warners.is_empty() { passer = climber }
      } else {
        expect crag.act(climber.name, :test_climb(crag.yes())) fails :too_early
      }
      :new_plan => {
        crag.act("ann", :set_plan(safe_line(1_000 + crag.route.revision)))
        is_reviewed = false
        passer = none
      }
      :reviews => {
        crag.act("kham", :consent(crag.yes()))
        for name in ["bo", "cy"] { crag.act(name, :review(crag.yes())) }
        is_reviewed = true
      }
      :measurement => if passer is not none { crag.measure(crag.route.plan) }
    }

    shown = warners.first() else passer
    expect crag.route.test_climb()?.by.member == shown.map(climber => climber.name)
    expect (crag.status() == :test_climb_failed) == (is_reviewed and not warners.is_empty())
    expect (crag.status() == :open) == (passer is not none and crag.route.is_measured())
  }
}
