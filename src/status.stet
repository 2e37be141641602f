// How far a route has come, and what it takes for one to be open.
part of route

const reviews_needed = 2

// The first thing that stands in a route's way, in the order that they're dealt with.
pub type Status =
  | withdrawn
  | in_closed_area
  | has_flagged_falls
  | awaiting_consent
  | consent_refused
  | awaiting_reviews
  | reviewer_objects
  | awaiting_test_climb
  | test_climb_failed
  | awaiting_measurement
  | drilled_off_plan
  | open

pub Status is Json

fn Status.has_reached(self, stage: Status) -> Bool { Int(self) >= Int(stage) }

pub fn Route.status(self, cliff: Cliff) -> Status {
  spec is_clear = not @is_withdrawn and avoids_closed_areas(@line(), cliff)
  spec are_falls_settled = @are_falls_settled(cliff)
  spec has_consent = is_clear and are_falls_settled and @consent?.approves == true
  spec may_be_drilled = is_clear and are_falls_settled and @has_every_approval()
  claim (result is :withdrawn | :in_closed_area) == not is_clear
  claim (result is :has_flagged_falls) == (is_clear and not are_falls_settled)
  claim result.has_reached(:awaiting_reviews) == has_consent
  claim result.has_reached(:awaiting_test_climb)
    == (has_consent and @reviews.size >= 2 and every _, review in @reviews { review.approves })
  claim (result is :awaiting_measurement | :drilled_off_plan | :open) == may_be_drilled
  claim (result is :open) == (may_be_drilled and @was_measured_on_plan(cliff))

  if @is_withdrawn { return :withdrawn }
  if is_closed(@line(), cliff) { return :in_closed_area }
  if @has_unruled_fall(cliff) { return :has_flagged_falls }

  consent = @consent else return :awaiting_consent
  if not consent.approves { return :consent_refused }

  if @reviews.any((_, review) => not review.approves) { return :reviewer_objects }
  if @reviews.size < reviews_needed { return :awaiting_reviews }

  climb = @test_climb() else return :awaiting_test_climb
  if not climb.approves { return :test_climb_failed }

  if not @is_measured() { return :awaiting_measurement }
  is_on_plan = @new_neighbors.is_empty() and @is_within_tolerance(cliff.allowances)
  if is_on_plan { :open } else { :drilled_off_plan }
}

spec fn Route.was_measured_on_plan(self, cliff: Cliff) -> Bool {
  @survey is some(survey)
    and survey.revision == @revision
    and survey.line == @line()
    and survey.line.follows(@plan, cliff.allowances.drilling_tolerance)
    and @new_neighbors.ids.is_empty()
}

spec fn Route.has_every_approval(self) -> Bool {
  @consent?.approves == true
    and @reviews.size >= 2
    and (every _, review in @reviews { review.approves })
    and not @test_climbs.is_empty()
    and every climb in @test_climbs { climb.approves }
}

spec fn Route.are_falls_settled(self, cliff: Cliff) -> Bool {
  every index, fall in falls.along(@line(), cliff) {
    is_clean(fall)
      or any ruling in @rulings { ruling.covers(fall) or @carries(ruling, index, fall, cliff) }
  }
}
