// A route's test climbs. What stands is one pass, or else each failed climb that its author hasn't
// ended by passing the route.
part of route

// The one that a report shows, which is the pass or else the oldest failure.
pub fn Route.test_climb(self) -> read Decision? { @test_climbs.first() }

fn Route.is_test_climber(self, member: Str) -> Bool {
  @test_climbs.any(climb => climb.by.member == member)
}

fn Route.has_failed_climb_by(self, member: Str) -> Bool {
  @test_climbs.any(climb => not climb.approves and climb.by.member == member)
}

fn Route.end_passed_climb(edit self) { @test_climbs.retain(climb => not climb.approves) }

fn Route.report_climb(edit self, verdict: Verdict, by: Signature, cliff: Cliff) {
  if @reviews.has(by.member) { fail Refusal.same_person }
  if not @is_test_climber(by.member) {
    // Otherwise a failed climb could be replaced by a friendlier climber's.
    if verdict.approves and not @test_climbs.is_empty() { fail Refusal.already_climbed }
    if @consent?.by.member == by.member { fail Refusal.same_person }
  }

  // Even a failed climb has to wait its turn if it's the first, since it takes the climber's place.
  if @test_climbs.is_empty() { @check_reached(:awaiting_test_climb, cliff) }

  climb = @decide(verdict, :awaiting_test_climb, by, cliff)
  @end_passed_climb()
  if climb.approves {
    @test_climbs.retain(failure => failure.by.member != by.member)
    if @test_climbs.is_empty() { @test_climbs.push(climb) }
  } else if @test_climbs.find_where(failure => failure.by.member == by.member) is some(place) {
    @test_climbs[place] = climb
  } else {
    @test_climbs.push(climb)
  }
}
