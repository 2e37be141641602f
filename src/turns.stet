// Whose turn it is. `Route.apply` is proved to accept just the steps that `Route.allows` describes.
// This leaves `status` out on purpose, so that a slip in the order of its cases can't pass.
part of route

spec fn Route.allows(self, step: Step, member: Text, cliff: Cliff) -> Bool {
  is_proposer = member == @proposer.member
  is_clear = avoids_closed_areas(@line(), cliff)
  is_checked = is_clear and @are_falls_settled(cliff)
  has_consent = is_checked and @consent?.approves == true
  is_reviewed = has_consent
    and @reviews.size >= 2
    and every _, review in @reviews { review.approves }
  is_climbed = is_reviewed and any climb in @test_climbs { climb.approves }
  is_test_climber = @was_climbed_by(member)
  is_approving_reviewer = @reviews.get(member)?.approves == true
  is_consenter = @consent?.approves == true and @consent?.by.member == member

  not @is_withdrawn and match step {
    :move_bolt(move) => is_proposer
      and 1 <= move.number <= @line().bolts.size
      and move.to.y > @line().start.y
      and avoids_closed_areas(@line().with_bolt_at(move.number, move.to), cliff)
    :set_plan(line) => is_proposer and avoids_closed_areas(line, cliff)
    :rule(new) => not is_proposer
      and is_clear
      and new.fall.is_flagged()
      and @falls(cliff).has(new.fall)
      and has_letters(new.reason)
    :consent(verdict) => not is_proposer
      and verdict.revision == @revision
      and ((is_checked and not is_test_climber and not is_approving_reviewer)
        or not verdict.approves)
    :review(verdict) => not is_proposer
      and not is_test_climber
      and verdict.revision == @revision
      and ((has_consent and not is_consenter) or not verdict.approves)
    :test_climb(verdict) => not is_proposer
      and not @reviews.has(member)
      and (is_test_climber or @consent?.by.member != member)
      and verdict.revision == @revision
      and if verdict.approves {
        is_reviewed and (is_test_climber or @test_climbs.is_empty())
      } else {
        is_reviewed or not @test_climbs.is_empty()
      }
    :measure(sent) =>
      is_proposer and sent.revision == @revision and is_clear and (is_climbed or @is_measured())
    :withdraw => is_proposer
  }
}

// This doesn't call `is_test_climber`, so that a slip there can't pass.
spec fn Route.was_climbed_by(self, member: Text) -> Bool {
  any climb in @test_climbs { climb.by.member == member }
}
