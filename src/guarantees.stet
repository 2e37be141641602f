// What a step does to a route, a subject at a time. `Route.apply` is proved to keep each of these
// whenever it takes a step, and src/turns.stet says when it does. The server never runs this code.
part of route

spec fn plan_guarantees(before: Route, after: Route, step: Step, by: Signature) -> Bool {
  is_saved_as_sent = match step {
    :move_bolt(move) => after.line() == before.line().with_bolt_at(move.number, move.to)
    :set_plan(line) => after.plan == line and after.line() == line
    else => true
  }

  // Only the proposer makes a revision. A plan that changes nothing makes one just if the route has
  // new neighbors.
  is_revised_by_proposer = if after.revision == before.revision {
    after.plan == before.plan
  } else {
    after.revision > before.revision
      and (step is :move_bolt(_) | :set_plan(_))
      and by.member == before.proposer.member
      and (after.plan != before.plan
        or after.plan != before.line()
        or not before.new_neighbors.ids.is_empty())
  }

  is_saved_as_sent
    and is_revised_by_proposer
    and after.proposer == before.proposer
    and after.name == before.name
    and after.is_withdrawn == (before.is_withdrawn or step is :withdraw)
}

// In a closed area no yes is taken, and no step leads out of one with the village's consent intact.
spec fn closure_guarantees(before: Route, after: Route, step: Step, cliff: Cliff) -> Bool {
  if not avoids_closed_areas(before.line(), cliff) {
    not is_progress(step)
      and (after.consent is none or not avoids_closed_areas(after.line(), cliff))
  }
}

spec fn is_progress(step: Step) -> Bool {
  match step {
    :consent(verdict) | :review(verdict) | :test_climb(verdict) => verdict.approves
    :rule(_) | :measure(_) => true
    :move_bolt(_) | :set_plan(_) | :withdraw => false
  }
}

spec fn ruling_guarantees(
  before: Route,
  after: Route,
  step: Step,
  by: Signature,
  cliff: Cliff,
) -> Bool {
  // A ruling is saved as it was written, and is on one of the route's falls as they are now.
  is_saved_as_sent = if step is :rule(new) {
    after.falls(cliff).has(new.fall) and any ruling in after.rulings { ruling.records(new, by) }
  }

  has_no_others = every ruling in after.rulings {
    before.rulings.has(ruling) or (step is :rule(new) and ruling.records(new, by))
  }

  // It stays until it's replaced, or its stretch is in neither the plan nor the measured line, or
  // the ground that its fall hits is raised. Once the route is measured, none of the plan's is
  // replaced.
  is_ground_raised = after.line().start.y > before.line().start.y
  keeps_the_rest = every ruling in before.rulings {
    after.rulings.has(ruling)
      or (step is :rule(new)
        and new.fall.stretch == ruling.fall.stretch
        and not (after.is_measured() and after.is_for_plan(ruling)))
      or not (after.plan.stretches().has(ruling.fall.stretch)
        or after.line().stretches().has(ruling.fall.stretch))
      or (ruling.fall.hits_ground and is_ground_raised)
  }

  ends_those_on_lower_ground = if is_ground_raised {
    every ruling in after.rulings { not ruling.fall.hits_ground }
  }

  // The plan's rulings are all that the route has until it's measured, and it gains none after
  // that.
  marks_those_for_plan = every ruling in after.rulings {
    after.is_for_plan(ruling)
      == (not (after.is_measured() and before.is_measured())
        or (before.rulings.has(ruling) and before.is_for_plan(ruling)))
  }

  is_saved_as_sent
    and has_no_others
    and keeps_the_rest
    and ends_those_on_lower_ground
    and marks_those_for_plan
    and if before.was_ruled_from_no_lower() { after.was_ruled_from_no_lower() }
}

spec fn Ruling.records(self, new: NewRuling, by: Signature) -> Bool {
  @fall == new.fall and @reason == new.reason and @by == by
}

spec fn consent_guarantees(before: Route, after: Route, step: Step, by: Signature) -> Bool {
  // The village's answer stays until it gives another, or the route has a new revision.
  is_the_villages = if step is :consent(verdict) {
    after.records(after.consent, verdict, by)
  } else if after.revision == before.revision {
    after.consent == before.consent
  } else {
    after.consent is none
  }

  // No step makes one person both the village's yes and either a test climber or an approving
  // reviewer, whatever their roles.
  is_the_villages
    and (before.has_consent_from_climber() or not after.has_consent_from_climber())
    and every member: Text {
      before.has_consent_and_approval_from(member)
        or not after.has_consent_and_approval_from(member)
    }
}

spec fn Route.has_consent_from_climber(self) -> Bool {
  @consent is some(given) and given.approves and @was_climbed_by(given.by.member)
}

spec fn Route.has_consent_and_approval_from(self, member: Text) -> Bool {
  @consent is some(given)
    and given.approves
    and given.by.member == member
    and @reviews.get(member)?.approves == true
}

// Only its author writes or changes a review. A new revision ends each yes, and keeps each
// objection.
spec fn review_guarantees(before: Route, after: Route, step: Step, by: Signature) -> Bool {
  every member: Text {
    (earlier, later) = (before.reviews.get(member), after.reviews.get(member))
    if step is :review(verdict) and member == by.member {
      after.records(later, verdict, by)
    } else if after.revision != before.revision and earlier?.approves == true {
      later is none
    } else {
      later == earlier
    }
  }
}

spec fn test_climb_guarantees(before: Route, after: Route, step: Step, by: Signature) -> Bool {
  (earlier, later) = (before.test_climbs, after.test_climbs)
  failures = earlier.filter(climb => not climb.approves)
  match step {
    // A pass ends only its author's own climb. It's saved, unless someone else's failure stands.
    :test_climb(verdict) if verdict.approves => {
      others = earlier.filter(climb => climb.by.member != by.member)
      if others.is_empty() {
        later.size == 1 and after.records(later[0], verdict, by)
      } else {
        later == others
          and verdict.revision == after.revision
          and every climb in others { not climb.approves }
      }
    }

    // A failed climb ends any pass. It takes the place of its author's last, or else follows the
    // other failures, which stay as they were.
    :test_climb(verdict) => later.size >= failures.size
      and (any climb in later { after.records(climb, verdict, by) })
      and every i, climb in later {
        if i < failures.size {
          climb == failures[i]
            or (failures[i].by.member == by.member and after.records(climb, verdict, by))
        } else {
          after.records(climb, verdict, by)
        }
      }

    // A new revision ends a pass, and keeps each failure.
    else => later == if after.revision == before.revision { earlier } else { failures }
  }
}

// A verdict names the current revision, and is saved just as it was given, so a no never becomes a
// yes.
spec fn Route.records(self, decision: Decision?, verdict: Verdict, by: Signature) -> Bool {
  verdict.revision == @revision
    and decision is some(saved)
    and saved.approves == verdict.approves
    and saved.note == verdict.note
    and saved.by == by
}

// The saved measurement is the line that was sent, and only its proposer's next one changes it. It
// doesn't count for a new revision.
spec fn measurement_guarantees(before: Route, after: Route, step: Step, by: Signature) -> Bool {
  if step is :measure(sent) {
    by.member == before.proposer.member
      and sent.revision == after.revision
      and after.survey == Survey { line: sent.line, revision: after.revision, by }
  } else {
    after.survey == before.survey and (after.revision == before.revision or not after.is_measured())
  }
}

spec fn new_neighbor_guarantees(
  before: Route,
  after: Route,
  step: Step,
  found: [NewNeighbor],
) -> Bool {
  (earlier, later) = (before.new_neighbors, after.new_neighbors)

  // A measurement's new neighbors are saved with it, and stay until the next one or the next plan.
  lists_the_latest = match step {
    :measure(_) => later.ids == sorted_ids(found)
    :move_bolt(_) | :set_plan(_) =>
      later.ids.is_empty() and (earlier.ids.is_empty() or after.revision > before.revision)
    else => later.ids == earlier.ids
  }

  // What made them new stays for the whole revision, even once a correction is clear of them.
  remembers_the_rest = every new: NewNeighbor {
    is_kept = after.revision == before.revision and earlier.remembered.has(new)
    later.remembered.has(new) == (is_kept or (step is :measure(_) and found.has(new)))
  }

  lists_the_latest and remembers_the_rest
}
