// How a ruling is written, when it ends, and which one counts for a fall. Carrying is never stored,
// so it follows the cliff as it is now.
part of route

// An experienced bolter's written reason for accepting a flagged fall.
pub data Ruling {
  fall: Fall,
  reason: Note,
  by: Signature,
  survey_revision: Int? = none,  // the last that had been measured, when this was written
}

fn Route.rule(edit self, new: NewRuling, by: Signature, cliff: Cliff) {
  if by.member == @proposer.member { fail Refusal.own_route }
  if is_closed(@line(), cliff) { fail Refusal.closed_area }
  if not (new.fall.is_flagged() and @falls(cliff).has(new.fall)) { fail Refusal.no_such_fall }
  if not has_letters(new.reason) { fail Refusal.no_reason }

  // Once the route is measured, the plan's rulings aren't replaced, since only they are carried.
  @rulings = @rulings.filter(ruling => {
    ruling.fall.stretch != new.fall.stretch or (@is_measured() and @is_for_plan(ruling))
  })

  @rulings.push(Ruling {
    fall: new.fall,
    reason: new.reason,
    by,
    survey_revision: @survey?.revision,
  })
}

// Takes the plan and the line that the route is about to have. The plan's rulings are kept beside
// the measured line's, in case a measurement was mistyped.
fn Route.drop_stale_rulings(edit self, plan: Line, line: Line) {
  stretches = plan.stretches() + line.stretches()
  @rulings.retain(ruling => stretches.has(ruling.fall.stretch))

  // Higher ground is hit harder, though the fall is no longer and has the same flags.
  if line.start.y > @line().start.y { @rulings.retain(ruling => not ruling.fall.hits_ground) }
}

pub data FoundRuling { ruling: read Ruling, is_carried: Bool }

// `fall` is the one on the line's stretch at `index`.
pub fn Route.ruling_for(self, index: Size, fall: Fall, cliff: Cliff) -> FoundRuling? {
  claim (result is not none)
    == any ruling in @rulings { ruling.covers(fall) or @carries(ruling, index, fall, cliff) }

  claim if result is some(FoundRuling { ruling, is_carried }) {
    @rulings.has(ruling)
      and is_carried == (every other in @rulings { not other.covers(fall) })
      and if is_carried { @carries(ruling, index, fall, cliff) } else { ruling.covers(fall) }
  }

  if @covering_ruling(fall) is some(ruling) { return FoundRuling { ruling, is_carried: false } }
  FoundRuling { ruling: try @carried_ruling(index, fall, cliff), is_carried: true }
}

fn Route.covering_ruling(self, fall: Fall) -> read Ruling? {
  @rulings.last_where(ruling => fall.is_no_worse_than(ruling.fall))
}

// Whether the ruling was written before the current revision was first measured.
fn Route.is_for_plan(self, ruling: Ruling) -> Bool { ruling.survey_revision != @revision }

// The club's tolerance accepts a longer fall than the plan's. It doesn't accept one onto the ground
// or a ledge that the ruling's author never saw it hit.
fn Route.carried_ruling(self, index: Size, fall: Fall, cliff: Cliff) -> read Ruling? {
  if not (fall.is_flagged() and @is_within_tolerance(cliff.allowances)) { return none }

  planned = falls.estimate(@plan.start, @plan.stretches()[index], cliff)
  @rulings.last_where(ruling => {
    @is_for_plan(ruling)
      and planned.is_no_worse_than(ruling.fall)
      and fall.hits_no_more_than(ruling.fall)
  })
}

fn Route.has_unruled_fall(self, cliff: Cliff) -> Bool {
  claim result == not @are_falls_settled(cliff)

  for index, fall in @falls(cliff) {
    if fall.is_flagged() and @ruling_for(index, fall, cliff) is none { return true }
  }

  false
}

// The next three spell the rules out, so that a slip in `is_flagged` or `ruling_for` can't pass.
spec fn is_clean(fall: Fall) -> Bool {
  not fall.is_too_long and not fall.hits_ground and fall.ledges.is_empty()
}

pub spec fn Ruling.covers(self, fall: Fall) -> Bool {
  @fall.stretch == fall.stretch
    and @fall.length >= fall.length
    and (@fall.is_too_long or not fall.is_too_long)
    and (@fall.hits_ground or not fall.hits_ground)
    and @fall.ledges.has_all(fall.ledges)
}

pub spec fn Route.carries(self, ruling: Ruling, index: Int, fall: Fall, cliff: Cliff) -> Bool {
  @survey is some(survey)
    and survey.revision == @revision
    and survey.line.follows(@plan, cliff.allowances.drilling_tolerance)
    and @is_for_plan(ruling)
    and 0 <= index <= @plan.bolts.size
    and ruling.covers(falls.estimate(@plan.start, @plan.stretches()[index], cliff))
    and not is_clean(fall)
    and (ruling.fall.hits_ground or not fall.hits_ground)
    and ruling.fall.ledges.has_all(fall.ledges)
}

// What must never happen to a climber, said without the rule for carrying. If a fall on an open
// route hits the ground or a ledge, a bolter accepted that very strike, before that same bolt.
pub proof fn no_strike_opens_unruled(route: Route, cliff: Cliff, index: Size, ledge: Text) {
  require route.status(cliff) is :open, index <= route.line().bolts.size

  spec fall = falls.along(route.line(), cliff)[index]
  spec planned = falls.estimate(route.plan.start, route.plan.stretches()[index], cliff)
  spec here = route.rulings.filter(ruling => {
    ruling.fall.stretch == fall.stretch or ruling.fall.stretch == planned.stretch
  })

  claim if fall.hits_ground {
    any ruling in here { ruling.fall.hits_ground }
  }

  claim if fall.ledges.has(ledge) {
    any ruling in here { ruling.fall.ledges.has(ledge) }
  }

  prove route.are_falls_settled(cliff)
}

// A bolter copied one of the falls of the route `seen`. Whatever has happened since, to the route
// or the cliff, a ruling on that fall is taken only if the start is at the height that they saw.
pub proof fn no_ruling_is_for_other_ground(
  seen: Route,
  seen_cliff: Cliff,
  new: NewRuling,
  route: Route,
  cliff: Cliff,
  member: Text,
) {
  require seen.falls(seen_cliff).has(new.fall)

  claim if route.allows(:rule(new), member, cliff) { route.line().start.y == seen.line().start.y }
}

// No ruling on a ground fall was written for a lower start than the route has now. That's so of a
// proposal, and of a route that an earlier build saved, and `Route.apply` keeps it so.
spec fn Route.was_ruled_from_no_lower(self) -> Bool {
  every ruling in @rulings {
    if ruling.fall.hits_ground and ruling.fall.start_height is some(seen) {
      @line().start.y <= seen
    }
  }
}

// So a ruling never settles a ground fall from a higher start than its author saw, carried or not.
pub proof fn no_higher_ground_is_settled(route: Route, cliff: Cliff, index: Size, fall: Fall) {
  require route.was_ruled_from_no_lower(), fall.hits_ground

  claim if route.ruling_for(index, fall, cliff) is some(found)
      and found.ruling.fall.start_height is some(seen) {
    route.line().start.y <= seen
  }
}
