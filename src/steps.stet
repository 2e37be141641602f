// The steps that change a route. src/access.stet decides which roles may take each.
part of route

pub type Step = move_bolt(BoltMove) | redraw(Line) | rule(NewRuling)

pub data BoltMove { number: Int, to: Point }

// A ruling quotes the fall that its author saw, so it can't land on one that has changed since.
pub data NewRuling is Json { fall: Fall, reason: Note }

pub fn Route.apply(edit self, step: Step, by: Signature, cliff: Cliff) {
  match step {
    :move_bolt(move) => @redraw(moved(@plan, move), by, cliff)
    :redraw(line) => @redraw(line, by, cliff)
    :rule(ruling) => @rule(ruling, by, cliff)
  }
}

fn moved(line: Line, move: BoltMove) -> Line {
  if not (1 <= move.number <= line.bolts.size) { fail Refusal.no_such_bolt }
  if move.to.y <= line.start.y { fail Refusal.below_start }
  line.with_bolt_at(move.number, move.to)
}

fn Route.redraw(edit self, line: Line, by: Signature, cliff: Cliff) {
  if by.member != @proposer.member { fail Refusal.not_proposer }
  if is_closed(line, cliff) { fail Refusal.closed_area }

  // A request that's sent twice shouldn't make two revisions.
  if line != @plan { @revise(line) }
}

fn Route.revise(edit self, plan: Line) {
  @plan = plan
  @revision += 1
  @drop_rulings_off(plan)
}

fn Route.drop_rulings_off(edit self, line: Line) {
  stretches = line.stretches()
  @rulings.retain(ruling => stretches.has(ruling.fall.stretch))
}

fn Route.rule(edit self, new: NewRuling, by: Signature, cliff: Cliff) {
  if by.member == @proposer.member { fail Refusal.own_route }
  if is_closed(@plan, cliff) { fail Refusal.closed_area }
  if not (new.fall.is_flagged() and @falls(cliff).has(new.fall)) { fail Refusal.no_such_fall }

  @rulings.retain(ruling => ruling.fall.stretch != new.fall.stretch)
  @rulings.push(Ruling { fall: new.fall, reason: new.reason, by })
}
