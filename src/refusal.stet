// Why a step on a route is refused. A case's name is the error code that a client sees.
import error

pub table Refusal | status: u16 | message: Literal {
  closed_area     | 409         | "the line enters an area that the village has closed"
  no_such_bolt    | 404         | "the route has no bolt with that number"
  below_start     | 400         | "a bolt has to be above the route's start"
  not_proposer    | 403         | "only the route's proposer can do this"
  own_route       | 403         | "someone other than the route's proposer has to do this"
  no_such_fall    | 409         | "that isn't one of the route's flagged falls, as they are now"
  no_reason       | 400         | "a ruling's reason has to be written in words"
  stale_revision  | 409         | "that isn't the route's current revision"
  too_early       | 409         | "the route hasn't reached this step, as its status shows"
  same_person     | 403         | "consent, review and test climb have to come from different people"
  already_climbed | 409         | "someone else has test climbed this revision"
  withdrawn       | 409         | "the route has been withdrawn"
}

pub fn Refusal.error(self) -> error.Error { error.new(@status, "{@message}", code: "{self}") }
