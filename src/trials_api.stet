// Trying a line before it's proposed, or sent as a route's plan.
import error
import json { Json }
import server/http { Request, SignedIn }
import server/verbs { Verbs }
import ./access
import ./line { Line }
import ./state { database }
import ./trials { Trial }

pub fn add_routes(edit router: http.Router<Text>) {
  // This is a POST only because a line needs a body. As a `read`, it can't save anything.
  router.read("POST /trials", run_trial)
}

data Question is Json { route: Text?, line: Line? }

fn run_trial(caller: SignedIn<Text>, request: Request, body: http.Later<Question>) -> Trial {
  database.read(request, state => {
    access.permit_reading(state, caller)
    question = body.read()
    if question.route is some(id) {
      route = error.found(state.routes.get(id))
      trials.of_route(id, route, question.line, state) catch refusal { fail refusal.error() }
    } else {
      line = question.line else fail error.bad_request("a trial needs a route, a line or both")
      trials.of_line(line, state) catch refusal { fail refusal.error() }
    }
  })
}
