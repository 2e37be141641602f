// The village closes areas of the cliff, and reopens them.
import error
import json { Json }
import server/http { Created, Reply, Request, Response, SignedIn }
import server/verbs { Verbs }
import ./access
import ./cliff { Closure }
import ./geometry { Rectangle }
import ./paging { Listing, Wanted }
import ./signature { Note, Signature }
import ./state { database }

pub fn add_routes(edit router: http.Router<Text>) {
  router.read("GET /closures", list)
  router.write("POST /closures", close)
  router.write("DELETE /closures/:id", reopen)
}

data ClosureView is Json { id: Text, area: Rectangle, reason: Text, by: Signature }

fn view(id: Str, closure: Closure) -> ClosureView {
  ClosureView { id, area: closure.area, reason: closure.reason, by: closure.by }
}

fn list(caller: SignedIn<Text>, request: Request, wanted: Wanted) -> Listing<ClosureView> {
  database.read(request, state => {
    access.permit_reading(state, caller)
    paging.listing(state.closures.all().page(wanted.from, wanted.limit, (id, row) => view(id, row)))
  })
}

data NewClosure is Json { area: Rectangle, reason: Note }

fn close(caller: SignedIn<Text>, request: Request, new: NewClosure) -> Response {
  database.write(request, caller, (state, tx) => {
    by = access.sign(state, tx, :speak_for_village)
    tx.allow_when_full()  // A full store mustn't keep a route open.
    (id, closure) = (tx.new_id(), Closure { area: new.area, reason: new.reason, by })
    state.closures.insert(id, closure)
    Created(view(id, closure)).respond()
  })
}

fn reopen(caller: SignedIn<Text>, request: Request, id: Str) -> Response {
  database.write(request, caller, (state, tx) => {
    access.permit(state, tx, :speak_for_village)
    if not state.closures.has(id) { fail error.not_found() }
    state.closures.remove(id)
    http.empty(204)
  })
}
