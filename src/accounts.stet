// Signing up, logging in, and giving members their roles.
import error
import json { Json }
import server/http { Anyone, NoLimit, Request, Response, SignedIn, Staff }
import server/members
import server/verbs { Verbs }
import ./access
import ./paging { Listing, Wanted }
import ./state { admin_level, database, Role }

pub fn add_routes(edit router: http.Router<Text>) {
  // These hash a password, so they get a longer time limit.
  router.with(members.slow, group => {
    group.write("POST /join", join)
    group.write("POST /login", log_in)
  })

  router.write("POST /logout", log_out)
  router.read("GET /members", list)
  router.write("PUT /members/:id/role", appoint)
  router.write("DELETE /members/:id/role", dismiss)
}

// server/members limits the rate of these two itself.
fn join(_: Anyone<NoLimit>, request: Request) -> Response {
  members.sign_up_by_name(request, database)
}

fn log_in(_: Anyone<NoLimit>, request: Request) -> Response {
  members.log_in_by_name(request, database)
}

fn log_out(caller: SignedIn<Text>, request: Request) -> Response {
  members.log_out(request, caller, database)
}

data MemberView is Json { id: Text, name: Text, role: Role? }

fn list(caller: SignedIn<Text>, request: Request, wanted: Wanted) -> Listing<MemberView> {
  page = database.members().list(wanted.from, wanted.limit)
  database.read(request, state => {
    access.permit_reading(state, caller)
    items = page.items.map(member => {
      MemberView { id: member.id, name: member.name, role: state.roles.get(member.id) }
    })

    Listing { items, next: page.next }
  })
}

data Appointment is Json { role: Role }

fn appoint(admin: Staff<Text>, request: Request, id: Str, appointment: Appointment) -> Response {
  database.write(request, admin, (state, tx) => {
    member = error.found(tx.members.get(id))

    // Otherwise a reviewer who is also an admin could take the village's place.
    if member.role >= admin_level {
      fail error.conflict("an admin can't hold a role", code: "is_admin")
    }

    state.roles.put(id, appointment.role)
    http.json_of(200, MemberView { id, name: member.name, role: appointment.role })
  })
}

fn dismiss(admin: Staff<Text>, request: Request, id: Str) -> Response {
  database.write(request, admin, (state, tx) => {
    if not state.roles.has(id) { fail error.not_found() }
    state.roles.remove(id)
    tx.withhold_stored_responses(id)
    http.empty(204)
  })
}
