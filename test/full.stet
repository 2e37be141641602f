// Fills the built server's memory, and checks that an open route can still be taken off the list.
import exec
import json
import web
import ./api {
  Area, client, Closure, enroll, Ledge, Line, log_in_admin, Measurement, name, note, Point,
  Proposal, send, start, Verdict,
}

data Club {
  admin: web.Client,
  ann: web.Client,
  bo: web.Client,
  cy: web.Client,
  dao: web.Client,
  eve: web.Client,
  kham: web.Client,
}

// The store's reserve takes only small changes.
const short_note: Text = "ກ".repeat(100)
const yes = Verdict { revision: 1, approves: true, note: "OK" }
const no = Verdict { revision: 1, approves: false, note: short_note }

fn short_line(x: Int) -> Line {
  Line { start: Point { x, y: 0 }, bolts: [Point { x, y: 350 }], anchor: Point { x, y: 480 } }
}

fn Club.propose(self, x: Int) -> Text {
  send(@ann, "POST", "/routes", Proposal { name, plan: short_line(x) }).at("id").text()
}

fn Club.open_route(self, x: Int) -> Text {
  id = @propose(x)
  _ = send(@kham, "PUT", "/routes/{id}/consent", yes)
  _ = send(@bo, "PUT", "/routes/{id}/review", yes)
  _ = send(@cy, "PUT", "/routes/{id}/review", yes)
  _ = send(@dao, "PUT", "/routes/{id}/test-climb", yes)
  _ = send(@ann, "PUT", "/routes/{id}/measurement", Measurement {
    revision: 1,
    line: short_line(x),
  })

  id
}

// It takes several members, since each may take only 1,000 steps in a day.
fn Club.fill_memory(self) {
  id = @propose(0)
  objection = web.Request { method: "PUT", body: :json(json.encode(Verdict { ..no, note })) }
  for bolter in List.filled_by(12, i => enroll(@admin, "bolter{i}", "bolter")) {
    for _ in 0..1_000 {
      :response(reply) = bolter.send("/routes/{id}/review", objection) else panic("no reply came")
      if reply.status == 507 { return }
      if reply.status != 200 { panic("an objection was refused") }
    }
  }

  panic("the memory didn't fill")
}

// Each way in which a member can take a route off the list.
type Stop = closure | refusal | objection | failed_climb | second_climb | withdrawal | ledge

fn Club.stop(self, way: Stop, id: Str, x: Int) {
  area = Area { left: x, right: x, bottom: 0, top: 500 }
  _ = match way {
    :closure => send(@kham, "POST", "/closures", Closure { area, reason: short_note })
    :refusal => send(@kham, "PUT", "/routes/{id}/consent", no)
    :objection => send(@bo, "PUT", "/routes/{id}/review", no)
    :failed_climb => send(@dao, "PUT", "/routes/{id}/test-climb", no)
    :second_climb => send(@eve, "PUT", "/routes/{id}/test-climb", no)
    :withdrawal =>
      json.parse(@ann.request("/routes/{id}/withdrawal", web.Request { method: "POST" }).body)
    :ledge => send(@bo, "POST", "/ledges", Ledge { name, left: x, right: x, height: 300 })
  }
}

fn open_count() -> Int {
  json.parse(client().get("/open-routes").body).at("items").items().count()
}

fn main() {
  var server = start([exec.EnvVar { name: "STET_MEMORY", value: "48M" }])
  admin = log_in_admin()
  club = Club {
    admin,
    ann: enroll(admin, "ann", "volunteer"),
    bo: enroll(admin, "bo", "bolter"),
    cy: enroll(admin, "cy", "bolter"),
    dao: enroll(admin, "dao", "volunteer"),
    eve: enroll(admin, "eve", "volunteer"),
    kham: enroll(admin, "kham", "village"),
  }

  ids = List.filled_by(Stop.all.size, i => club.open_route(1_000 * (i + 1)))
  club.fill_memory()
  for i, way in Stop.all {
    if open_count() != ids.size - i { panic("the wrong routes are open") }
    club.stop(way, ids[i], 1_000 * (i + 1))
  }

  if open_count() != 0 { panic("a route is still open") }
  _ = exec.stop(server, :term, 10s)
}
