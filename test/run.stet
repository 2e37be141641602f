// Fills the built server to each of its limits, and takes the longest route from proposal to open.
// That route strikes every ledge and has every other line for a neighbor.
import exec
import json
import settings
import unix
import web

const password: Literal = "a long password"

// Starts the server, and waits until it says that it's ready.
fn start() -> exec.Child {
  program = settings.program("PROGRAM") else panic("PROGRAM isn't set")
  options = exec.Start {
    output: :pipe,
    overrides: exec.any_environment(),
    settings: [
      exec.EnvVar { name: "ADMIN_NAME", value: "admin" },
      exec.EnvVar { name: "ADMIN_PASSWORD", value: "{password}" },
    ],
  }

  :started(server) = exec.start(program, options) else panic("the server didn't start")
  if Exec.stream(server, :output)?.next() is none { panic("the server didn't start") }
  server
}

fn client(token: Str? = none) -> web.Client {
  url = settings.url("URL") else panic("URL isn't set")
  var api = web.Client { site: web.site(url) }
  if token is some(secret) { api.auth = web.bearer_from_secret(copy secret, url) }
  api
}

fn send<T: json.Json>(api: web.Client, method: Literal, path: Url, body: T) -> json.Doc {
  request = web.Request { method, body: :json(json.encode(body)) }
  json.parse(api.request(path, request).body)
}

data Login is json.Json { name: Text, password: Text }
data Appointment is json.Json { role: Text }
data Point { x: Int, y: Int }
data Line { start: Point, bolts: List<Point>, anchor: Point }
data Area { left: Int, right: Int, bottom: Int, top: Int }
data Closure is json.Json { area: Area, reason: Text }
data Ledge is json.Json { name: Text, left: Int, right: Int, height: Int }
data OldRoute is json.Json { name: Text, line: Line }
data Proposal is json.Json { name: Text, plan: Line }
data Ruling is json.Json { fall: json.RawJson, reason: Text }
data Verdict is json.Json { revision: Int, approves: Bool, note: Text }
data Measurement is json.Json { revision: Int, line: Line }

const name: Text = "ກ".repeat(100)
const note: Text = "ກ".repeat(2_000)

fn enroll(admin: web.Client, member: Str, role: Str) -> web.Client {
  joined = send(client(), "POST", "/join", Login { name: member, password })
  _ = send(admin, "PUT", "/members/{joined.at("id").text()}/role", Appointment { role })
  client(joined.at("token").text())
}

fn longest_line(x: Int) -> Line {
  bolts = List.filled_by(60, i => Point { x, y: 300 + i })
  Line { start: Point { x, y: 0 }, bolts, anchor: Point { x, y: 50_000 } }
}

fn fill_cliff(admin: web.Client, bolter: web.Client, village: web.Client) {
  // Each of these may propose 500 routes.
  planners = List.filled_by(4, i => enroll(admin, "planner{i}", "volunteer"))
  for i in 1..2_000 {
    _ = send(planners[i % 4], "POST", "/routes", Proposal { name: "Plan", plan: longest_line(0) })
  }

  area = Area { left: 200, right: 200_000, bottom: 0, top: 50_000 }
  for _ in 0..1_000 {
    _ = send(bolter, "POST", "/old-routes", OldRoute { name, line: longest_line(0) })
    _ = send(bolter, "POST", "/ledges", Ledge { name, left: 0, right: 200, height: 290 })
    _ = send(village, "POST", "/closures", Closure { area, reason: note })
  }
}

fn open_longest_route(admin: web.Client) {
  (ann, dao) = (enroll(admin, "ann", "volunteer"), enroll(admin, "dao", "volunteer"))
  (bo, cy) = (enroll(admin, "bo", "bolter"), enroll(admin, "cy", "bolter"))
  kham = enroll(admin, "kham", "village")
  fill_cliff(admin, bo, kham)

  line = longest_line(100)
  report = send(ann, "POST", "/routes", Proposal { name, plan: line })
  if report.at("neighbors").items().count() != 2_999 { panic("a neighbor was missed") }
  id = report.at("id").text()
  for entry in report.at("checks").items() {
    if entry.at("fall").at("ledges").items().count() != 1_000 { panic("a ledge was missed") }
    fall = entry.at("fall").decode<json.RawJson>()
    _ = send(bo, "POST", "/routes/{id}/rulings", Ruling { fall, reason: note })
  }

  yes = Verdict { revision: 1, approves: true, note }
  _ = send(kham, "PUT", "/routes/{id}/consent", yes)
  _ = send(bo, "PUT", "/routes/{id}/review", yes)
  _ = send(cy, "PUT", "/routes/{id}/review", yes)
  _ = send(dao, "PUT", "/routes/{id}/test-climb", yes)
  _ = send(ann, "PUT", "/routes/{id}/measurement", Measurement { revision: 1, line })
}

fn main() {
  var server = start()
  admin = send(client(), "POST", "/login", Login { name: "admin", password })
  open_longest_route(client(admin.at("token").text()))

  // It's really on the disk.
  _ = exec.stop(server, :kill, 0s)
  server = start()
  listed = json.parse(client().get("/open-routes").body)
  if listed.at("items").items().count() != 1 { panic("just that route should be open") }

  // On Windows, :term is a kill.
  stopped = exec.stop(server, :term, 10s)
  if stopped is not :exited(0) and Process.system() is not :windows {
    panic("the server didn't stop cleanly")
  }
}
