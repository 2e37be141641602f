// How the scripts start the built server, and what they send it.
import exec
import json
import settings
import web

const password: Literal = "a long password"

// Starts the server, and waits until it says that it's ready.
pub fn start(more_settings: List<exec.EnvVar> = []) -> exec.Child {
  program = settings.program("PROGRAM") else panic("PROGRAM isn't set")
  options = exec.Start {
    output: :pipe,
    overrides: exec.any_environment(),
    settings: [
      exec.EnvVar { name: "ADMIN_NAME", value: "admin" },
      exec.EnvVar { name: "ADMIN_PASSWORD", value: "{password}" },
    ] + more_settings,
  }

  :started(server) = exec.start(program, options) else panic("the server didn't start")
  if Exec.stream(server, :output)?.next() is none { panic("the server didn't start") }
  server
}

pub fn client(token: Str? = none) -> web.Client {
  url = settings.url("URL") else panic("URL isn't set")
  var api = web.Client { site: web.site(url) }
  if token is some(secret) { api.auth = web.bearer_from_secret(copy secret, url) }
  api
}

pub fn send<T: json.Json>(api: web.Client, method: Literal, path: Url, body: T) -> json.Doc {
  request = web.Request { method, body: :json(json.encode(body)) }
  json.parse(api.request(path, request).body)
}

data Login is json.Json { name: Text, password: Text }
data Appointment is json.Json { role: Text }
pub data Point { x: Int, y: Int }
pub data Line { start: Point, bolts: List<Point>, anchor: Point }
pub data Area { left: Int, right: Int, bottom: Int, top: Int }
pub data Closure is json.Json { area: Area, reason: Text }
pub data Ledge is json.Json { name: Text, left: Int, right: Int, height: Int }
pub data OldRoute is json.Json { name: Text, line: Line }
pub data Proposal is json.Json { name: Text, plan: Line }
pub data Ruling is json.Json { fall: json.RawJson, reason: Text }
pub data Verdict is json.Json { revision: Int, approves: Bool, note: Text }
pub data Measurement is json.Json { revision: Int, line: Line }
pub data Trial is json.Json { route: Text? = none, line: Line }

pub data Allowances is json.Json {
  slack: Int,
  stretch_percent: Int,
  clearance: Int,
  max_fall: Int,
  max_first_bolt: Int,
  min_spacing: Int,
  drilling_tolerance: Int,
}

pub const name: Text = "ກ".repeat(100)
pub const note: Text = "ກ".repeat(2_000)

pub fn log_in_admin() -> web.Client {
  client(send(client(), "POST", "/login", Login { name: "admin", password }).at("token").text())
}

pub fn enroll(admin: web.Client, member: Str, role: Str) -> web.Client {
  joined = send(client(), "POST", "/join", Login { name: member, password })
  _ = send(admin, "PUT", "/members/{joined.at("id").text()}/role", Appointment { role })
  client(joined.at("token").text())
}
