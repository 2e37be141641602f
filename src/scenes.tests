// What the scenes share. A scene runs the real server on a simulated network, disk and clock, and
// each subject has its own file of them, such as rulings_scenes.tests.
//
// A scene about a race calls `simulate(only: [], …)`, which adds no faults, and just tries other
// orders of the server's tasks.
import json
import server/scenarios { anonymous, Reply, TestClient }
import ./club { admin_settings, Club }
import ./drawing { short_line }
import ./geometry { Across }
import ./line { Line }
import ./main

pub fn with_server(scene: fn()) { scenarios.run(main.main, settings: admin_settings, scene) }

pub const shrine = `{"area":{"left":900,"right":1100,"bottom":700,"top":720},"reason":"A shrine"}`
pub const shelf = `{"name":"Shelf","left":900,"right":1100,"height":800}`
pub const high_shelf = `{"name":"Shelf","left":900,"right":1100,"height":2000}`

pub const yes = `{"revision":1,"approves":true}`
pub const no = `{"revision":1,"approves":false}`

pub fn yes_on(revision: Int) -> Text {
  json.object().put("revision", revision).put("approves", true).finish()
}

pub fn propose(client: TestClient, line: Line, name: Str = "Sticky Rice") -> Reply {
  client.post("/routes", json.object().put("name", name).put("plan", line).finish())
}

pub fn path_of(proposal: Reply) -> Text { "/routes/{proposal.text_at("id")}" }
pub fn id_in(path: Str) -> Text { path.trim_prefix("/routes/") }

pub fn old_route(line: Line) -> Text {
  json.object().put("name", "Tufa King").put("line", line).finish()
}

pub fn ruling_on(report: Reply, stretch: Int, reason: Str = "The fall is clean") -> Text {
  "\{\"fall\":{report.json_at("checks.{stretch}.fall")},\"reason\":{json.quote(reason)}}"
}

pub fn measure(client: TestClient, path: Str, line: Line, revision: Int = 1) -> Reply {
  client.put(
    "{path}/measurement",
    json.object().put("revision", revision).put("line", line).finish(),
  )
}

pub fn try_line(client: TestClient, line: Line) -> Reply {
  client.post("/trials", json.object().put("line", line).finish())
}

pub fn try_route(client: TestClient, path: Str, plan: Line? = none) -> Reply {
  var body = json.object().put("route", id_in(path))
  if plan is some(line) { body = body.put("line", line) }
  client.post("/trials", body.finish())
}

pub fn gather_consent_and_reviews(people: Club, path: Str, revision: Int = 1) {
  expect people.kham.put("{path}/consent", yes_on(revision)).status() == 200
  expect people.bo.put("{path}/review", yes_on(revision)).status() == 200
  expect people.cy.put("{path}/review", yes_on(revision)).status() == 200
}

pub fn gather_approvals(people: Club, path: Str, revision: Int = 1) {
  gather_consent_and_reviews(people, path, revision)
  expect people.dao.put("{path}/test-climb", yes_on(revision)).status() == 200
}

pub fn approved_short_line(people: Club, x: Across = 1_000) -> Text {
  path = path_of(propose(people.ann, short_line(x)))
  gather_approvals(people, path)
  path
}

// Bo rules on each flagged fall, with a reason that names it.
pub fn ruled_and_approved(people: Club, plan: Line) -> Text {
  report = propose(people.ann, plan)
  path = path_of(report)
  for i in 0..=plan.bolts.size {
    if report.json_at("checks.{i}.is_flagged") == "true" {
      expect people.bo.post("{path}/rulings", ruling_on(report, i, "Fall {i}")).status() == 200
    }
  }

  gather_approvals(people, path)
  path
}

pub fn open_count() -> Int { anonymous().get("/open-routes").int_at("items.size") }

// Returns how many consents, reviews, test climbs and rulings the trial would end.
pub fn would_end(trial: Reply) -> List<Int> {
  ["consent", "reviews", "test_climb", "rulings"].map(kind => trial.int_at("would_end.{kind}"))
}

pub fn expect_refusal(reply: Reply, status: Int, code: Str) {
  expect reply.status() == status and reply.text_at("error") == code
}

// Expects this to be the route's newest event, and its `number`th. `body` is what the request sent.
pub fn expect_event(history: Reply, number: Int, name: Str, kind: Str, body: Str) {
  expect history.int_at("items.size") == number
  expect history.text_at("items.{number - 1}.by.name") == name
  step = history.json_at("items.{number - 1}.step")
  expect step == "\{\"type\":\"{kind}\"{if body.is_empty() { "}" } else { "," + body[1..] }}"
}

pub fn expect_outcome(report: Reply, status: Str, new_neighbors: List<Text>) {
  expect report.text_at("status") == status
  expect report.json_at("new_neighbors") == json.encode(new_neighbors)
}

pub fn expect_as_reported(trial: Reply, report: Reply) {
  expect trial.status() == 200
  for field in ["status", "checks", "neighbors", "closures"] {
    expect trial.json_at(field) == report.json_at(field)
  }
}

// Expects the check to show the ruling that it did in `earlier`, but marked as carried.
pub fn expect_carried(report: Reply, stretch: Int, earlier: Reply) {
  place = "checks.{stretch}.ruling"
  expect earlier.json_at("{place}.is_carried") == "false"
  expect report.json_at("{place}.is_carried") == "true"
  expect report.text_at("{place}.reason") == "Fall {stretch}"
  expect report.json_at("{place}.by") == earlier.json_at("{place}.by")
}

// Returns the positions of the checks that show a ruling.
pub fn ruled_checks(report: Reply) -> List<Int> {
  List
    .filled_by(report.int_at("checks.size"), i => i)
    .filter(i => report.json_at("checks.{i}").contains(`"ruling":`))
}

pub fn expect_unruled(report: Reply) {
  expect report.text_at("status") == "has_flagged_falls" and ruled_checks(report) == []
}
