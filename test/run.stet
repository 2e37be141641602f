// Fills the built server to each of its limits, and takes the longest route from proposal to open.
// That route strikes every ledge and has every other line for a neighbor.
import exec
import json
import unix
import web
import ./api {
  Area, client, Closure, enroll, Ledge, Line, log_in_admin, Measurement, name, note, OldRoute,
  Point, Proposal, Ruling, send, start, Trial, Verdict,
}

fn longest_line(x: Int) -> Line {
  bolts = List.filled_by(60, i => Point { x, y: 300 + i })
  Line { start: Point { x, y: 0 }, bolts, anchor: Point { x, y: 50_000 } }
}

fn fill_cliff(admin: web.Client, bolter: web.Client, village: web.Client) {
  // Each of these may propose 500 routes.
  planners = List.filled_by(4, i => enroll(admin, "planner{i}", "volunteer"))
  for i in 1..2_000 {
    _ = send(planners[i % 4], "POST", "/routes", Proposal { name: "Plan", plan: longest_line(0) })
  }

  area = Area { left: 200, right: 200_000, bottom: 0, top: 50_000 }
  for _ in 0..1_000 {
    _ = send(bolter, "POST", "/old-routes", OldRoute { name, line: longest_line(0) })
    _ = send(bolter, "POST", "/ledges", Ledge { name, left: 0, right: 200, height: 290 })
    _ = send(village, "POST", "/closures", Closure { area, reason: note })
  }
}

fn open_longest_route(admin: web.Client) {
  (ann, dao) = (enroll(admin, "ann", "volunteer"), enroll(admin, "dao", "volunteer"))
  (bo, cy) = (enroll(admin, "bo", "bolter"), enroll(admin, "cy", "bolter"))
  kham = enroll(admin, "kham", "village")
  fill_cliff(admin, bo, kham)

  line = longest_line(100)
  report = send(ann, "POST", "/routes", Proposal { name, plan: line })
  if report.at("neighbors").items().count() != 2_999 { panic("a neighbor was missed") }
  id = report.at("id").text()
  for entry in report.at("checks").items() {
    if entry.at("fall").at("ledges").items().count() != 1_000 { panic("a ledge was missed") }
    fall = entry.at("fall").decode<json.RawJson>()
    _ = send(bo, "POST", "/routes/{id}/rulings", Ruling { fall, reason: note })
  }

  yes = Verdict { revision: 1, approves: true, note }
  _ = send(kham, "PUT", "/routes/{id}/consent", yes)
  _ = send(bo, "PUT", "/routes/{id}/review", yes)
  _ = send(cy, "PUT", "/routes/{id}/review", yes)
  _ = send(dao, "PUT", "/routes/{id}/test-climb", yes)

  trial = send(kham, "POST", "/trials", Trial { route: id, line: longest_line(101) })
  if trial.at("would_end").at("rulings").int() != 61 { panic("a ruling that would end was missed") }

  // The plan only crowds the other lines, but this shares their anchor.
  crossing = Measurement { revision: 1, line: Line { ..line, anchor: longest_line(0).anchor } }
  for _ in 0..2 {
    held = send(ann, "PUT", "/routes/{id}/measurement", crossing)
    if held.at("new_neighbors").items().count() != 2_999 { panic("a new neighbor was missed") }
  }

  _ = send(ann, "PUT", "/routes/{id}/measurement", Measurement { revision: 1, line })

  // No stretch of this is the plan's, so it's open only if every ruling is carried.
  shifted = Measurement { revision: 1, line: longest_line(101) }
  for entry in send(ann, "PUT", "/routes/{id}/measurement", shifted).at("checks").items() {
    if not entry.at("ruling").at("is_carried").bool() { panic("a ruling wasn't carried") }
  }

  redrawn = send(kham, "POST", "/trials", Trial { route: id, line: shifted.line })
  if redrawn.at("would_end").at("rulings").int() != 61 { panic("a carried ruling wasn't counted") }
}

fn main() {
  var server = start()
  open_longest_route(log_in_admin())

  // It's really on the disk.
  _ = exec.stop(server, :kill, 0s)
  server = start()
  listed = json.parse(client().get("/open-routes").body)
  if listed.at("items").items().count() != 1 { panic("just that route should be open") }

  // On Windows, :term is a kill.
  stopped = exec.stop(server, :term, 10s)
  if stopped is not :exited(0) and Process.system() is not :windows {
    panic("the server didn't stop cleanly")
  }
}
