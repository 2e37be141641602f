// Fills the built server with what makes a trial slow, and checks that one of 60 bolts still
// answers within two seconds.
import exec
import json
import web
import ./api {
  Allowances, Area, Closure, enroll, Ledge, Line, log_in_admin, name, note, OldRoute, Point,
  Proposal, send, start, Trial,
}

const lenient = Allowances {
  slack: 0,
  stretch_percent: 0,
  clearance: 0,
  max_fall: 5_000,
  max_first_bolt: 5_000,
  min_spacing: 150,
  drilling_tolerance: 30,
}

// This climbs a diagonal, with each bolt 7 m above and to the right of the last.
fn diagonal(bolt_count: Int, ground: Int) -> Line {
  points = List.filled_by(bolt_count + 1, i => Point { x: 3_000 + 700 * i, y: 3_000 + 700 * i })
  Line {
    start: Point { x: 3_000, y: ground },
    bolts: copy points[..bolt_count],
    anchor: points[bolt_count],
  }
}

// This goes back and forth above the diagonal. Each stretch's box takes in all of the diagonal, but
// none comes within `min_spacing` of it, so every pair of stretches is compared in full.
fn neighbor() -> Line {
  (low, high) = (Point { x: 0, y: 1 }, Point { x: 45_000, y: 50_000 })
  bolts = List.filled_by(60, i => if i % 2 == 0 { high } else { low })
  Line { start: Point { ..low, y: 0 }, bolts, anchor: high }
}

// A diagonal whose ground is at 1,000 hits no ledge or closure, so no search of those ends early.
fn fill_cliff(admin: web.Client) {
  (bolter, village) = (enroll(admin, "bo", "bolter"), enroll(admin, "kham", "village"))
  _ = send(admin, "PUT", "/allowances", lenient)
  planners = List.filled_by(4, i => enroll(admin, "planner{i}", "volunteer"))
  for i in 0..2_000 {
    _ = send(planners[i % 4], "POST", "/routes", Proposal { name: "Plan", plan: neighbor() })
  }

  for i in 0..1_000 {
    _ = send(bolter, "POST", "/old-routes", OldRoute { name, line: neighbor() })
    _ = send(bolter, "POST", "/ledges", Ledge { name, left: 0, right: 200_000, height: i + 1 })

    x = 3_000 + i * 7_919 % 40_000
    area = Area { left: x, right: x, bottom: x + 350, top: x + 350 }
    _ = send(village, "POST", "/closures", Closure { area, reason: note })
  }
}

fn timed_trial(member: web.Client, line: Line) -> json.Doc {
  began = Clock.monotonic()
  answer = send(member, "POST", "/trials", Trial { line })
  taken = Clock.monotonic() - began
  Log.line("a trial of {line.bolts.size} bolts took {taken}")
  if taken > 2s { panic("a trial was too slow") }

  // A line that's crossed or crowded isn't compared in full.
  if answer.at("neighbors").items().count() != 0 { panic("the line came near a neighbor") }
  answer
}

// Counts the bolts that may go anywhere in their 300 cm each way.
fn count_with_full_room(advice: json.Node) -> Int {
  var count = 0
  for entry in advice.items() {
    for range in entry.at("room").items() {
      if range.at("high").int() - range.at("low").int() == 600 { count += 1 }
    }
  }

  count
}

fn main() {
  var server = start()
  admin = log_in_admin()
  fill_cliff(admin)

  clean = timed_trial(admin, diagonal(60, ground: 1_000))
  if count_with_full_room(clean.at("moves")) != 60 { panic("a bolt's room is too small") }

  // Each fall is now too long, and all but the first have full room for an extra bolt.
  _ = send(admin, "PUT", "/allowances", Allowances { ..lenient, max_fall: 1_600 })
  flagged = timed_trial(admin, diagonal(59, ground: 1_000))
  if count_with_full_room(flagged.at("additions")) != 59 { panic("an addition was missed") }

  // On this rope, every fall but the first strikes every ledge, wherever the bolts go.
  _ = send(admin, "PUT", "/allowances", Allowances {
    ..lenient,
    slack: 5_000,
    stretch_percent: 100,
  })

  struck = timed_trial(admin, diagonal(59, ground: 0))
  if struck.at("checks").item(59).at("fall").at("ledges").items().count() != 1_000 {
    panic("a ledge was missed")
  }

  _ = exec.stop(server, :term, 10s)
}
