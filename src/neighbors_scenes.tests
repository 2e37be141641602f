// Which lines a report lists as neighbors, through the server.
import json
import server/scenarios { Reply }
import ./club { Club }
import ./drawing { at, safe_line, short_line }
import ./line { Line }
import ./scenes {
  approved_short_line, expect_outcome, gather_approvals, id_in, measure, old_route, path_of,
  propose, try_line, with_server,
}

// This crosses the short line at 1,000.
fn crossing_line() -> Line {
  Line { start: at(950, 0), bolts: [at(990, 350), at(1_020, 480)], anchor: at(1_050, 640) }
}

fn expect_only_neighbor(report: Reply, id: Str, is_drilled: Bool) {
  expect report.int_at("neighbors.size") == 1 and report.text_at("neighbors.0.id") == id
  expect report.text_at("neighbors.0.conflict") == "crosses"
  expect report.json_at("neighbors.0.is_drilled") == "{is_drilled}"
}

test "a proposal is flagged for the old routes and other plans that it crosses or crowds"
    with scenarios {
  with_server(() => {
    Club { admin, ann, bo, .. } = Club()
    expect ann.post("/old-routes", old_route(safe_line())).status() == 403
    id = bo.post("/old-routes", old_route(safe_line())).text_at("id")
    expect ann.get("/old-routes").text_at("items.0.id") == id
    expect propose(bo, safe_line(1_200)).int_at("neighbors.size") == 0

    path = path_of(propose(ann, safe_line(1_100)))
    report = ann.put("{path}/bolts/4", `{"x":990,"y":850}`)
    expect report.text_at("neighbors.0.name") == "Tufa King"
    expect report.text_at("neighbors.0.conflict") == "crosses"
    expect report.text_at("neighbors.1.conflict") == "crowds"
    expect report.json_at("neighbors.1.is_drilled") == "false"

    expect bo.delete("/old-routes/{id}").status() == 403
    expect admin.delete("/old-routes/{id}").status() == 204
    expect ann.get(path).int_at("neighbors.size") == 1
  })
}

test "a withdrawn route is still a neighbor if it was drilled, and where it was drilled"
    with scenarios {
  with_server(() => {
    people = Club()
    drilled = path_of(propose(people.ann, safe_line()))
    gather_approvals(people, drilled)
    expect measure(people.ann, drilled, safe_line(1_020)).status() == 200
    planned = path_of(propose(people.ann, safe_line(1_200)))
    for path in [drilled, planned] {
      expect people.ann.post("{path}/withdrawal", "").status() == 200
    }

    report = propose(people.bo, safe_line(1_160))
    expect report.int_at("neighbors.size") == 1
    expect report.json_at("neighbors.0.is_drilled") == "true"
  })
}

test "a plan is still a neighbor while its measurement is mistyped, unless it's withdrawn"
    with scenarios {
  with_server(() => {
    people = Club()
    Club { ann, bo, .. } = people
    a = approved_short_line(people)
    expect_outcome(measure(ann, a, short_line(10_000)), "drilled_off_plan", [])
    expect_only_neighbor(try_line(bo, crossing_line()), id_in(a), is_drilled: false)
    b = propose(bo, crossing_line())
    expect_only_neighbor(b, id_in(a), is_drilled: false)

    if each(false, true) {
      expect measure(ann, a, short_line()).status() == 200
      expect_only_neighbor(bo.get(path_of(b)), id_in(a), is_drilled: true)
    } else {
      expect ann.post("{a}/withdrawal", "").status() == 200
      expect bo.get(path_of(b)).int_at("neighbors.size") == 0
    }
  })
}

test "a line that's drawn after the reviews is listed, and stops nothing" with scenarios {
  with_server(() => {
    people = Club()
    path = approved_short_line(people)
    drawn = people.bo.post("/old-routes", old_route(crossing_line())).text_at("id")
    expect people.ann.get(path).text_at("status") == "awaiting_measurement"

    report = measure(people.ann, path, short_line())
    expect_outcome(report, "open", [])
    expect_only_neighbor(report, drawn, is_drilled: true)
  })
}

test "a redrawn route's first bolts are a neighbor until it's measured again" with scenarios {
  with_server(() => {
    people = Club()
    Club { ann, bo, .. } = people
    path = approved_short_line(people)
    expect measure(ann, path, short_line()).status() == 200
    expect ann.put("{path}/plan", json.encode(short_line(3_000))).status() == 200
    expect_only_neighbor(try_line(bo, short_line()), id_in(path), is_drilled: true)
    expect_only_neighbor(try_line(bo, short_line(3_000)), id_in(path), is_drilled: false)

    gather_approvals(people, path, revision: 2)
    expect measure(ann, path, short_line(3_000), revision: 2).status() == 200
    expect try_line(bo, short_line()).int_at("neighbors.size") == 0
  })
}
