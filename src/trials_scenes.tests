// Trying a line, through the server.
import json
import tasks
import server/scenarios { anonymous, Reply }
import ./cliff { Allowances, placeholder_allowances }
import ./club { Club, sign_up }
import ./drawing {
  at, bent_line, decking_line, drilled_at, high_line, runout_line, short_line, vertical,
}
import ./line { Line }
import ./scenes {
  approved_short_line, expect_as_reported, expect_carried, expect_refusal, expect_unruled,
  high_shelf, measure, no, path_of, propose, ruled_and_approved, ruling_on, try_line, try_route,
  with_server, would_end, yes,
}

const nest = `{"area":{"left":1050,"right":1060,"bottom":460,"top":462},"reason":"A nest"}`

// `place` is such as "moves.0".
fn room(trial: Reply, place: Str) -> List<(Int, Int)> {
  List.filled_by(trial.int_at("{place}.room.size"), i => {
    (trial.int_at("{place}.room.{i}.low"), trial.int_at("{place}.room.{i}.high"))
  })
}

fn expect_advice_on_decking_line(trial: Reply) {
  expect trial.int_at("moves.size") == 2
  expect trial.json_at("moves.0") == `{"bolt":1,"x":1000,"room":[{"low":381,"high":400}]}`
  expect trial.json_at("moves.1") == `{"bolt":2,"x":1000,"room":[{"low":436,"high":494}]}`
  expect trial.json_at("additions")
    == `[{"before":"bolt 2","x":1000,"room":[{"low":381,"high":494}]}]`
}

test "a trial of a new line shows its falls, and proposes nothing" with scenarios {
  with_server(() => {
    ann = Club().ann
    trial = try_line(ann, decking_line())
    expect trial.status() == 200 and trial.text_at("status") == "has_flagged_falls"
    for i, length in [350, 510, 320] {
      expect trial.int_at("checks.{i}.fall.length") == length
      expect trial.json_at("checks.{i}.fall.hits_ground") == "{i == 1}"
    }

    expect_advice_on_decking_line(trial)
    expect ann.get("/routes").int_at("items.size") == 0
    expect propose(ann, vertical([350, 494, 650])).text_at("status") == "awaiting_consent"
    expect propose(ann, vertical([350, 495, 650])).text_at("status") == "has_flagged_falls"

    among_others = try_line(ann, decking_line())
    expect among_others.int_at("neighbors.size") == 2
    expect_as_reported(among_others, propose(ann, decking_line()))
  })
}

test "a trial in a closed area is answered, and not refused" with scenarios {
  with_server(() => {
    Club { ann, kham, .. } = Club()
    closure = kham.post("/closures", nest).text_at("id")
    clear = try_line(ann, bent_line(1_050))
    expect clear.text_at("status") == "awaiting_consent" and clear.json_at("closures") == "[]"
    expect room(clear, "moves.0") == [(348, 400)]
    expect room(clear, "moves.1") == [(439, 459), (463, 485)]
    expect clear.json_at("additions") == "[]"

    line = short_line().with_bolt_at(2, at(1_050, 461))
    path = path_of(propose(ann, short_line()))
    for closed in [try_line(ann, line), try_route(ann, path, line)] {
      expect closed.status() == 200 and closed.text_at("status") == "in_closed_area"
      expect closed.json_at("closures") == json.encode([closure])
      expect room(closed, "moves.0") == [] and room(closed, "moves.1") == room(clear, "moves.1")
    }
  })
}

test "any member tries a plan for an approved route, which stays as it was" with scenarios {
  with_server(() => {
    people = Club()
    Club { admin, ann, bo, dao, kham, .. } = people
    path = approved_short_line(people)
    (report, history) = (ann.get(path), ann.get("{path}/history"))
    line = vertical([350, 490, 650])
    for member in [kham, admin, ann, bo, dao] {
      moved = try_route(member, path, line)
      expect moved.text_at("status") == "awaiting_consent" and moved.json_at("neighbors") == "[]"
      expect would_end(moved) == [1, 2, 1, 0]
    }

    unchanged = try_route(kham, path, short_line())
    expect unchanged.text_at("status") == "awaiting_measurement"
    expect would_end(unchanged) == [0, 0, 0, 0]

    unnamed = try_line(kham, line)
    expect unnamed.text_at("neighbors.0.id") == report.text_at("id")
    expect unnamed.text_at("neighbors.0.conflict") == "crosses"
    expect would_end(unnamed) == [0, 0, 0, 0]
    expect ann.get(path).body == report.body and ann.get("{path}/history").body == history.body
  })
}

test "a plan can be tried even if its proposer has lost their role, and can't send it"
    with scenarios {
  with_server(() => {
    people = Club()
    Club { admin, ann, bo, .. } = people
    path = approved_short_line(people)
    proposer = bo.get(path).text_at("proposer.member")
    expect admin.delete("/members/{proposer}/role").status() == 204

    plan = vertical([350, 490, 650])
    expect_refusal(ann.put("{path}/plan", json.encode(plan)), 403, "not_allowed")
    trial = try_route(bo, path, plan)
    expect trial.text_at("status") == "awaiting_consent" and would_end(trial) == [1, 2, 1, 0]
    expect bo.get(path).text_at("status") == "awaiting_measurement"
  })
}

test "a trial keeps a ruling just where the new plan would" with scenarios {
  with_server(() => {
    Club { ann, bo, cy, kham, .. } = Club()
    report = propose(ann, decking_line())
    path = path_of(report)
    expect bo.post("{path}/rulings", ruling_on(report, 1)).status() == 200
    expect kham.put("{path}/consent", yes).status() == 200
    expect bo.put("{path}/review", yes).status() == 200
    expect cy.put("{path}/review", no).status() == 200

    longer = try_route(ann, path, vertical([350, 550, 660]))
    expect longer.text_at("status") == "awaiting_consent"
    expect longer.text_at("checks.1.ruling.by.name") == "bo"
    expect would_end(longer) == [1, 1, 0, 0]

    moved = try_route(ann, path, vertical([350, 549, 650]))
    expect moved.text_at("status") == "has_flagged_falls"
    expect would_end(moved) == [1, 1, 0, 1]

    as_it_stands = try_route(ann, path)
    expect as_it_stands.text_at("status") == "reviewer_objects"
    expect would_end(as_it_stands) == [0, 0, 0, 0]
    expect_advice_on_decking_line(as_it_stands)
    expect_as_reported(as_it_stands, ann.get(path))
    expect_as_reported(longer, ann.put("{path}/plan", json.encode(vertical([350, 550, 660]))))
  })
}

test "a route is tried on its measured line, until it's withdrawn" with scenarios {
  with_server(() => {
    people = Club()
    ann = people.ann
    path = approved_short_line(people)
    expect measure(ann, path, vertical([350, 500, 650])).status() == 200
    trial = try_route(ann, path)
    expect trial.text_at("status") == "has_flagged_falls"
    expect trial.int_at("checks.1.fall.length") == 405
    expect room(trial, "moves.1") == [(436, 494)]
    expect room(trial, "moves.0") == [(353, 400)]  // On the plan, this would start at 342.

    expect ann.post("{path}/withdrawal", "").status() == 200
    expect_refusal(try_route(ann, path), 409, "withdrawn")
    expect_refusal(try_route(ann, path, short_line()), 409, "withdrawn")
  })
}

test "a flagged fall that no move can clear may have room for an extra bolt" with scenarios {
  with_server(() => {
    ann = Club().ann
    runout = try_line(ann, vertical([350, 480, 900]))
    expect runout.int_at("checks.2.fall.length") == 985
    expect runout.json_at("checks.2.is_flagged") == "true"
    expect room(runout, "moves.0") == [(342, 400)] and room(runout, "moves.1") == []
    expect runout.json_at("additions")
      == `[{"before":"anchor","x":1000,"room":[{"low":573,"high":730}]}]`

    slanted =
      try_line(ann, Line { start: at(1_000, 0), bolts: [at(1_101, 500)], anchor: at(1_101, 600) })
    expect room(slanted, "moves.0") == []
    expect slanted.json_at("additions")
      == `[{"before":"bolt 1","x":1050,"room":[{"low":359,"high":400}]}]`
  })
}

test "no height clears a step off the start's ledge" with scenarios {
  with_server(() => {
    Club { ann, bo, .. } = Club()
    ledge = bo.post("/ledges", high_shelf).text_at("id")
    trial = try_line(ann, high_line(1_300))
    expect trial.json_at("checks.0.fall.hits_ground") == "true"
    expect trial.json_at("checks.0.fall.ledges") == json.encode([ledge])
    expect room(trial, "moves.0") == []
    expect trial.json_at("additions") == `[{"before":"bolt 1","x":1150,"room":[]}]`
  })
}

test "advice follows the club's allowances, and reaches 300 cm each way" with scenarios {
  with_server(() => {
    Club { admin, ann, .. } = Club()
    line = vertical([1_500, 1_900])
    expect room(try_line(ann, line), "moves.0") == []

    looser = Allowances { ..placeholder_allowances, max_first_bolt: 2_000, max_fall: 5_000 }
    expect admin.put("/allowances", json.encode(looser)).status() == 200
    expect room(try_line(ann, line), "moves.0") == [(1_200, 1_800)]
    traverse = Line { ..line, anchor: at(1_300, 1_500) }
    expect room(try_line(ann, traverse), "moves.0") == [(1_200, 1_499)]
  })
}

test "a drilled route's trial matches the report that sending the plan then gives" with scenarios {
  with_server(() => {
    people = Club()
    Club { ann, bo, .. } = people
    path = approved_short_line(people)
    expect propose(bo, short_line(1_160)).status() == 201
    expect measure(ann, path, bent_line(1_020)).text_at("status") == "drilled_off_plan"
    expect_as_reported(try_route(bo, path), ann.get(path))

    plan = each(short_line(), bent_line(1_020), runout_line(), short_line(1_160))
    trial = try_route(bo, path, plan)
    expect would_end(trial) == [1, 2, 1, 0]
    expect_as_reported(trial, ann.put("{path}/plan", json.encode(plan)))
  })
}

test "a trial is answered when nothing can be saved" with scenarios {
  with_server(() => {
    ann = Club().ann
    scenarios.set_disk_fault(:full)
    expect propose(ann, decking_line()).status() == 507
    expect_advice_on_decking_line(try_line(ann, decking_line()))
  })
}

test "a trial is refused for its caller, then for its body, and then for its route" with scenarios {
  with_server(() => {
    (ann, stranger) = (Club().ann, sign_up("stranger").client)
    report = propose(ann, short_line())
    expect ann.post("{path_of(report)}/withdrawal", "").status() == 200
    no_bolts = `{"start":{"x":0,"y":0},"bolts":[],"anchor":{"x":0,"y":99}}`
    refusals: List<(Text, Int)> = [
      (json.object().put("route", report.text_at("id")).finish(), 409),
      (`{"route":"made-up"}`, 404),
      (`{"route":""}`, 404),
      (json.object().put("route", "x".repeat(100_000)).finish(), 404),
      (`{}`, 400),
      (`{"route":null,"line":null}`, 400),
      (`{"line":LINE}`.replace("LINE", no_bolts), 400),
      (`{"route":"made-up","line":LINE}`.replace("LINE", no_bolts), 400),
      (`{"line"`, 400),
    ]

    for (body, status) in refusals {
      expect ann.post("/trials", body).status() == status
      expect_refusal(stranger.post("/trials", body), 403, "not_allowed")
      expect anonymous().post("/trials", body).status() == 401
    }
  })
}

test "a trial counts a carried ruling like any other that the report shows" with scenarios {
  with_server(() => {
    people = Club()
    ann = people.ann
    path = ruled_and_approved(people, decking_line())
    planned = ann.get(path)
    expect measure(ann, path, drilled_at(555)).status() == 200
    as_it_stands = try_route(ann, path)
    expect as_it_stands.text_at("status") == "open" and would_end(as_it_stands) == [0, 0, 0, 0]
    expect_carried(as_it_stands, 1, planned)

    as_drilled = try_route(ann, path, drilled_at(555))
    expect_unruled(as_drilled)
    expect would_end(as_drilled) == [1, 2, 1, 1]

    as_planned = try_route(ann, path, decking_line())
    expect as_planned.text_at("status") == "awaiting_consent"
    expect as_planned.json_at("checks.1.ruling.is_carried") == "false"
    expect would_end(as_planned) == [1, 2, 1, 0]

    (trial, plan) = each((as_drilled, drilled_at(555)), (as_planned, decking_line()))
    expect_as_reported(trial, ann.put("{path}/plan", json.encode(plan)))
  })
}

test "a trial that races with a moved bolt sees the route before or after it" with scenarios {
  with_server(() => {
    people = Club()
    path = approved_short_line(people)
    line = vertical([350, 490, 650])
    before = try_route(people.kham, path, line)
    replies = simulate(only: [], () => tasks.map_index(3, i => match i {
      0 => try_route(people.kham, path, line)
      1 => try_route(people.bo, path, line)
      else => people.ann.put("{path}/bolts/2", json.encode(at(1_000, 470)))
    }))

    after = try_route(people.kham, path, line)
    expect would_end(before) == [1, 2, 1, 0] and would_end(after) == [0, 0, 0, 0]
    for trial in replies[..2] { expect trial.body == before.body or trial.body == after.body }
    expect people.ann.get(path).body == replies[2].body
  })
}
