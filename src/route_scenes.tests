// Proposing, changing, listing and withdrawing a route, and its history, through the server.
import json
import server/scenarios { anonymous }
import ./club { Club, enroll }
import ./drawing { at, runout_line, safe_line, short_line, vertical }
import ./scenes {
  approved_short_line, expect_event, gather_approvals, measure, open_count, path_of, propose,
  ruling_on, try_route, with_server, yes,
}

test "a proposal is answered with its falls" with scenarios {
  with_server(() => {
    Club { ann, kham, .. } = Club()
    expect propose(kham, runout_line()).status() == 403
    report = propose(ann, runout_line())
    expect report.status() == 201
    expect report.text_at("checks.1.before") == "bolt 2"
    expect report.int_at("checks.1.fall.length") == 363
    expect report.text_at("checks.4.before") == "anchor"
    expect report.json_at("checks.4.is_flagged") == "true"
    expect kham.get("/routes").text_at("items.0.status") == "has_flagged_falls"
  })
}

test "a line that can't be climbed or drawn is refused" with scenarios {
  with_server(() => {
    ann = Club().ann
    body = `{"name":"Odd","plan":{"start":{"x":0,"y":9},"bolts":[BOLTS],"anchor":{"x":0,"y":99}}}`
    bolt = `{"x":0,"y":50}`
    expect ann.post("/routes", body.replace("BOLTS", bolt)).status() == 201
    too_many = "{bolt},".repeat(60) + bolt
    for bolts in ["", `{"x":0,"y":9}`, `{"x":-1,"y":50}`, `{"x":0,"y":50001}`, too_many[..]] {
      expect ann.post("/routes", body.replace("BOLTS", bolts)).status() == 400
    }
  })
}

test "a name, a note and a page each have a limit, and text is counted in characters"
    with scenarios {
  with_server(() => {
    Club { ann, kham, .. } = Club()
    expect propose(ann, short_line(), "ກ".repeat(101)).status() == 400
    proposed = propose(ann, short_line(), "ກ".repeat(100))
    expect proposed.status() == 201

    path = path_of(proposed)
    for (length, status, events) in [(2_001, 400, 1), (2_000, 200, 2)] {
      verdict = `{"revision":1,"approves":true,"note":"NOTE"}`.replace("NOTE", "ກ".repeat(length))
      expect kham.put("{path}/consent", verdict).status() == status
      expect ann.get("{path}/history").int_at("items.size") == events
    }

    for (limit, status) in [(0, 400), (1, 200), (200, 200), (201, 400)] {
      expect ann.get("/routes?limit={limit}").status() == status
    }
  })
}

test "a proposer moves a bolt or adds one, and gets the new falls" with scenarios {
  with_server(() => {
    Club { ann, bo, .. } = Club()
    path = path_of(propose(ann, runout_line()))
    expect bo.put("{path}/bolts/4", `{"x":1000,"y":1000}`).status() == 403
    expect ann.put("{path}/bolts/5", `{"x":1000,"y":1000}`).status() == 404

    moved = ann.put("{path}/bolts/4", `{"x":1000,"y":1000}`)
    expect moved.json_at("checks.3.is_flagged") == "true"
    expect moved.json_at("checks.4.is_flagged") == "false"

    redrawn = ann.put("{path}/plan", json.encode(vertical([350, 480, 650, 850, 1_000, 1_200])))
    expect redrawn.text_at("status") == "awaiting_consent" and redrawn.int_at("revision") == 3
  })
}

test "putting a bolt where it is makes a revision only if the route was measured off its plan"
    with scenarios {
  with_server(() => {
    people = Club()
    ann = people.ann
    path = approved_short_line(people)
    expect measure(ann, path, short_line()).status() == 200
    unmoved = ann.put("{path}/bolts/1", json.encode(at(1_000, 350)))
    expect unmoved.text_at("status") == "open" and unmoved.int_at("revision") == 1

    corrected = vertical([350, 485, 650])
    expect measure(ann, path, corrected).text_at("status") == "open"
    revised = ann.put("{path}/bolts/1", json.encode(at(1_000, 350)))
    expect revised.text_at("status") == "awaiting_consent" and revised.int_at("revision") == 2
    expect revised.json_at("plan") == json.encode(corrected)
  })
}

test "a proposer withdraws a route for good" with scenarios {
  with_server(() => {
    people = Club()
    path = path_of(propose(people.ann, safe_line()))
    gather_approvals(people, path)
    expect measure(people.ann, path, safe_line()).text_at("status") == "open"

    expect people.bo.post("{path}/withdrawal", "").text_at("error") == "not_proposer"
    expect people.ann.post("{path}/withdrawal", "").text_at("status") == "withdrawn"
    expect measure(people.ann, path, safe_line()).text_at("error") == "withdrawn"
    expect open_count() == 0
  })
}

test "a route's history keeps the decisions that a moved bolt has ended" with scenarios {
  with_server(() => {
    Club { ann, bo, kham, .. } = Club()
    report = propose(ann, runout_line())
    path = path_of(report)
    expect bo.post("{path}/rulings", ruling_on(report, 4)).status() == 200
    expect kham.put("{path}/consent", `{"revision":1,"approves":false,"note":"ມີຮັງເຜິ້ງ"}`).status()
      == 200
    expect bo.put("{path}/review", yes).status() == 409
    expect ann.put("{path}/bolts/4", `{"x":1000,"y":900}`).status() == 200

    history = bo.get("{path}/history?limit=3")
    expect history.int_at("items.0.step.bolts.3.y") == 850
    expect history.text_at("items.1.step.reason") == "The fall is clean"
    expect history.text_at("items.2.step.note") == "ມີຮັງເຜິ້ງ"

    rest = bo.get("{path}/history?from={history.text_at("next")}")
    expect rest.int_at("items.size") == 1 and rest.text_at("items.0.step.type") == "move_bolt"
  })
}

test "each request is recorded as it was sent, and changes only the route in its path"
    with scenarios {
  with_server(() => {
    Club { admin, ann, bo, cy, kham, .. } = Club()
    eve = enroll(admin, "eve", "bolter").client
    earlier = propose(ann, safe_line(5_000))
    path = path_of(propose(ann, safe_line()))
    later = propose(ann, safe_line(9_000))

    plan = json.encode(vertical([350, 480, 650, 840, 1_200]))
    expect ann.put("{path}/plan", plan).status() == 200
    expect_event(ann.get("{path}/history"), 2, "ann", "set_plan", plan)

    moved = ann.put("{path}/bolts/4", `{"x":1000,"y":850}`)
    expect_event(
      ann.get("{path}/history"),
      3,
      "ann",
      "move_bolt",
      `{"number":4,"to":{"x":1000,"y":850}}`,
    )

    expect bo.post("{path}/rulings", ruling_on(moved, 4)).status() == 200
    expect_event(ann.get("{path}/history"), 4, "bo", "rule", ruling_on(moved, 4))

    // Each of them says no, and then yes.
    var events = 4
    for (client, name, kind, refused) in [
      (kham, "kham", "consent", "consent_refused"),
      (bo, "bo", "review", "reviewer_objects"),
      (cy, "cy", "review", "reviewer_objects"),
      (eve, "eve", "test_climb", "test_climb_failed"),
    ] {
      for approves in [false, true] {
        verdict =
          json.object().put("revision", 3).put("approves", approves).put("note", name).finish()
        reply = client.put("{path}/{kind.replace("_", "-")}", verdict)
        expect (reply.text_at("status") == refused) != approves
        events += 1
        expect_event(ann.get("{path}/history"), events, name, kind, verdict)
      }
    }

    expect measure(ann, path, runout_line()).text_at("error") == "stale_revision"
    measured = json.object().put("revision", 3).put("line", runout_line()).finish()
    expect ann.put("{path}/measurement", measured).text_at("status") == "open"
    expect_event(ann.get("{path}/history"), 13, "ann", "measure", measured)

    expect ann.post("{path}/withdrawal", "").status() == 200
    expect_event(ann.get("{path}/history"), 14, "ann", "withdraw", "")

    for other in [earlier, later] {
      expect ann.get(path_of(other)).body == other.body
      expect_event(ann.get("{path_of(other)}/history"), 1, "ann", "set_plan", other.json_at("plan"))
    }
  })
}

test "a route that doesn't exist can't be read, or made by a step" with scenarios {
  with_server(() => {
    ann = Club().ann
    expect ann.put("/routes/none/plan", json.encode(safe_line())).status() == 404
    expect ann.get("/routes/none").status() == 404
    expect ann.get("/routes/none/history").status() == 404
  })
}

test "one member can't fill the store by sending a plan again and again" with scenarios {
  set_time_limit(120s)
  with_server(() => {
    Club { ann, bo, .. } = Club()
    path = path_of(propose(ann, safe_line()))
    plan = json.encode(safe_line())
    expect try_route(ann, path, runout_line()).status() == 200  // This isn't one of the 1,000.
    for _ in 1..1_000 { expect ann.put("{path}/plan", plan).status() == 200 }

    expect ann.put("{path}/plan", plan).status() == 409
    expect try_route(ann, path, runout_line()).status() == 200
    expect propose(bo, safe_line()).status() == 201
    scenarios.wait(24h)
    expect ann.put("{path}/plan", plan).status() == 200
  })
}

test "the public list's pages have each open route once, and skip the rest" with scenarios {
  with_server(() => {
    people = Club()
    for x in 1_000..=5_000 by 1_000 {
      path = path_of(propose(people.ann, safe_line(x)))
      gather_approvals(people, path)
      off_plan = if x is 2_000 | 4_000 { 0 } else { 31 }
      expect measure(people.ann, path, safe_line(x + off_plan)).status() == 200
    }

    first = anonymous().get("/open-routes?limit=1")
    expect first.int_at("items.size") == 1 and first.int_at("items.0.line.start.x") == 2_000
    rest = anonymous().get("/open-routes?from={first.text_at("next")}")
    expect rest.int_at("items.size") == 1 and rest.int_at("items.0.line.start.x") == 4_000
  })
}
