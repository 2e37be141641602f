// These tests run the real server on a simulated network, disk and clock.
import json
import tasks
import server/access_test { Customer }
import server/request_search
import server/scenarios { anonymous, power_loss, Reply, start }
import server/two_worlds
import ./cliff { Ledge, placeholder_allowances }
import ./club { Club, enroll, log_in, sign_up }
import ./drawing { at, high_line, runout_line, safe_line, vertical }
import ./scenes {
  expect_event, gather_approvals, high_shelf, measure, old_route, open_count, path_of, propose,
  ruling_on, shelf, shrine, try_line, try_route, with_server, yes,
}

test "an account sees the club's records only while it has a role" with scenarios {
  with_server(() => {
    (admin, ann) = (log_in("admin"), sign_up("ann"))
    role_path = "/members/{ann.id}/role"
    expect anonymous().get("/members").status() == 401
    expect ann.client.get("/members").status() == 403
    expect ann.client.put(role_path, `{"role":"bolter"}`).status() == 403

    expect admin.put(role_path, `{"role":"bolter"}`).status() == 200
    expect ann.client.get("/members").text_at("items.1.role") == "bolter"

    expect admin.delete(role_path).status() == 204
    expect ann.client.get("/members").status() == 403
  })
}

test "an admin can't take the village's place" with scenarios {
  with_server(() => {
    admin = log_in("admin")
    id = admin.get("/members").text_at("items.0.id")
    expect admin.put("/members/{id}/role", `{"role":"village"}`).text_at("error") == "is_admin"
  })
}

test "only the village closes an area, and only the village reopens it" with scenarios {
  with_server(() => {
    Club { admin, ann, bo, kham, .. } = Club()
    id = kham.post("/closures", shrine).text_at("id")
    for other in [admin, ann, bo] {
      expect other.post("/closures", shrine).status() == 403
      expect other.delete("/closures/{id}").status() == 403
    }

    expect kham.post("/closures", shrine.replace("1100", "800")).status() == 400
    expect ann.get("/closures").text_at("items.0.by.name") == "kham"
    expect kham.delete("/closures/{id}").status() == 204
    expect ann.get("/closures").int_at("items.size") == 0
  })
}

test "a bolter draws a ledge, and only an admin erases it" with scenarios {
  with_server(() => {
    Club { admin, ann, bo, .. } = Club()
    expect ann.post("/ledges", shelf).status() == 403
    expect bo.post("/ledges", shelf.replace("1100", "899")).status() == 400
    id = bo.post("/ledges", shelf).text_at("id")
    expect ann.get("/ledges").int_at("items.0.height") == 800
    expect bo.delete("/ledges/{id}").status() == 403
    expect admin.delete("/ledges/{id}").status() == 204
    expect ann.get("/ledges").int_at("items.size") == 0
  })
}

test "an admin sets the club's allowances" with scenarios {
  with_server(() => {
    Club { admin, bo, .. } = Club()
    looser = bo.get("/allowances").body.replace(`"slack":50`, `"slack":75`)
    expect bo.put("/allowances", looser).status() == 403
    expect admin.put("/allowances", looser.replace("75", "-1")).status() == 400
    expect admin.put("/allowances", looser).status() == 200
    expect bo.get("/allowances").int_at("slack") == 75
  })
}

test "a proposal is answered with its falls" with scenarios {
  with_server(() => {
    Club { ann, kham, .. } = Club()
    expect propose(kham, runout_line()).status() == 403
    report = propose(ann, runout_line())
    expect report.status() == 201
    expect report.text_at("checks.1.before") == "bolt 2"
    expect report.int_at("checks.1.fall.length") == 363
    expect report.text_at("checks.4.before") == "anchor"
    expect report.json_at("checks.4.is_flagged") == "true"
    expect kham.get("/routes").text_at("items.0.status") == "has_flagged_falls"
  })
}

test "a line that can't be climbed or drawn is refused" with scenarios {
  with_server(() => {
    ann = Club().ann
    body = `{"name":"Odd","plan":{"start":{"x":0,"y":9},"bolts":[BOLTS],"anchor":{"x":0,"y":99}}}`
    bolt = `{"x":0,"y":50}`
    expect ann.post("/routes", body.replace("BOLTS", bolt)).status() == 201
    too_many = "{bolt},".repeat(60) + bolt
    for bolts in ["", `{"x":0,"y":9}`, `{"x":-1,"y":50}`, `{"x":0,"y":50001}`, too_many[..]] {
      expect ann.post("/routes", body.replace("BOLTS", bolts)).status() == 400
    }
  })
}

test "a new ledge or closure applies to a route that's already proposed" with scenarios {
  with_server(() => {
    Club { ann, bo, kham, .. } = Club()
    path = path_of(propose(ann, safe_line()))
    expect ann.get(path).text_at("status") == "awaiting_consent"

    ledge = bo.post("/ledges", shelf).text_at("id")
    expect ann.get(path).text_at("status") == "has_flagged_falls"
    expect ann.get(path).text_at("checks.4.fall.ledges.0") == ledge

    // The shrine is between two bolts.
    closure = kham.post("/closures", shrine).text_at("id")
    expect ann.get(path).text_at("status") == "in_closed_area"
    expect ann.get(path).text_at("closures.0") == closure
    expect propose(bo, safe_line()).text_at("error") == "closed_area"
  })
}

test "a first bolt that's out past the edge of the start's ledge is flagged" with scenarios {
  with_server(() => {
    Club { ann, bo, .. } = Club()
    ledge = bo.post("/ledges", high_shelf).text_at("id")
    for (x, y) in [(1_300, 2_000), (1_101, 2_000), (1_300, 2_100)] {
      report = propose(ann, high_line(x, y))
      expect report.int_at("checks.0.fall.length") == 390
      expect report.json_at("checks.0.fall.hits_ground") == "true"
      expect report.json_at("checks.0.fall.ledges") == "[{json.quote(ledge)}]"
      expect report.text_at("status") == "has_flagged_falls"
    }

    for (x, y) in [(1_100, 2_000), (1_300, 2_101)] {
      report = propose(ann, high_line(x, y))
      expect report.int_at("checks.0.fall.length") == 390
      expect report.json_at("checks.0.is_flagged") == "false"
      expect report.text_at("status") == "awaiting_consent"
    }
  })
}

test "a proposer moves a bolt or adds one, and gets the new falls" with scenarios {
  with_server(() => {
    Club { ann, bo, .. } = Club()
    path = path_of(propose(ann, runout_line()))
    expect bo.put("{path}/bolts/4", `{"x":1000,"y":1000}`).status() == 403
    expect ann.put("{path}/bolts/5", `{"x":1000,"y":1000}`).status() == 404

    moved = ann.put("{path}/bolts/4", `{"x":1000,"y":1000}`)
    expect moved.json_at("checks.3.is_flagged") == "true"
    expect moved.json_at("checks.4.is_flagged") == "false"

    redrawn = ann.put("{path}/plan", json.encode(vertical([350, 480, 650, 850, 1_000, 1_200])))
    expect redrawn.text_at("status") == "awaiting_consent" and redrawn.int_at("revision") == 3
  })
}

test "a route is listed once it's measured, and not while the village closes its area"
    with scenarios {
  with_server(() => {
    people = Club()
    path = path_of(propose(people.ann, safe_line()))
    gather_approvals(people, path)
    expect open_count() == 0

    expect measure(people.ann, path, safe_line(1_010)).text_at("status") == "open"
    listed = anonymous().get("/open-routes")
    expect listed.json_at("items.0.line") == json.encode(safe_line(1_010))

    closure = people.kham.post("/closures", shrine).text_at("id")
    expect people.bo.put("{path}/review", yes).text_at("error") == "closed_area"
    expect open_count() == 0
    expect people.kham.delete("/closures/{closure}").status() == 204
    expect open_count() == 1
  })
}

test "reopening one area leaves a route held by another" with scenarios {
  with_server(() => {
    Club { ann, kham, .. } = Club()
    path = path_of(propose(ann, safe_line()))
    first = kham.post("/closures", shrine).text_at("id")
    second = kham.post("/closures", shrine).text_at("id")
    (reopened, kept) = each((first, second), (second, first))
    expect kham.delete("/closures/{reopened}").status() == 204
    expect ann.get(path).json_at("closures") == "[{json.quote(kept)}]"
    expect kham.put("{path}/consent", yes).text_at("error") == "closed_area"
  })
}

test "a proposer withdraws a route for good" with scenarios {
  with_server(() => {
    people = Club()
    path = path_of(propose(people.ann, safe_line()))
    gather_approvals(people, path)
    expect measure(people.ann, path, safe_line()).text_at("status") == "open"

    expect people.bo.post("{path}/withdrawal", "").text_at("error") == "not_proposer"
    expect people.ann.post("{path}/withdrawal", "").text_at("status") == "withdrawn"
    expect measure(people.ann, path, safe_line()).text_at("error") == "withdrawn"
    expect open_count() == 0
  })
}

test "a route's history keeps the decisions that a moved bolt has ended" with scenarios {
  with_server(() => {
    Club { ann, bo, kham, .. } = Club()
    report = propose(ann, runout_line())
    path = path_of(report)
    expect bo.post("{path}/rulings", ruling_on(report, 4)).status() == 200
    expect kham.put("{path}/consent", `{"revision":1,"approves":false,"note":"ມີຮັງເຜິ້ງ"}`).status()
      == 200
    expect bo.put("{path}/review", yes).status() == 409
    expect ann.put("{path}/bolts/4", `{"x":1000,"y":900}`).status() == 200

    history = bo.get("{path}/history?limit=3")
    expect history.int_at("items.0.step.bolts.3.y") == 850
    expect history.text_at("items.1.step.reason") == "The fall is clean"
    expect history.text_at("items.2.step.note") == "ມີຮັງເຜິ້ງ"

    rest = bo.get("{path}/history?from={history.text_at("next")}")
    expect rest.int_at("items.size") == 1 and rest.text_at("items.0.step.type") == "move_bolt"
  })
}

test "each request is recorded as it was sent, and changes only the route in its path"
    with scenarios {
  with_server(() => {
    Club { admin, ann, bo, cy, kham, .. } = Club()
    eve = enroll(admin, "eve", "bolter").client
    earlier = propose(ann, safe_line(5_000))
    path = path_of(propose(ann, safe_line()))
    later = propose(ann, safe_line(9_000))

    plan = json.encode(vertical([350, 480, 650, 840, 1_200]))
    expect ann.put("{path}/plan", plan).status() == 200
    expect_event(ann.get("{path}/history"), 2, "ann", "set_plan", plan)

    moved = ann.put("{path}/bolts/4", `{"x":1000,"y":850}`)
    expect_event(
      ann.get("{path}/history"),
      3,
      "ann",
      "move_bolt",
      `{"number":4,"to":{"x":1000,"y":850}}`,
    )

    expect bo.post("{path}/rulings", ruling_on(moved, 4)).status() == 200
    expect_event(ann.get("{path}/history"), 4, "bo", "rule", ruling_on(moved, 4))

    // Each of them says no, and then yes.
    var events = 4
    for (client, name, kind, refused) in [
      (kham, "kham", "consent", "consent_refused"),
      (bo, "bo", "review", "reviewer_objects"),
      (cy, "cy", "review", "reviewer_objects"),
      (eve, "eve", "test_climb", "test_climb_failed"),
    ] {
      for approves in [false, true] {
        verdict =
          json.object().put("revision", 3).put("approves", approves).put("note", name).finish()
        reply = client.put("{path}/{kind.replace("_", "-")}", verdict)
        expect (reply.text_at("status") == refused) != approves
        events += 1
        expect_event(ann.get("{path}/history"), events, name, kind, verdict)
      }
    }

    expect measure(ann, path, runout_line()).text_at("error") == "stale_revision"
    measured = json.object().put("revision", 3).put("line", runout_line()).finish()
    expect ann.put("{path}/measurement", measured).text_at("status") == "open"
    expect_event(ann.get("{path}/history"), 13, "ann", "measure", measured)

    expect ann.post("{path}/withdrawal", "").status() == 200
    expect_event(ann.get("{path}/history"), 14, "ann", "withdraw", "")

    for other in [earlier, later] {
      expect ann.get(path_of(other)).body == other.body
      expect_event(ann.get("{path_of(other)}/history"), 1, "ann", "set_plan", other.json_at("plan"))
    }
  })
}

test "a route that doesn't exist can't be read, or made by a step" with scenarios {
  with_server(() => {
    ann = Club().ann
    expect ann.put("/routes/none/plan", json.encode(safe_line())).status() == 404
    expect ann.get("/routes/none").status() == 404
    expect ann.get("/routes/none/history").status() == 404
  })
}

test "one member can't fill the store by sending a plan again and again" with scenarios {
  set_time_limit(120s)
  with_server(() => {
    Club { ann, bo, .. } = Club()
    path = path_of(propose(ann, safe_line()))
    plan = json.encode(safe_line())
    expect try_route(ann, path, runout_line()).status() == 200  // This isn't one of the 1,000.
    for _ in 1..1_000 { expect ann.put("{path}/plan", plan).status() == 200 }

    expect ann.put("{path}/plan", plan).status() == 409
    expect try_route(ann, path, runout_line()).status() == 200
    expect propose(bo, safe_line()).status() == 201
    scenarios.wait(24h)
    expect ann.put("{path}/plan", plan).status() == 200
  })
}

test "the public list's pages have each open route once, and skip the rest" with scenarios {
  with_server(() => {
    people = Club()
    for x in 1_000..=5_000 by 1_000 {
      path = path_of(propose(people.ann, safe_line(x)))
      gather_approvals(people, path)
      off_plan = if x is 2_000 | 4_000 { 0 } else { 31 }
      expect measure(people.ann, path, safe_line(x + off_plan)).status() == 200
    }

    first = anonymous().get("/open-routes?limit=1")
    expect first.int_at("items.size") == 1 and first.int_at("items.0.line.start.x") == 2_000
    rest = anonymous().get("/open-routes?from={first.text_at("next")}")
    expect rest.int_at("items.size") == 1 and rest.int_at("items.0.line.start.x") == 4_000
  })
}

test "someone with no role can't tell that a route has been proposed" with scenarios {
  set_time_limit(120s)
  two_worlds.run(with_server, worlds => {
    (people, stranger) = (Club(), sign_up("stranger").client)
    path = path_of(propose(people.ann, safe_line()))
    gather_approvals(people, path)
    expect measure(people.ann, path, safe_line()).text_at("status") == "open"
    proposal = worlds.secretly(
      owner: people.ann,
      outsiders: [stranger, anonymous()],
      () => propose(people.ann, safe_line(1_100)),
    )

    for outsider in [stranger, anonymous()] {
      _ = outsider.put("{path_of(proposal)}/bolts/1", json.encode(at(1_100, 340)))
      _ = outsider.post("/old-routes", old_route(safe_line(1_100)))
      _ = try_line(outsider, safe_line(1_100))
      _ = try_route(outsider, path_of(proposal))
    }

    worlds.also_get(["/open-routes?limit=1"])
  })
}

// The idempotency key lets each be sent again, if its reply is lost.
fn close_while_measuring(people: Club, path: Str) -> List<Reply> {
  tasks.map_index(2, i => match i {
    0 => people.kham.with_header("idempotency-key", "close").post("/closures", shrine)
    else => measure(people.ann.with_header("idempotency-key", "measure"), path, safe_line())
  })
}

test "whatever fails, a closure that was acknowledged keeps a route off the list" with scenarios {
  with_server(() => {
    people = Club()
    path = path_of(propose(people.ann, safe_line()))
    gather_approvals(people, path)
    replies = simulate(() => close_while_measuring(people, path))
    if replies[0].end is :status(201) {
      expect people.ann.get(path).text_at("status") == "in_closed_area"
    }

    if replies[1].end is :status(200) {
      expect people.ann.get(path).int_at("measurement.revision") == 1
    }

    retries = close_while_measuring(people, path)
    power_loss()
    start([])
    expect open_count() == 0 and people.ann.get("/closures").int_at("items.size") == 1

    // The proposal and its four approvals, and the measurement if it came before the closure.
    events = if retries[1].status() == 200 { 6 } else { 5 }
    expect people.ann.get("{path}/history").int_at("items.size") == events
  })
}

// The next two tests find each route by themselves. If one of them can't make a request work, send
// that route one here.
fn set_up_customer(name: Str) -> Customer {
  people = Club("{name}-")
  Club { admin, ann, bo, cy, dao, kham } = people
  expect admin.put("/allowances", json.encode(placeholder_allowances)).status() == 200
  expect kham.post("/closures", shrine).status() == 201

  // This is called for several names on one server, so each gets its own part of the cliff.
  x = 2_000 + 1_000 * ann.get("/routes").int_at("items.size")
  ledge = json.encode(Ledge { name: "Shelf", left: x, right: x, height: 800 })
  for _ in 0..2 { expect bo.post("/ledges", ledge).status() == 201 }

  expect bo.post("/old-routes", old_route(safe_line(x))).status() == 201
  flagged = propose(ann, vertical([450, 550, 700, 850, 1_200], x))
  for i in [0, 3, 4] {
    expect bo.post("{path_of(flagged)}/rulings", ruling_on(flagged, i)).status() == 200
  }

  expect ann.put("{path_of(flagged)}/bolts/1", json.encode(at(x, 400))).status() == 200

  path = path_of(propose(ann, safe_line(x + 500)))
  gather_approvals(people, path)
  expect measure(ann, path, safe_line(x + 500)).text_at("status") == "open"
  expect try_route(kham, path, runout_line()).status() == 200

  stranger = sign_up("{name}-stranger").client
  Customer {
    people: [kham, bo, cy, ann, dao, stranger],
    staff: [admin],
    staff_only: [
      "/members/:id/role",
      "PUT /allowances",
      "DELETE /ledges/:id",
      "DELETE /old-routes/:id",
    ],
    refused: [
      (stranger, "/* except /join /login /logout /healthz /open-routes"),
      (bo, "POST DELETE /closures/*"),
      (ann, "POST DELETE /closures/*"),
    ],
  }
}

test "each role is kept to its own requests" with scenarios {
  set_time_limit(5m)
  access_test.run(with_server, set_up_customer, [:shared("/*")])
}

test "no sequence of requests breaks a rule" (seed: request_search.Seed) with scenarios {
  set_time_limit(5m)
  request_search.run(with_server, seed, set_up_customer)
}
