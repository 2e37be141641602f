// Closures, ledges and allowances, and what they do to a route, through the server.
import json
import tasks
import server/scenarios { anonymous, power_loss, Reply, start }
import ./club { Club }
import ./drawing { high_line, safe_line }
import ./scenes {
  gather_approvals, high_shelf, measure, open_count, path_of, propose, shelf, shrine, with_server,
  yes,
}

// The idempotency key lets each be sent again, if its reply is lost.
fn close_while_measuring(people: Club, path: Str) -> List<Reply> {
  tasks.map_index(2, i => match i {
    0 => people.kham.with_header("idempotency-key", "close").post("/closures", shrine)
    else => measure(people.ann.with_header("idempotency-key", "measure"), path, safe_line())
  })
}

test "only the village closes an area, and only the village reopens it" with scenarios {
  with_server(() => {
    Club { admin, ann, bo, kham, .. } = Club()
    id = kham.post("/closures", shrine).text_at("id")
    for other in [admin, ann, bo] {
      expect other.post("/closures", shrine).status() == 403
      expect other.delete("/closures/{id}").status() == 403
    }

    expect kham.post("/closures", shrine.replace("1100", "800")).status() == 400
    expect ann.get("/closures").text_at("items.0.by.name") == "kham"
    expect kham.delete("/closures/{id}").status() == 204
    expect ann.get("/closures").int_at("items.size") == 0
  })
}

test "a route is listed once it's measured, and not while the village closes its area"
    with scenarios {
  with_server(() => {
    people = Club()
    path = path_of(propose(people.ann, safe_line()))
    gather_approvals(people, path)
    expect open_count() == 0

    expect measure(people.ann, path, safe_line(1_010)).text_at("status") == "open"
    listed = anonymous().get("/open-routes")
    expect listed.json_at("items.0.line") == json.encode(safe_line(1_010))

    closure = people.kham.post("/closures", shrine).text_at("id")
    expect people.bo.put("{path}/review", yes).text_at("error") == "closed_area"
    expect open_count() == 0
    expect people.kham.delete("/closures/{closure}").status() == 204
    expect open_count() == 1
  })
}

test "reopening one area leaves a route held by another" with scenarios {
  with_server(() => {
    Club { ann, kham, .. } = Club()
    path = path_of(propose(ann, safe_line()))
    first = kham.post("/closures", shrine).text_at("id")
    second = kham.post("/closures", shrine).text_at("id")
    (reopened, kept) = each((first, second), (second, first))
    expect kham.delete("/closures/{reopened}").status() == 204
    expect ann.get(path).json_at("closures") == "[{json.quote(kept)}]"
    expect kham.put("{path}/consent", yes).text_at("error") == "closed_area"
  })
}

test "whatever fails, a closure that was acknowledged keeps a route off the list" with scenarios {
  with_server(() => {
    people = Club()
    path = path_of(propose(people.ann, safe_line()))
    gather_approvals(people, path)
    replies = simulate(() => close_while_measuring(people, path))
    if replies[0].end is :status(201) {
      expect people.ann.get(path).text_at("status") == "in_closed_area"
    }

    if replies[1].end is :status(200) {
      expect people.ann.get(path).int_at("measurement.revision") == 1
    }

    retries = close_while_measuring(people, path)
    power_loss()
    start([])
    expect open_count() == 0 and people.ann.get("/closures").int_at("items.size") == 1

    // The proposal and its four approvals, and the measurement if it came before the closure.
    events = if retries[1].status() == 200 { 6 } else { 5 }
    expect people.ann.get("{path}/history").int_at("items.size") == events
  })
}

test "a bolter draws a ledge, and only an admin erases it" with scenarios {
  with_server(() => {
    Club { admin, ann, bo, .. } = Club()
    expect ann.post("/ledges", shelf).status() == 403
    expect bo.post("/ledges", shelf.replace("1100", "899")).status() == 400
    id = bo.post("/ledges", shelf).text_at("id")
    expect ann.get("/ledges").int_at("items.0.height") == 800
    expect bo.delete("/ledges/{id}").status() == 403
    expect admin.delete("/ledges/{id}").status() == 204
    expect ann.get("/ledges").int_at("items.size") == 0
  })
}

test "a new ledge or closure applies to a route that's already proposed" with scenarios {
  with_server(() => {
    Club { ann, bo, kham, .. } = Club()
    path = path_of(propose(ann, safe_line()))
    expect ann.get(path).text_at("status") == "awaiting_consent"

    ledge = bo.post("/ledges", shelf).text_at("id")
    expect ann.get(path).text_at("status") == "has_flagged_falls"
    expect ann.get(path).text_at("checks.4.fall.ledges.0") == ledge

    // The shrine is between two bolts.
    closure = kham.post("/closures", shrine).text_at("id")
    expect ann.get(path).text_at("status") == "in_closed_area"
    expect ann.get(path).text_at("closures.0") == closure
    expect propose(bo, safe_line()).text_at("error") == "closed_area"
  })
}

test "a first bolt that's out past the edge of the start's ledge is flagged" with scenarios {
  with_server(() => {
    Club { ann, bo, .. } = Club()
    ledge = bo.post("/ledges", high_shelf).text_at("id")
    for (x, y) in [(1_300, 2_000), (1_101, 2_000), (1_300, 2_100)] {
      report = propose(ann, high_line(x, y))
      expect report.int_at("checks.0.fall.length") == 390
      expect report.json_at("checks.0.fall.hits_ground") == "true"
      expect report.json_at("checks.0.fall.ledges") == "[{json.quote(ledge)}]"
      expect report.text_at("status") == "has_flagged_falls"
    }

    for (x, y) in [(1_100, 2_000), (1_300, 2_101)] {
      report = propose(ann, high_line(x, y))
      expect report.int_at("checks.0.fall.length") == 390
      expect report.json_at("checks.0.is_flagged") == "false"
      expect report.text_at("status") == "awaiting_consent"
    }
  })
}

test "an admin sets the club's allowances" with scenarios {
  with_server(() => {
    Club { admin, bo, .. } = Club()
    looser = bo.get("/allowances").body.replace(`"slack":50`, `"slack":75`)
    expect bo.put("/allowances", looser).status() == 403
    expect admin.put("/allowances", looser.replace("75", "-1")).status() == 400
    expect admin.put("/allowances", looser).status() == 200
    expect bo.get("/allowances").int_at("slack") == 75
  })
}
