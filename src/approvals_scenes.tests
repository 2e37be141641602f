// The village's consent and the bolters' reviews, through the server.
import json
import tasks
import server/scenarios
import ./club { Club, enroll }
import ./drawing { at, safe_line, short_line }
import ./scenes {
  expect_refusal, gather_consent_and_reviews, no, path_of, propose, with_server, yes, yes_on,
}

test "each approval has to come from its own role" with scenarios {
  with_server(() => {
    Club { admin, ann, bo, cy, dao, kham } = Club()
    path = path_of(propose(ann, safe_line()))
    for other in [admin, bo, dao] { expect other.put("{path}/consent", yes).status() == 403 }
    expect kham.put("{path}/consent", `{"revision":1}`).status() == 400
    expect kham.put("{path}/consent", yes).text_at("status") == "awaiting_reviews"

    for other in [admin, dao, kham] { expect other.put("{path}/review", yes).status() == 403 }
    expect bo.put("{path}/review", yes).text_at("status") == "awaiting_reviews"
    expect cy.put("{path}/review", yes).text_at("status") == "awaiting_test_climb"

    for other in [admin, ann, bo, kham] {
      expect other.put("{path}/test-climb", yes).status() == 403
    }

    expect dao.put("{path}/test-climb", yes).text_at("status") == "awaiting_measurement"
  })
}

test "an objection stands after its author loses their role" with scenarios {
  with_server(() => {
    Club { admin, ann, bo, cy, kham, .. } = Club()
    eve = enroll(admin, "eve", "bolter")
    path = path_of(propose(ann, safe_line()))
    expect kham.put("{path}/consent", yes).status() == 200
    expect eve.client.put("{path}/review", no).status() == 200
    expect admin.delete("/members/{eve.id}/role").status() == 204

    for bolter in [bo, cy] { expect bolter.put("{path}/review", yes).status() == 200 }
    expect eve.client.put("{path}/review", yes).status() == 403
    expect ann.get(path).text_at("status") == "reviewer_objects"
  })
}

test "an objection holds a route through a new plan, until its author approves" with scenarios {
  with_server(() => {
    people = Club()
    eve = enroll(people.admin, "eve", "bolter").client
    path = path_of(propose(people.ann, short_line()))
    objection = `{"revision":1,"approves":false,"note":"bolt 2 is in hollow tufa"}`
    objected = eve.put("{path}/review", objection)

    moved = people.ann.put("{path}/bolts/1", json.encode(at(1_001, 350)))
    expect moved.int_at("revision") == 2 and moved.text_at("status") == "awaiting_consent"
    expect moved.json_at("reviews") == objected.json_at("reviews")
    expect moved.text_at("reviews.0.note") == "bolt 2 is in hollow tufa"
    expect_refusal(eve.put("{path}/review", yes_on(2)), 409, "too_early")

    gather_consent_and_reviews(people, path, revision: 2)
    expect people.ann.get(path).text_at("status") == "reviewer_objects"
    expect_refusal(people.dao.put("{path}/test-climb", yes_on(2)), 409, "too_early")
    expect eve.put("{path}/review", yes_on(2)).text_at("status") == "awaiting_test_climb"
  })
}

test "a reviewer who comes to speak for the village can refuse the route, but not consent to it"
    with scenarios {
  with_server(() => {
    Club { admin, ann, bo, dao, kham, .. } = Club()
    eve = enroll(admin, "eve", "bolter")
    path = path_of(propose(ann, short_line()))
    expect kham.put("{path}/consent", yes).status() == 200
    for bolter in [bo, eve.client] { expect bolter.put("{path}/review", yes).status() == 200 }
    expect dao.put("{path}/test-climb", yes).status() == 200
    expect kham.put("{path}/consent", no).status() == 200
    expect admin.put("/members/{eve.id}/role", `{"role":"village"}`).status() == 200

    expect_refusal(eve.client.put("{path}/consent", yes), 403, "same_person")
    expect ann.get(path).text_at("status") == "consent_refused"
    expect eve.client.put("{path}/consent", no).text_at("consent.by.name") == "eve"
  })
}

test "whoever consented for the village can object as a bolter, but not approve" with scenarios {
  with_server(() => {
    Club { admin, ann, .. } = Club()
    noy = enroll(admin, "noy", "village")
    path = path_of(propose(ann, short_line()))
    expect noy.client.put("{path}/consent", yes).status() == 200
    expect admin.put("/members/{noy.id}/role", `{"role":"bolter"}`).status() == 200

    expect_refusal(noy.client.put("{path}/review", yes), 403, "same_person")
    expect noy.client.put("{path}/review", no).text_at("status") == "reviewer_objects"
  })
}

test "a review that races with a moved bolt never counts for the new plan" with scenarios {
  with_server(() => {
    Club { ann, bo, cy, kham, .. } = Club()
    path = path_of(propose(ann, safe_line()))
    expect kham.put("{path}/consent", yes).status() == 200
    replies = simulate(only: [], () => tasks.map_index(3, i => match i {
      0 => bo.put("{path}/review", yes)
      1 => cy.put("{path}/review", yes)
      else => ann.put("{path}/bolts/4", `{"x":1000,"y":860}`)
    }))

    for reply in replies[..2] {
      expect if reply.status() == 200 {
        reply.int_at("revision") == 1
      } else {
        reply.text_at("error") == "stale_revision"
      }
    }

    report = ann.get(path)
    expect report.int_at("revision") == 2 and report.int_at("reviews.size") == 0
  })
}

test "an objection that races with a moved bolt is either refused or kept" with scenarios {
  with_server(() => {
    Club { ann, bo, .. } = Club()
    path = path_of(propose(ann, safe_line()))
    replies = simulate(only: [], () => tasks.map_index(2, i => match i {
      0 => bo.put("{path}/review", no)
      else => ann.put("{path}/bolts/4", `{"x":1000,"y":860}`)
    }))

    is_taken = replies[0].status() == 200
    if not is_taken { expect_refusal(replies[0], 409, "stale_revision") }
    report = ann.get(path)
    expect report.int_at("revision") == 2
    expect report.int_at("reviews.size") == if is_taken { 1 } else { 0 }
  })
}

test "two reviews that arrive together both count" with scenarios {
  with_server(() => {
    Club { ann, bo, cy, kham, .. } = Club()
    path = path_of(propose(ann, safe_line()))
    expect kham.put("{path}/consent", yes).status() == 200
    reviewers = [bo, cy]
    _ = simulate(only: [], () => tasks.map_index(2, i => reviewers[i].put("{path}/review", yes)))
    expect ann.get(path).text_at("status") == "awaiting_test_climb"
  })
}

test "an objection that races with two approvals is never lost" with scenarios {
  with_server(() => {
    Club { admin, ann, bo, cy, kham, .. } = Club()
    reviewers = [bo, enroll(admin, "eve", "bolter").client, cy]
    path = path_of(propose(ann, safe_line()))
    expect kham.put("{path}/consent", yes).status() == 200
    replies = simulate(only: [], () => tasks.map_index(3, i => {
      reviewers[i].put("{path}/review", if i == 1 { no } else { yes })
    }))

    expect replies.all(reply => reply.status() == 200)
    report = ann.get(path)
    expect report.text_at("status") == "reviewer_objects" and report.int_at("reviews.size") == 3
  })
}
