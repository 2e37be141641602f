// Passed and failed test climbs, through the server.
import json
import tasks
import server/scenarios { power_loss, Reply, start }
import ./club { Club, enroll }
import ./drawing { at, safe_line, short_line }
import ./scenes {
  approved_short_line, expect_event, expect_refusal, gather_consent_and_reviews, measure, no,
  open_count, path_of, propose, with_server, yes, yes_on,
}

const loose_block = `{"revision":1,"approves":false,"note":"Loose block at bolt 2"}`

fn expect_climb(report: Reply, status: Str, climber: Str) {
  expect report.text_at("status") == status and report.text_at("test_climb.by.name") == climber
}

test "a failed test climb holds a route through a new plan, until that climber passes it"
    with scenarios {
  with_server(() => {
    people = Club()
    eve = enroll(people.admin, "eve", "volunteer").client
    path = path_of(propose(people.ann, short_line()))
    gather_consent_and_reviews(people, path)
    failed = people.dao.put("{path}/test-climb", no)

    moved = people.ann.put("{path}/bolts/1", json.encode(at(1_001, 350)))
    expect moved.text_at("status") == "awaiting_consent" and moved.int_at("reviews.size") == 0
    expect moved.json_at("test_climb") == failed.json_at("test_climb")
    expect_refusal(people.dao.put("{path}/test-climb", yes_on(2)), 409, "too_early")

    gather_consent_and_reviews(people, path, revision: 2)
    expect people.ann.get(path).text_at("status") == "test_climb_failed"
    expect_refusal(eve.put("{path}/test-climb", yes_on(2)), 409, "already_climbed")
    passed = people.dao.put("{path}/test-climb", yes_on(2))
    expect passed.text_at("status") == "awaiting_measurement"
  })
}

test "a second climber's failed climb ends a pass, and holds the route until they pass it"
    with scenarios {
  with_server(() => {
    people = Club()
    Club { admin, ann, dao, .. } = people
    (eve, fay) =
      (enroll(admin, "eve", "volunteer").client, enroll(admin, "fay", "volunteer").client)
    path = approved_short_line(people)
    failed = eve.put("{path}/test-climb", loose_block)
    expect_climb(failed, "test_climb_failed", "eve")
    expect failed.text_at("test_climb.note") == "Loose block at bolt 2"

    history = ann.get("{path}/history")
    expect_event(history, 6, "eve", "test_climb", loose_block)
    expect history.text_at("items.4.by.name") == "dao"
    expect history.json_at("items.4.step.approves") == "true"

    expect_refusal(measure(ann, path, short_line()), 409, "too_early")
    expect_refusal(dao.put("{path}/test-climb", yes), 409, "already_climbed")
    passed = eve.put("{path}/test-climb", yes)
    expect_climb(passed, "awaiting_measurement", "eve")
    expect passed.json_at("test_climb.approves") == "true"

    expect measure(ann, path, short_line()).text_at("status") == "open" and open_count() == 1
    expect_climb(fay.put("{path}/test-climb", no), "test_climb_failed", "fay")
    expect open_count() == 0
  })
}

test "each failed climb stands until its own author passes the route" with scenarios {
  with_server(() => {
    people = Club()
    Club { admin, ann, bo, .. } = people
    (eve, fay) =
      (enroll(admin, "eve", "volunteer").client, enroll(admin, "fay", "volunteer").client)
    path = approved_short_line(people)
    expect_refusal(bo.put("{path}/test-climb", no), 403, "same_person")
    for climber in [eve, fay] {
      expect_climb(climber.put("{path}/test-climb", no), "test_climb_failed", "eve")
    }

    expect ann.put("{path}/bolts/2", json.encode(at(1_000, 485))).status() == 200
    gather_consent_and_reviews(people, path, revision: 2)
    expect_climb(ann.get(path), "test_climb_failed", "eve")
    expect_climb(eve.put("{path}/test-climb", yes_on(2)), "test_climb_failed", "fay")

    power_loss()
    start([])
    expect_climb(ann.get(path), "test_climb_failed", "fay")
    expect_climb(fay.put("{path}/test-climb", yes_on(2)), "awaiting_measurement", "fay")
  })
}

test "whoever consented for the village can't test climb, even in a new role" with scenarios {
  with_server(() => {
    Club { admin, ann, bo, cy, .. } = Club()
    noy = enroll(admin, "noy", "village")
    path = path_of(propose(ann, safe_line()))
    expect noy.client.put("{path}/consent", yes).status() == 200
    for bolter in [bo, cy] { expect bolter.put("{path}/review", yes).status() == 200 }
    expect admin.put("/members/{noy.id}/role", `{"role":"volunteer"}`).status() == 200

    expect noy.client.put("{path}/test-climb", yes).status() == 403
    expect ann.get(path).text_at("status") == "awaiting_test_climb"
  })
}

test "failed climbs that race with each other and with a measurement all stand" with scenarios {
  with_server(() => {
    people = Club()
    climbers = ["eve", "fay"].map(name => enroll(people.admin, name, "volunteer").client)
    path = approved_short_line(people)
    replies = simulate(only: [], () => tasks.map_index(3, i => match i {
      0 | 1 => climbers[i].put("{path}/test-climb", no)
      else => measure(people.ann, path, short_line())
    }))

    expect replies[..2].all(reply => reply.status() == 200) and open_count() == 0
    expect_climb(climbers[1].put("{path}/test-climb", yes), "test_climb_failed", "eve")
    expect climbers[0].put("{path}/test-climb", yes).json_at("test_climb.approves") == "true"
  })
}
