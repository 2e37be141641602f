// How a measurement's new neighbors hold a route back, through the server.
import json
import tasks
import server/scenarios { power_loss, start }
import ./club { Club }
import ./drawing { at, bent_line, short_line }
import ./geometry { Across }
import ./line { Line }
import ./scenes {
  approved_short_line, expect_as_reported, expect_outcome, gather_approvals, id_in, measure,
  old_route, open_count, path_of, propose, ruled_and_approved, ruling_on, try_route, with_server,
  would_end,
}

// Two of these lean toward each other, if `side` is -1 for one and 1 for the other.
fn leaning_line(side: Int, anchor: Across) -> Line {
  Line {
    start: at(5_100 + 100 * side, 0),
    bolts: [at(5_100 + 60 * side, 350), at(5_100 + 30 * side, 480)],
    anchor: at(anchor, 640),
  }
}

test "a measurement that crowds a new neighbor has to be corrected, or made the plan"
    with scenarios {
  with_server(() => {
    people = Club()
    neighbor = people.bo.post("/old-routes", old_route(short_line(1_160))).text_at("id")
    path = approved_short_line(people)
    expect_outcome(measure(people.ann, path, bent_line(1_020)), "drilled_off_plan", [neighbor])
    expect open_count() == 0

    expect_outcome(measure(people.ann, path, bent_line(1_010)), "open", [])
    expect_outcome(measure(people.ann, path, bent_line(1_020)), "drilled_off_plan", [neighbor])

    redrawn = people.ann.put("{path}/plan", json.encode(bent_line(1_020)))
    expect_outcome(redrawn, "awaiting_consent", [])
    gather_approvals(people, path, revision: 2)
    report = measure(people.ann, path, bent_line(1_020), revision: 2)
    expect_outcome(report, "open", [])
    expect report.text_at("neighbors.0.conflict") == "crowds"
  })
}

test "a neighbor that the plan crowds is new only if the measurement crosses it" with scenarios {
  with_server(() => {
    people = Club()
    neighbor = people.bo.post("/old-routes", old_route(short_line(1_020))).text_at("id")
    path = approved_short_line(people)
    expect_outcome(measure(people.ann, path, bent_line(1_010)), "open", [])
    expect_outcome(measure(people.ann, path, bent_line(1_020)), "drilled_off_plan", [neighbor])
  })
}

test "a later proposal doesn't take an open route off the list" with scenarios {
  with_server(() => {
    people = Club()
    path = approved_short_line(people)
    expect_outcome(measure(people.ann, path, bent_line(1_020)), "open", [])
    expect_outcome(propose(people.bo, short_line(1_160)), "awaiting_consent", [])

    report = people.ann.get(path)
    expect_outcome(report, "open", [])
    expect report.text_at("neighbors.0.conflict") == "crowds"
    power_loss()
    start([])
    expect people.ann.get(path).body == report.body and open_count() == 1
  })
}

test "a route's drilled line and its plan are each compared, and its id is given once"
    with scenarios {
  with_server(() => {
    people = Club()
    other = propose(people.ann, short_line(1_160))
    gather_approvals(people, path_of(other))
    expect measure(people.ann, path_of(other), short_line(1_160)).status() == 200

    // The line at 1,000 is clear of the first of these plans, crowds the second and crosses the
    // third.
    redrawn = json.encode(short_line(each(1_165, 1_100, 1_000)))
    expect people.ann.put("{path_of(other)}/plan", redrawn).status() == 200
    report = measure(people.ann, approved_short_line(people), bent_line(1_020))
    expect_outcome(report, "drilled_off_plan", [other.text_at("id")])
  })
}

test "new neighbors are listed in order, and judged again only by another measurement"
    with scenarios {
  with_server(() => {
    people = Club()
    path = approved_short_line(people)
    planned = propose(people.bo, short_line(1_160)).text_at("id")
    drilled = people.bo.post("/old-routes", old_route(short_line(1_165))).text_at("id")
    both = [planned, drilled].sorted()
    expect_outcome(measure(people.ann, path, bent_line(1_020)), "drilled_off_plan", both)

    expect people.bo.post("/routes/{planned}/withdrawal", "").status() == 200
    expect people.admin.delete("/old-routes/{drilled}").status() == 204
    power_loss()
    start([])
    expect_outcome(people.ann.get(path), "drilled_off_plan", both)
    expect_outcome(measure(people.ann, path, bent_line(1_020)), "open", [])
  })
}

test "a new neighbor still holds a route once what was earlier in its way is settled"
    with scenarios {
  with_server(() => {
    people = Club()
    neighbor = people.bo.post("/old-routes", old_route(short_line(1_160))).text_at("id")
    path = approved_short_line(people)
    flagged = measure(people.ann, path, short_line().with_bolt_at(2, at(1_020, 500)))
    expect_outcome(flagged, "has_flagged_falls", [neighbor])
    ruled = people.bo.post("{path}/rulings", ruling_on(flagged, 1))
    expect_outcome(ruled, "drilled_off_plan", [neighbor])
  })
}

test "a new neighbor that's then drilled toward a route still holds it, until its next revision"
    with scenarios {
  with_server(() => {
    people = Club()
    ann = people.ann
    (a, b) = (approved_short_line(people), approved_short_line(people, 1_160))
    expect_outcome(measure(ann, a, short_line(1_025)), "drilled_off_plan", [id_in(b)])
    expect_outcome(measure(ann, b, short_line(1_135)), "open", [])
    expect_outcome(measure(ann, a, short_line(1_025)), "drilled_off_plan", [id_in(b)])
    expect_outcome(measure(ann, a, short_line(980)), "open", [])
    for x in [1_025, 1_000] {
      expect_outcome(measure(ann, a, short_line(x)), "drilled_off_plan", [id_in(b)])
    }

    trial = try_route(ann, a, short_line())
    resent = ann.put("{a}/plan", json.encode(short_line()))
    expect_outcome(resent, "awaiting_consent", [])
    expect resent.int_at("revision") == 2 and would_end(trial) == [1, 2, 1, 0]
    expect_as_reported(trial, resent)

    gather_approvals(people, a, revision: 2)
    expect_outcome(measure(ann, a, short_line(), revision: 2), "open", [])
  })
}

test "a crossing that held a route still does, once the other route is drilled across its plan"
    with scenarios {
  with_server(() => {
    people = Club()
    ann = people.ann
    a = ruled_and_approved(people, leaning_line(-1, 5_095))
    b = ruled_and_approved(people, leaning_line(1, 5_105))
    expect_outcome(measure(ann, a, leaning_line(-1, 5_115)), "drilled_off_plan", [id_in(b)])
    expect measure(ann, b, leaning_line(1, 5_085)).status() == 200
    if each(false, true) {
      power_loss()
      start([])
    }

    expect_outcome(measure(ann, a, leaning_line(-1, 5_115)), "drilled_off_plan", [id_in(b)])
    corrected = measure(ann, a, leaning_line(-1, 5_080))
    expect_outcome(corrected, "open", [])
    expect corrected.text_at("neighbors.0.conflict") == "crowds"
  })
}

test "a proposal that races with a measurement is a new neighbor just if it came first"
    with scenarios {
  with_server(() => {
    people = Club()
    path = approved_short_line(people)
    replies = simulate(only: [], () => tasks.map_index(2, i => match i {
      0 => propose(people.bo, short_line(1_160))
      else => measure(people.ann, path, bent_line(1_020))
    }))

    // The proposal is clear of the plan, so it has a neighbor only if it came second.
    if replies[0].int_at("neighbors.size") == 0 {
      expect_outcome(people.ann.get(path), "drilled_off_plan", [replies[0].text_at("id")])
    } else {
      expect_outcome(people.ann.get(path), "open", [])
    }
  })
}
