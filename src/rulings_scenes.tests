// Ruling on a fall, and carrying a ruling to the measured line, through the server.
import json
import tasks
import server/scenarios { power_loss, start }
import ./cliff { Allowances, placeholder_allowances }
import ./club { Club }
import ./drawing { at, decking_line, drilled_at, long_finish, runout_line, short_line, vertical }
import ./line { Line }
import ./scenes {
  expect_carried, expect_event, expect_outcome, expect_refusal, expect_unruled, measure, old_route,
  open_count, path_of, propose, ruled_and_approved, ruled_checks, ruling_on, with_server,
}

// The decking line from higher ground, and so far to the side that its second fall is still 510.
fn raised_line() -> Line { Line { ..decking_line(), start: at(1_280, 140) } }

test "only an experienced bolter rules on a fall, and has to give a reason" with scenarios {
  with_server(() => {
    Club { admin, ann, bo, dao, kham, .. } = Club()
    report = propose(ann, runout_line())
    path = "{path_of(report)}/rulings"
    for other in [admin, dao, kham] {
      expect other.post(path, ruling_on(report, 4)).status() == 403
    }

    expect bo.post(path, ruling_on(report, 4, " ")).status() == 400

    ruled = bo.post(path, ruling_on(report, 4))
    expect ruled.text_at("checks.4.ruling.by.name") == "bo"
    expect ruled.text_at("status") == "awaiting_consent"
  })
}

test "a ruling is refused if the start was redrawn at another height after its fall was copied"
    with scenarios {
  with_server(() => {
    Club { ann, bo, .. } = Club()
    proposed = propose(ann, decking_line())
    path = path_of(proposed)
    redrawn = ann.put("{path}/plan", json.encode(raised_line()))
    for report in [proposed, redrawn] { expect report.int_at("checks.1.fall.length") == 510 }

    expect_refusal(bo.post("{path}/rulings", ruling_on(proposed, 1)), 409, "no_such_fall")
    expect_unruled(ann.get(path))
    expect bo.post("{path}/rulings", ruling_on(redrawn, 1)).text_at("status") == "awaiting_consent"
  })
}

test "a repeated request doesn't revive a ruling that higher ground has ended" with scenarios {
  with_server(() => {
    people = Club()
    Club { ann, bo, .. } = people
    path = ruled_and_approved(people, decking_line())
    earlier = ruling_on(ann.get(path), 1, "Fall 1")
    measured = measure(ann, path, Line { ..decking_line(), start: at(1_000, 9) })
    expect_refusal(bo.post("{path}/rulings", earlier), 409, "no_such_fall")
    expect_unruled(ann.get(path))
    expect bo.post("{path}/rulings", ruling_on(measured, 1)).text_at("status") == "open"
  })
}

test "a ruling that races with a raised start is either refused or ended" with scenarios {
  with_server(() => {
    Club { ann, bo, .. } = Club()
    proposed = propose(ann, decking_line())
    path = path_of(proposed)
    replies = simulate(only: [], () => tasks.map_index(2, i => match i {
      0 => bo.post("{path}/rulings", ruling_on(proposed, 1))
      else => ann.put("{path}/plan", json.encode(raised_line()))
    }))

    if replies[0].status() != 200 { expect_refusal(replies[0], 409, "no_such_fall") }
    expect_unruled(ann.get(path))
  })
}

test "a route that's drilled as planned keeps its ruling, which is marked as carried"
    with scenarios {
  with_server(() => {
    people = Club()
    ann = people.ann
    path = ruled_and_approved(people, decking_line())
    planned = ann.get(path)
    expect measure(ann, path, decking_line()).json_at("checks") == planned.json_at("checks")

    scenarios.wait(1h)
    history = ann.get("{path}/history")
    report = measure(ann, path, drilled_at(555))
    expect report.text_at("status") == "open" and open_count() == 1
    expect report.int_at("checks.1.fall.length") == 521
    expect report.json_at("checks.1.is_flagged") == "true"
    expect_carried(report, 1, planned)

    measured = json.object().put("revision", 1).put("line", drilled_at(555)).finish()
    events = history.int_at("items.size") + 1
    expect_event(ann.get("{path}/history"), events, "ann", "measure", measured)

    power_loss()
    start([])
    expect ann.get(path).body == report.body
  })
}

test "each flagged fall is carried its own ruling, and no other fall gets one" with scenarios {
  with_server(() => {
    people = Club()
    path = ruled_and_approved(people, vertical([420, 560, 750, 1_000, 1_350]))
    planned = people.ann.get(path)
    expect planned.int_at("checks.0.fall.length") == 420
    expect planned.int_at("checks.4.fall.length") == 890

    report = measure(people.ann, path, Line {
      start: at(1_000, 0),
      bolts: [at(1_003, 424), at(998, 558), at(1_000, 752), at(1_004, 997)],
      anchor: at(1_000, 1_354),
    })

    expect report.text_at("status") == "open" and ruled_checks(report) == [0, 4]
    for (stretch, length) in [(0, 424), (4, 906)] {
      expect report.int_at("checks.{stretch}.fall.length") == length
      expect_carried(report, stretch, planned)
    }
  })
}

test "a ruling on a ground fall is carried to one that's much harder" with scenarios {
  with_server(() => {
    people = Club()
    path = ruled_and_approved(people, vertical([350, 500, 650]))
    planned = people.ann.get(path)
    report = measure(people.ann, path, vertical([320, 530, 650]))
    for (shown, length) in [(planned, 405), (report, 528)] {
      expect shown.int_at("checks.1.fall.length") == length
      expect shown.json_at("checks.1.fall.hits_ground") == "true"
    }

    expect_carried(report, 1, planned)
    expect report.text_at("status") == "open"
  })
}

test "a ruling is carried only while the whole line is within the tolerance" with scenarios {
  with_server(() => {
    people = Club()
    path = ruled_and_approved(people, decking_line())
    at_limit = measure(people.ann, path, drilled_at(580))
    expect at_limit.text_at("status") == "open" and at_limit.int_at("checks.1.fall.length") == 573
    for line in [drilled_at(581), vertical([350, 555, 681]), vertical([350, 555, 600, 650])] {
      expect_unruled(measure(people.ann, path, line))
    }

    expect measure(people.ann, path, drilled_at(555)).text_at("status") == "open"
  })
}

test "nothing is carried if the plan had no ruling, or higher ground has ended it" with scenarios {
  with_server(() => {
    people = Club()
    (plan, drilled) = each(
      (short_line(), drilled_at(500)),
      (decking_line(), Line { ..drilled_at(555), start: at(1_000, 1) }),
    )

    expect_unruled(measure(people.ann, ruled_and_approved(people, plan), drilled))
  })
}

test "a measured fall that's no longer flagged is carried no ruling" with scenarios {
  with_server(() => {
    people = Club()
    report = measure(people.ann, ruled_and_approved(people, drilled_at(500)), drilled_at(490))
    expect report.text_at("status") == "open" and ruled_checks(report) == []
  })
}

test "a ruling on the measured fall is shown in place of the carried one" with scenarios {
  with_server(() => {
    people = Club()
    path = ruled_and_approved(people, decking_line())
    planned = people.ann.get(path)
    measured = measure(people.ann, path, drilled_at(555))
    ruled = people.cy.post("{path}/rulings", ruling_on(measured, 1))
    expect ruled.text_at("checks.1.ruling.by.name") == "cy"
    expect ruled.json_at("checks.1.ruling.is_carried") == "false"

    corrected = measure(people.ann, path, drilled_at(556))
    expect_carried(corrected, 1, planned)
    for report in [measured, ruled, corrected] { expect report.text_at("status") == "open" }
  })
}

test "a ruling on one measurement isn't carried to its correction, though it covers the plan's fall"
    with scenarios {
  with_server(() => {
    people = Club()
    Club { ann, bo, .. } = people
    path = ruled_and_approved(people, long_finish(20, 1_212))
    expect ann.get(path).int_at("checks.4.fall.length") == 799 and ruled_checks(ann.get(path)) == []
    measured = measure(ann, path, long_finish(0, 1_212))
    expect measured.int_at("checks.4.fall.length") == 801
    expect bo.post("{path}/rulings", ruling_on(measured, 4)).text_at("status") == "open"

    corrected = measure(ann, path, vertical([370, 500, 700, 870, 1_242]))
    expect corrected.int_at("checks.4.fall.length") == 924
    expect_unruled(corrected)
  })
}

test "a ruling on one measurement doesn't stop the plan's on that stretch from being carried"
    with scenarios {
  with_server(() => {
    people = Club()
    Club { ann, cy, .. } = people
    path = ruled_and_approved(people, long_finish(20, 1_280))
    planned = ann.get(path)
    measured = measure(ann, path, long_finish(5, 1_280))
    expect_carried(measured, 4, planned)
    ruled = cy.post("{path}/rulings", ruling_on(measured, 4))
    expect ruled.text_at("checks.4.ruling.by.name") == "cy"
    expect ruled.json_at("checks.4.ruling.is_carried") == "false"

    power_loss()
    start([])
    corrected = measure(ann, path, long_finish(5, 1_305))
    expect_carried(corrected, 4, planned)
    expect [planned, measured, corrected].map(report => report.int_at("checks.4.fall.length"))
      == [941, 943, 995]
    for report in [measured, ruled, corrected] { expect report.text_at("status") == "open" }
  })
}

test "carrying follows the club's allowances as they are now" with scenarios {
  with_server(() => {
    people = Club()
    path = ruled_and_approved(people, decking_line())
    expect measure(people.ann, path, drilled_at(555)).status() == 200
    for (drilling_tolerance, slack, status) in [
      (4, 50, "has_flagged_falls"),
      (5, 50, "open"),
      (5, 60, "has_flagged_falls"),
      (5, 50, "open"),
    ] {
      allowances = Allowances { ..placeholder_allowances, drilling_tolerance, slack }
      expect people.admin.put("/allowances", json.encode(allowances)).status() == 200
      expect people.ann.get(path).text_at("status") == status
    }
  })
}

test "a ruling is carried to a line that a new neighbor holds back" with scenarios {
  with_server(() => {
    people = Club()
    old_line = vertical([350, 650], 1_153)
    neighbor = people.bo.post("/old-routes", old_route(old_line)).text_at("id")
    path = ruled_and_approved(people, decking_line())
    planned = people.ann.get(path)
    report = measure(people.ann, path, decking_line().with_bolt_at(2, at(1_005, 550)))
    expect report.int_at("checks.1.fall.length") == 512
    expect_carried(report, 1, planned)
    expect_outcome(report, "drilled_off_plan", [neighbor])
  })
}

test "a ruling that races with a corrected measurement leaves the plan's ruling carried"
    with scenarios {
  with_server(() => {
    people = Club()
    path = ruled_and_approved(people, decking_line())
    planned = people.ann.get(path)
    ruling = ruling_on(measure(people.ann, path, drilled_at(555)), 1)
    replies = simulate(only: [], () => tasks.map_index(2, i => match i {
      0 => people.cy.post("{path}/rulings", ruling)
      else => measure(people.ann, path, drilled_at(556))
    }))

    if replies[0].status() != 200 { expect_refusal(replies[0], 409, "no_such_fall") }
    expect_carried(people.ann.get(path), 1, planned)
    expect open_count() == 1
  })
}
