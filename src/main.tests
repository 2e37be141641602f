// Who can see and do what, across the whole server. Each other subject's scenes have their own
// file, and src/scenes.tests has what they share.
import json
import server/access_test { Customer }
import server/request_search
import server/scenarios { anonymous, power_loss, start }
import server/two_worlds
import ./cliff { Ledge, placeholder_allowances }
import ./club { Club, log_in, sign_up }
import ./drawing { at, runout_line, safe_line, vertical }
import ./scenes {
  gather_approvals, measure, old_route, path_of, propose, ruling_on, shrine, try_line, try_route,
  with_server,
}

// The next two tests find each route by themselves. If one of them can't make a request work, send
// that route one here.
fn set_up_customer(name: Str) -> Customer {
  people = Club("{name}-")
  Club { admin, ann, bo, cy, dao, kham } = people
  expect admin.put("/allowances", json.encode(placeholder_allowances)).status() == 200
  expect kham.post("/closures", shrine).status() == 201

  // This is called for several names on one server, so each gets its own part of the cliff.
  x = 2_000 + 1_000 * ann.get("/routes").int_at("items.size")
  ledge = json.encode(Ledge { name: "Shelf", left: x, right: x, height: 800 })
  for _ in 0..2 { expect bo.post("/ledges", ledge).status() == 201 }

  expect bo.post("/old-routes", old_route(safe_line(x))).status() == 201
  flagged = propose(ann, vertical([450, 550, 700, 850, 1_200], x))
  for i in [0, 3, 4] {
    expect bo.post("{path_of(flagged)}/rulings", ruling_on(flagged, i)).status() == 200
  }

  expect ann.put("{path_of(flagged)}/bolts/1", json.encode(at(x, 400))).status() == 200

  path = path_of(propose(ann, safe_line(x + 500)))
  gather_approvals(people, path)
  expect measure(ann, path, safe_line(x + 500)).text_at("status") == "open"
  expect try_route(kham, path, runout_line()).status() == 200

  stranger = sign_up("{name}-stranger").client
  Customer {
    people: [kham, bo, cy, ann, dao, stranger],
    staff: [admin],
    staff_only: [
      "/members/:id/role",
      "PUT /allowances",
      "DELETE /ledges/:id",
      "DELETE /old-routes/:id",
    ],
    refused: [
      (stranger, "/* except /join /login /logout /healthz /open-routes"),
      (bo, "POST DELETE /closures/*"),
      (ann, "POST DELETE /closures/*"),
    ],
  }
}

test "an account sees the club's records only while it has a role" with scenarios {
  with_server(() => {
    (admin, ann) = (log_in("admin"), sign_up("ann"))
    role_path = "/members/{ann.id}/role"
    expect anonymous().get("/members").status() == 401
    expect ann.client.get("/members").status() == 403
    expect ann.client.put(role_path, `{"role":"bolter"}`).status() == 403

    expect admin.put(role_path, `{"role":"bolter"}`).status() == 200
    expect ann.client.get("/members").text_at("items.1.role") == "bolter"

    expect admin.delete(role_path).status() == 204
    expect ann.client.get("/members").status() == 403
  })
}

test "an admin can't take the village's place" with scenarios {
  with_server(() => {
    admin = log_in("admin")
    id = admin.get("/members").text_at("items.0.id")
    expect admin.put("/members/{id}/role", `{"role":"village"}`).text_at("error") == "is_admin"
  })
}

test "logging out ends a token for good, and logging in gives another" with scenarios {
  with_server(() => {
    ann = Club().ann
    expect ann.post("/logout", "").status() == 204
    expect ann.get("/routes").status() == 401
    power_loss()
    start([])
    expect ann.get("/routes").status() == 401
    expect propose(log_in("ann"), safe_line()).status() == 201
  })
}

test "someone with no role can't tell that a route has been proposed" with scenarios {
  set_time_limit(120s)
  two_worlds.run(with_server, worlds => {
    (people, stranger) = (Club(), sign_up("stranger").client)
    path = path_of(propose(people.ann, safe_line()))
    gather_approvals(people, path)
    expect measure(people.ann, path, safe_line()).text_at("status") == "open"
    proposal = worlds.secretly(
      owner: people.ann,
      outsiders: [stranger, anonymous()],
      () => propose(people.ann, safe_line(1_100)),
    )

    for outsider in [stranger, anonymous()] {
      _ = outsider.put("{path_of(proposal)}/bolts/1", json.encode(at(1_100, 340)))
      _ = outsider.post("/old-routes", old_route(safe_line(1_100)))
      _ = try_line(outsider, safe_line(1_100))
      _ = try_route(outsider, path_of(proposal))
    }

    worlds.also_get(["/open-routes?limit=1"])
  })
}

test "each role is kept to its own requests" with scenarios {
  set_time_limit(5m)
  access_test.run(with_server, set_up_customer, [:shared("/*")])
}

test "no sequence of requests breaks a rule" (seed: request_search.Seed) with scenarios {
  set_time_limit(5m)
  request_search.run(with_server, seed, set_up_customer)
}
