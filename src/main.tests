// These tests run the real server on a simulated network, disk and clock.
import server/access_test { Customer }
import server/request_search
import server/scenarios { anonymous }
import ./club { admin_settings, Club, enroll, log_in, sign_up }

fn with_server(scene: fn()) { scenarios.run(main, settings: admin_settings, scene) }

test "an account sees the club's records only while it has a role" with scenarios {
  with_server(() => {
    (admin, ann) = (log_in("admin"), sign_up("ann"))
    role_path = "/members/{ann.id}/role"
    expect anonymous().get("/members").status() == 401
    expect ann.client.get("/members").status() == 403
    expect ann.client.put(role_path, `{"role":"bolter"}`).status() == 403

    expect admin.put(role_path, `{"role":"bolter"}`).status() == 200
    expect ann.client.get("/members").text_at("items.1.role") == "bolter"

    expect admin.delete(role_path).status() == 204
    expect ann.client.get("/members").status() == 403
  })
}

test "an admin can't take the village's place" with scenarios {
  with_server(() => {
    admin = log_in("admin")
    id = admin.get("/members").text_at("items.0.id")
    expect admin.put("/members/{id}/role", `{"role":"village"}`).text_at("error") == "is_admin"
  })
}

const shrine = `{"area":{"left":900,"right":1100,"bottom":700,"top":720},"reason":"A shrine"}`

test "only the village closes an area, and only the village reopens it" with scenarios {
  with_server(() => {
    Club { admin, ann, bo, kham, .. } = Club()
    id = kham.post("/closures", shrine).text_at("id")
    for other in [admin, ann, bo] {
      expect other.post("/closures", shrine).status() == 403
      expect other.delete("/closures/{id}").status() == 403
    }

    expect kham.post("/closures", shrine.replace("1100", "800")).status() == 400
    expect ann.get("/closures").text_at("items.0.by.name") == "kham"
    expect kham.delete("/closures/{id}").status() == 204
    expect ann.get("/closures").int_at("items.size") == 0
  })
}

const shelf = `{"name":"Shelf","left":900,"right":1100,"height":900}`

test "a bolter draws a ledge, and only an admin erases it" with scenarios {
  with_server(() => {
    Club { admin, ann, bo, .. } = Club()
    expect ann.post("/ledges", shelf).status() == 403
    expect bo.post("/ledges", shelf.replace("1100", "899")).status() == 400
    id = bo.post("/ledges", shelf).text_at("id")
    expect ann.get("/ledges").int_at("items.0.height") == 900
    expect bo.delete("/ledges/{id}").status() == 403
    expect admin.delete("/ledges/{id}").status() == 204
    expect ann.get("/ledges").int_at("items.size") == 0
  })
}

test "an admin sets the club's allowances" with scenarios {
  with_server(() => {
    Club { admin, bo, .. } = Club()
    looser = bo.get("/allowances").body.replace(`"slack":50`, `"slack":75`)
    expect bo.put("/allowances", looser).status() == 403
    expect admin.put("/allowances", looser.replace("75", "-1")).status() == 400
    expect admin.put("/allowances", looser).status() == 200
    expect bo.get("/allowances").int_at("slack") == 75
  })
}

// The next two tests find each route by themselves. If one of them can't make a request work, send
// that route one here.
fn set_up_customer(name: Str) -> Customer {
  Club { admin, ann, bo, kham, .. } = Club("{name}-")
  expect kham.post("/closures", shrine).status() == 201
  expect bo.post("/ledges", shelf).status() == 201
  stranger = sign_up("{name}-stranger").client
  Customer {
    people: [kham, bo, ann, stranger],
    staff: [admin],
    staff_only: ["/members/:id/role", "PUT /allowances", "DELETE /ledges/:id"],
    refused: [
      (stranger, "/* except /join /login /logout /healthz"),
      (bo, "POST DELETE /closures/*"),
      (ann, "POST DELETE /closures/*"),
    ],
  }
}

test "each role is kept to its own requests" with scenarios {
  set_time_limit(5m)
  access_test.run(with_server, set_up_customer, [:shared("/*")])
}

test "no sequence of requests breaks a rule" (seed: request_search.Seed) with scenarios {
  request_search.run(with_server, seed, set_up_customer)
}
