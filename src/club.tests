// The people who appear in the tests.
import json
import server/scenarios { anonymous, as_user, TestClient }
import ./route { Step, Verdict }
import ./signature { Signature }

pub const admin_settings: List<Text> = ["ADMIN_NAME=admin", "ADMIN_PASSWORD=admin of the crag"]

pub data Account { id: Text, client: TestClient }

pub fn sign_up(name: Str) -> Account {
  reply = anonymous().post("/join", "name={name}&password={name}+of+the+crag", :form)
  Account { id: reply.text_at("id"), client: as_user(name).with_login(reply) }
}

pub fn log_in(name: Str) -> TestClient {
  reply = anonymous().post("/login", "name={name}&password={name}+of+the+crag", :form)
  as_user(name).with_login(reply)
}

pub fn enroll(admin: TestClient, name: Str, role: Str) -> Account {
  account = sign_up(name)
  body = json.object().put("role", role).finish()
  expect admin.put("/members/{account.id}/role", body).status() == 200
  account
}

// Ann and Dao are volunteers, Bo and Cy are experienced bolters, and Kham speaks for the village.
pub data Club {
  admin: TestClient,
  ann: TestClient,
  bo: TestClient,
  cy: TestClient,
  dao: TestClient,
  kham: TestClient,
}

pub fn Club.new(prefix: Str = "") -> Club {
  admin = log_in("admin")
  Club {
    admin,
    ann: enroll(admin, "{prefix}ann", "volunteer").client,
    bo: enroll(admin, "{prefix}bo", "bolter").client,
    cy: enroll(admin, "{prefix}cy", "bolter").client,
    dao: enroll(admin, "{prefix}dao", "volunteer").client,
    kham: enroll(admin, "{prefix}kham", "village").client,
  }
}

pub fn signed(name: Str) -> Signature { Signature { member: name, name, at: Moment.epoch() } }

// Who takes which step to approve a revision, once its falls are settled.
pub fn approvals(revision: Int) -> List<(Text, Step)> {
  yes = Verdict { revision, approves: true }
  [("kham", :consent(yes)), ("bo", :review(yes)), ("cy", :review(yes)), ("dao", :test_climb(yes))]
}
