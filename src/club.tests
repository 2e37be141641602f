// The people of the scenes in main.tests.
import json
import server/scenarios { TestClient, anonymous, as_user }

pub const admin_settings: List<Text> = ["ADMIN_NAME=admin", "ADMIN_PASSWORD=admin of the crag"]

pub data Account { id: Text, client: TestClient }

pub fn sign_up(name: Str) -> Account {
  reply = anonymous().post("/join", "name={name}&password={name}+of+the+crag", :form)
  Account { id: reply.text_at("id"), client: as_user(name).with_login(reply) }
}

pub fn log_in(name: Str) -> TestClient {
  reply = anonymous().post("/login", "name={name}&password={name}+of+the+crag", :form)
  as_user(name).with_login(reply)
}

pub fn enroll(admin: TestClient, name: Str, role: Str) -> Account {
  account = sign_up(name)
  body = json.object().put("role", role).finish()
  expect admin.put("/members/{account.id}/role", body).status() == 200
  account
}
