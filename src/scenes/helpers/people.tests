// Clients who are signed in.
import json
import server/scenarios { TestClient, as_user }
import ../../main { admin_token }

pub fn with_token(name: Str, token: Str) -> TestClient {
  as_user(name).with_header("authorization", "Bearer {token}")
}

pub fn admin() -> TestClient { with_token("admin", admin_token) }

// Returns the account's id. It has no token yet.
pub fn add_account(by: TestClient, name: Str, role: Str) -> Int {
  by.post("/accounts", json.object().text("name", name).text("role", role).finish()).int_at("id")
}

// Ends the account's last token, and returns a client who holds the new one.
pub fn issue_token(by: TestClient, account: Int) -> TestClient {
  with_token("account {account}", by.post("/accounts/{account}/token", "").text_at("token"))
}

pub fn add_person(name: Str, role: Str) -> TestClient {
  issue_token(admin(), add_account(admin(), name, role))
}
