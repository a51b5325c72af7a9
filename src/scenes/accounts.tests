// Accounts, and the tokens that sign in to them.
import sql
import server/scenarios { anonymous, set_peer, wait }
import ../main { migrations_before, with_server }
import ./helpers/people { add_person, admin, issue_token, with_token }
import ./helpers/plant { named }

with main

test "only admins hand out tokens, and a new token ends the last one" {
  with_server(() => {
    eve = add_person("eve", "engineer")
    expect eve.post("/lines", named("Train 1")).status() == 201
    expect eve.post("/accounts", `{"name":"mal","role":"admin"}`).status() == 403
    expect eve.post("/accounts/2/token", "").status() == 403
    expect admin().post("/accounts/2/token", "").status() == 201
    expect eve.post("/lines", named("Train 2")).status() == 401
  })
}

test "a new token is for one account, and carries that account's role" {
  with_server(() => {
    (olga, ada, eve) =
      (add_person("olga", "operator"), add_person("ada", "admin"), add_person("eve", "engineer"))
    renewed = issue_token(ada, 2)
    expect olga.get("/lines").status() == 401 and renewed.get("/lines").status() == 200
    expect renewed.post("/lines", named("Train 1")).status() == 403
    expect ada.post("/lines", named("Train 1")).status() == 201
    expect eve.post("/lines", named("Train 2")).status() == 201
  })
}

test "admins list the accounts, and see which have a token" {
  with_server(() => {
    first = `{"id":1,"name":"admin","role":"admin","has_token":true}`
    expect admin().post("/accounts", `{"name":"Ann","role":"engineer"}`).status() == 201
    expect admin().get("/accounts").json_at("items")
      == "[{first}," + `{"id":2,"name":"Ann","role":"engineer","has_token":false}]`

    ann = issue_token(admin(), 2)
    (olga, ada) = (add_person("olga", "operator"), add_person("ada", "admin"))
    page = ada.get("/accounts?limit=2")
    expect page.json_at("items")
      == "[{first}," + `{"id":2,"name":"Ann","role":"engineer","has_token":true}]`
    expect ada.get("/accounts?after={page.text_at("next")}").text_at("items.0.name") == "olga"

    for client in [ann, olga] { expect client.get("/accounts").status() == 403 }
  })
}

test "the first admin can't be given a token that would outlast a change of ADMIN_TOKEN" {
  with_server(() => {
    refused = admin().post("/accounts/1/token", "")
    expect refused.status() == 409 and refused.text_at("code") == "token_is_a_setting"
  })
}

test "an upgrade ends a token that was stored for the first admin, and nobody else's" {
  earlier = migrations_before("add constraint first_admin_has_no_stored_token")
  tokens: Sql = """
    insert into account (name, role) values ('ada', 'admin');
    update account set token_hash = sha256(name::bytea)
    """
  with_server(migrations: earlier, inserts: [tokens], () => {
    expect with_token("admin", "admin").get("/lines").status() == 401
    expect with_token("ada", "ada").get("/lines").status() == 200
    expect admin().get("/lines").status() == 200
  })
}

test "while the database is down, a token is neither accepted nor called wrong" {
  with_server(() => {
    eve = add_person("eve", "engineer")
    set_peer("sql", :down)
    expect eve.post("/lines", named("Train 1")).status() == 503
    expect eve.get("/months/2026-02").status() == 503
    expect anonymous().get("/healthz").status() == 200

    set_peer("sql", :ok)
    wait(1m)
    expect eve.post("/lines", named("Train 1")).status() == 201
  })
}
