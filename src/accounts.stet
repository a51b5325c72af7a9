// Admins add and list accounts, and hand out their tokens.
import error
import json { Json }
import sql { Row }
import server/auth
import server/db { Page, Tx }
import server/http { Created }
import server/row
import server/verbs { Verbs }
import ./access { Admin, Role, Router }
import ./names { Name }
import ./queries { NoFilter, Paging }

pub fn add_routes(edit router: Router) {
  router.change("POST /accounts", add_account)
  router.query("GET /accounts", list_accounts)

  // A token is never stored, so a retry can't be sent the same one. It gets a new one.
  router.change("POST /accounts/:id/token", replace_token, key: :ignored)
}

data NewAccount is Json { name: Name, role: Role }
data Added is Json, Row { id: Int }

fn add_account(admin: Admin, edit tx: Tx, new: NewAccount) -> Created<Added> {
  Created(row.required(tx.execute_one<Added>("""
    insert into {access.editable_accounts(admin)} (name, role) values ({new.name}, {new.role})
    returning *
    """)))
}

data Account is Json, Row { id: Int, name: Text, role: Role, has_token: Bool }

fn list_accounts(
  admin: Admin,
  edit tx: Tx,
  request: http.Request,
  paging: Paging,
) -> Page<Account> {
  queries.validate_list<NoFilter>(request)

  // The first admin's token is a setting, so it has no hash.
  rows: sql.Rows<Account> = """
    select id, name, role, id = {access.admin_id} or token_hash is not null as has_token
    from {access.accounts(admin)}
    """
  tx.page<Account>(rows, "id", paging.page())
}

// The account's last token stops working. `must_change` fails with 404 if no row matches.
fn replace_token(admin: Admin, edit tx: Tx, id: Int) -> http.Response {
  if id == access.admin_id {
    fail error.conflict("Change ADMIN_TOKEN to replace that token.", code: "token_is_a_setting")
  }

  token = auth.new_token()
  tx.must_change(
    "update {access.editable_accounts(admin)} set token_hash = {token.hash} where id = {id}"
  )
  http.json_with_token(201, "token", token)
}
