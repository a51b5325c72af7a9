// Who is calling, and which rows they may reach. Everyone who's signed in may read the plant's
// records. A statement can only write a table that it gets from a function here, which asks for the
// role that may.

import json { Json }
import keys
import sql { Row }
import server/auth
import server/http { SignedIn, Staff }
import server/row_ids { Id }
import server/tables
import server/verbs

// ## Callers

// In order of rank, since the library knows a role by its number. Each may do all that those before
// it may.
pub type Role = operator | engineer | admin
pub Role is Json
pub Role is Row

const engineer_rank = 1  // A type needs the number itself.
expect engineer_rank == Int(Role.engineer)

pub type Operator = SignedIn<Text>
pub type Engineer = verbs.HasRole<Text, engineer_rank>
pub type Admin = Staff<Text>

// The first migration adds this account, which is an admin.
const admin_id: Str = "1"

data TokenOwner is Row { id: Int, role: Role }

// The admin's token is a setting. Every other is stored, as its hash.
pub fn sign_in(request: http.SignInRequest, admin_token: keys.Key) -> auth.SignIn<Text> {
  proof = auth.verify_key("ADMIN_TOKEN", request.bearer(), admin_token) catch e {
    return auth.key_unavailable(e)
  }

  if proof is not none {
    return auth.by_proof_lookup(proof, _ => :found(copy admin_id, Int(Role.admin)))
  }

  auth.by_hash(request.bearer(), hash => {
    owner = Accounts.whole().find_by_token<TokenOwner>("token_hash", hash) else return :unknown
    :found("{owner.id}", Int(owner.role))
  })
}

pub fn account_id(caller: Operator) -> Int {
  caller.id.to_int() else panic("sign_in names each caller by their account's id")
}

// ## Tables

pub type Accounts {}

Accounts is tables.OfMember {
  name = "account"
  member_column = "id"
}

pub fn editable_accounts(admin: Admin) -> sql.Writable<Accounts, sql.Everyone> {
  Accounts.whole().for_staff(admin)
}

pub type Lines {}
Lines is tables.Shared { name = "line" }

pub Lines is row_ids.Table {
  Key = Int
  fn column() -> row_ids.Column { Lines.whole().ids_in("id") }
}

pub fn lines() -> sql.Rows<Lines> { Lines.rows().read_only() }
pub fn editable_lines(_: Engineer) -> sql.Writable<Lines, sql.Everyone> { Lines.rows() }

pub type Capacities {}
Capacities is tables.Shared { name = "capacity" }

pub fn capacities() -> sql.Rows<Capacities> { Capacities.rows().read_only() }

pub fn editable_capacities(_: Engineer) -> sql.Writable<Capacities, sql.Everyone> {
  Capacities.rows()
}

pub type EquipmentItems {}
EquipmentItems is tables.Shared { name = "equipment" }

pub EquipmentItems is row_ids.Table {
  Key = Int
  fn column() -> row_ids.Column { EquipmentItems.whole().ids_in("id") }
}

pub fn equipment() -> sql.Rows<EquipmentItems> { EquipmentItems.rows().read_only() }

pub fn editable_equipment(_: Engineer) -> sql.Writable<EquipmentItems, sql.Everyone> {
  EquipmentItems.rows()
}

pub type Causes {}
Causes is tables.Shared { name = "cause" }

pub Causes is row_ids.Table {
  Key = Int
  fn column() -> row_ids.Column { Causes.whole().ids_in("id") }
}

pub fn causes() -> sql.Rows<Causes> { Causes.rows().read_only() }
pub fn editable_causes(_: Engineer) -> sql.Writable<Causes, sql.Everyone> { Causes.rows() }

pub type Limits {}
Limits is tables.Shared { name = "line_limit" }

pub Limits is row_ids.Table {
  Key = Int
  fn column() -> row_ids.Column { Limits.whole().ids_in("id") }
}

pub fn limits() -> sql.Rows<Limits> { Limits.rows().read_only() }
pub fn editable_limits(_: Operator) -> sql.Writable<Limits, sql.Everyone> { Limits.rows() }

pub type Outputs {}
Outputs is tables.Shared { name = "output" }

pub fn outputs() -> sql.Rows<Outputs> { Outputs.rows().read_only() }
pub fn editable_outputs(_: Operator) -> sql.Writable<Outputs, sql.Everyone> { Outputs.rows() }
