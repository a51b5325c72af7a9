// Who is calling, and which rows they may reach. Everyone who's signed in may read the plant's
// records, and admins its accounts. A statement can only write a table that it gets from a function
// here, which asks for the role that may.

import error
import json { Json }
import keys
import sql { Row }
import time { TimeOfDay }
import server/auth
import server/db { Tx }
import server/http { SignedIn, Staff }
import server/row_ids { Id }
import server/tables
import server/verbs
import ./losses/slices { Rate }

// ## Callers

// In order of rank, since the library knows a role by its number. Each may do all that those before
// it may.
pub type Role = operator | engineer | admin
pub Role is Json
pub Role is Row

// Who signed in, and with which token. ADMIN_TOKEN isn't stored, so it has no hash.
pub type Identity { account_id: Int, token_hash: [u8; 32]? }
pub type Router = http.Router<Identity>

fn Identity.name(self) -> Text { "{@account_id}" }

// The first migration adds this account, which is an admin.
pub const admin_id = 1

data TokenOwner is Row { id: Int, role: Role }

// The admin's token is a setting. Every other is stored, as its hash.
pub fn sign_in(request: http.SignInRequest, admin_token: keys.Key) -> auth.SignIn<Identity> {
  proof = auth.verify_key("ADMIN_TOKEN", request.bearer(), admin_token) catch e {
    return auth.key_unavailable(e)
  }

  if proof is not none {
    admin = Identity { account_id: admin_id, token_hash: none }
    return auth.by_proof_lookup_with_id(proof, _ => :found(admin, Int(Role.admin)), Identity.name)
  }

  auth.by_hash_with_id(request.bearer(), hash => find_owner(hash), Identity.name)
}

fn find_owner(token_hash: [u8; 32]) -> auth.LookupResult<Identity> {
  owner = Accounts.whole().find_by_token<TokenOwner>("token_hash", token_hash) else return :unknown
  :found(Identity { account_id: owner.id, token_hash }, Int(owner.role))
}

pub type Reader = SignedIn<Identity>

// A write needs one of these. Each has at least that role, and a token that its transaction saw.
pub check Operator { pub readonly account_id: Int, is_engineer: Bool }
pub check Engineer {}
pub check Admin {}

pub Operator is verbs.Caller<Identity> {
  checks = ["token"]
  fn admit(take by: SignedIn<Identity>, _: (), edit tx: Tx) -> Operator {
    check_token(edit tx, by.id)
    Operator { account_id: by.id.account_id, is_engineer: by.role >= Int(Role.engineer) }
  }
}

pub Engineer is verbs.Caller<Identity> {
  checks = ["token"]
  role = Int(Role.engineer)
  fn admit(take by: SignedIn<Identity>, _: (), edit tx: Tx) -> Engineer {
    check_token(edit tx, by.id)
    Engineer {}
  }
}

pub Admin is verbs.Caller<Identity> {
  checks = ["token"]
  fn admit(take by: Staff<Identity>, _: (), edit tx: Tx) -> Admin {
    check_token(edit tx, by.id)
    Admin {}
  }
}

// A caller signs in before their body has arrived, so the token may have been replaced since. This
// takes no lock, or a caller could hold up their own removal by keeping writes going. Transactions
// are serializable, so a write that passes counts as coming before the replacement.
fn check_token(edit tx: Tx, caller: Identity) {
  hash = caller.token_hash else return
  if tx.one<Int>("select id from {Accounts.rows()} where token_hash = {hash}") is none {
    fail error.new(401, "That token has been replaced.")
  }
}

// ## Tables

pub type Accounts {}
Accounts is tables.Shared { name = "account" }

pub fn accounts(_: Admin) -> sql.Rows<Accounts> { Accounts.rows().read_only() }
pub fn editable_accounts(_: Admin) -> sql.Writable<Accounts, sql.Everyone> { Accounts.rows() }

pub type Lines {}
Lines is tables.Shared { name = "line" }

pub Lines is row_ids.Table {
  Key = Int
  fn column() -> row_ids.Column { Lines.whole().ids_in("id") }
}

pub fn lines() -> sql.Rows<Lines> { Lines.rows().read_only() }
pub fn editable_lines(_: Engineer) -> sql.Writable<Lines, sql.Everyone> { Lines.rows() }

// Waits for others who have locked the line. Returns none if there's no such line.
pub fn lock_line(edit tx: Tx, id: Int) -> Int? {
  tx.one<Int>("select id from {Lines.rows()} where id = {id} for no key update")
}

pub type Capacities {}
Capacities is tables.Shared { name = "capacity" }

pub fn capacities() -> sql.Rows<Capacities> { Capacities.rows().read_only() }

pub fn editable_capacities(_: Engineer) -> sql.Writable<Capacities, sql.Everyone> {
  Capacities.rows()
}

pub type EquipmentItems {}
EquipmentItems is tables.Shared { name = "equipment" }

pub EquipmentItems is row_ids.Table {
  Key = Int
  fn column() -> row_ids.Column { EquipmentItems.whole().ids_in("id") }
}

pub fn equipment() -> sql.Rows<EquipmentItems> { EquipmentItems.rows().read_only() }

pub fn editable_equipment(_: Engineer) -> sql.Writable<EquipmentItems, sql.Everyone> {
  EquipmentItems.rows()
}

pub type Causes {}
Causes is tables.Shared { name = "cause" }

pub Causes is row_ids.Table {
  Key = Int
  fn column() -> row_ids.Column { Causes.whole().ids_in("id") }
}

pub fn causes() -> sql.Rows<Causes> { Causes.rows().read_only() }
pub fn editable_causes(_: Engineer) -> sql.Writable<Causes, sql.Everyone> { Causes.rows() }

pub type Limits {}
Limits is tables.Shared { name = "line_limit" }

pub Limits is row_ids.Table {
  Key = Int
  fn column() -> row_ids.Column { Limits.whole().ids_in("id") }
}

pub fn limits() -> sql.Rows<Limits> { Limits.rows().read_only() }
pub fn editable_limits(_: Operator) -> sql.Writable<Limits, sql.Everyone> { Limits.rows() }

pub type Outputs {}
Outputs is tables.Shared { name = "output" }

pub fn outputs() -> sql.Rows<Outputs> { Outputs.rows().read_only() }

// A write that touches `capacity_per_day` also has to pass `check_capacity_change`.
pub fn editable_outputs(_: Operator) -> sql.Writable<Outputs, sql.Everyone> { Outputs.rows() }

// A day's own capacity is what its line is measured against, so only an engineer may add, change or
// remove it. Anyone else fails with 403, which rolls back their transaction.
pub fn check_capacity_change(caller: Operator, before: Rate?, after: Rate?) {
  if after != before and not caller.is_engineer {
    fail error.with_field(
      error.forbidden("Only an engineer may add, change or remove a day's own capacity."),
      "capacity_per_day",
    )
  }
}

pub type Plans {}
Plans is tables.Shared { name = "plan" }

pub Plans is row_ids.Table {
  Key = Int
  fn column() -> row_ids.Column { Plans.whole().ids_in("id") }
}

pub fn plans() -> sql.Rows<Plans> { Plans.rows().read_only() }
pub fn editable_plans(_: Engineer) -> sql.Writable<Plans, sql.Everyone> { Plans.rows() }

pub type PlanJobs {}
PlanJobs is tables.Shared { name = "plan_job" }

pub fn plan_jobs() -> sql.Rows<PlanJobs> { PlanJobs.rows().read_only() }
pub fn editable_plan_jobs(_: Engineer) -> sql.Writable<PlanJobs, sql.Everyone> { PlanJobs.rows() }

pub type PlantClock {}
PlantClock is tables.Shared { name = "plant_clock" }

pub fn plant_clock() -> sql.Rows<PlantClock> { PlantClock.rows().read_only() }

// Does nothing if a clock is already stored. No role may change it, since that would move past
// days.
pub fn store_first_clock(edit tx: Tx, time_zone: Str, day_starts_at: TimeOfDay) {
  tx.execute("""
    insert into {PlantClock.rows()} (time_zone, day_starts_at) values ({time_zone}, {day_starts_at})
    on conflict (is_only_row) do nothing
    """)
}
