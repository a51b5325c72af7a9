// The refusals that several routes share.
import error

// Fails with 400 if a field's id found no row. The database would refuse that too, but wouldn't
// name the field.
pub fn check_exists<T>(field: Str, take found: T?) {
  _ = error.check_field(field, found, "doesn't exist")
}

// Words the database's refusal of a duplicate, and leaves other errors as they are. Handlers leave
// duplicates to these constraints, since `on conflict` couldn't catch one that an update makes.
pub fn reword(take e: error.Error) -> error.Error {
  match e.cause {
    :duplicate(
      "line_name_key_key" | "equipment_name_key_key" | "cause_name_key_key" | "plan_named_once"
    ) => error.conflict("That name is taken.", code: "name_taken")
    :duplicate("limit_logged_once") => error.conflict(
      "The same limit is already logged for some of that time.",
      code: "already_logged",
    )
    else => e
  }
}
