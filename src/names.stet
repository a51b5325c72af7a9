// The names that people give to things.
import unicode

// A name that's sent. One that's already stored is a Text, since it may have invisible characters.
pub type Name = Text
  where it.char_count() <= 100 and not unicode.trim(it).is_empty(),
    "must have 1 to 100 characters, and not be blank",
    not it.chars.any(char => is_invisible(char)), "can't have an invisible character"

fn is_invisible(char: Char) -> Bool {
  unicode.category(char) is :control or unicode.is_default_ignorable(char)
}

// Two names with one key are the same name, so a ranking isn't split by how a name was typed.
// Each table's keys are unique, and `refusals.reword` has to list that constraint.
pub fn key(name: Str) -> Text { unicode.name_key(name) }
