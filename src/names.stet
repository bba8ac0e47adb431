// What things are called, by programs and by people.
import unicode

const id_characters = ascii_set("abcdefghijklmnopqrstuvwxyz0123456789-")

// Chosen by whoever creates the thing, and safe to put in a path as it is.
pub type Id = Text
  where 1 <= it.size <= 40 and it.skip(0, id_characters) == it.size,
    "must be 1 to 40 lower-case letters, digits or hyphens"

pub type Name = Text
  where it.char_count() <= 100 and not unicode.trim(it).is_empty(),
    "must be 1 to 100 characters, and not blank"
