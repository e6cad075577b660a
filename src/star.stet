// The person whose poster it is.
import unicode

pub type Star { pub readonly name: Text }

// Spaces are treated as they are in an event.
pub fn named(name: Str) -> Star? {
  if not 1 <= unicode.trim(name).char_count() <= 60 { return none }
  Star { name: unicode.words(name).join(" ") }
}
