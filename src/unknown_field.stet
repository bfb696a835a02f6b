// Picks apart the JSON library's error for a field that it doesn't know, so as to name that field.
import json
import system { unquoted_line }

// `place` is the path of the object that has the field, and is empty for the outermost.
pub data UnknownField { name: Text, place: Text }

UnknownField is Shown {
  fn text(self) -> LogLine {
    name = quoted_line(@name)  // This escapes any control characters.
    place = unquoted_line(if @place.is_empty() { "at the top level" } else { "in {@place}" })
    "the field {name} {place} is unknown. It may be misspelled, or from a newer version."
  }
}

// Returns none if the error is about something else. Only its reason tells the two apart.
pub fn from_error(error: json.Error) -> UnknownField? {
  if not error.reason.starts_with("isn't known") { return none }

  // A name may have dots of its own, but the path for logs has a * where the name begins.
  (parents, _) = error.logged_path().cut('*')
  written = error.path.trim_prefix(parents)

  // A long name has been cut short, perhaps in the middle of an escape.
  name = json.unquote("\"{written}\"") else written
  UnknownField { name, place: parents.trim_suffix(".") }
}
