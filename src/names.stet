// The rule for the names of runs and protocols, and for the labels of controls.
import error
import json

// A name goes in URLs, in the names of downloads and in the robot's plate map, so it's kept plain.
const name_characters = ascii_set_where(c => c.is_letter() or c.is_digit() or c is '-' | '_')

pub type Name = Text
  where 1 <= it.size <= 64 and it.bytes.all(c => name_characters.has(c)),
    "must be 1 to 64 letters, digits, - or _"

// Refuses a request whose path has a name that can't be saved. `Name.of` doesn't give the message
// above, so this reads the name as JSON, just as a label is read.
pub fn check_name(name: Str) {
  _ = json.decode<Name>(json.quote(name)) catch problem {
    fail error.with_field(error.new_with_cause(400, problem.reason_as_sentence(), :invalid), "name")
  }
}
