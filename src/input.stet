// What the catalog, the degree and the plan have in common as files that people write.
import json { Json }

// What's wrong with a file, in words for the person who has to mend it.
pub data Invalid { reason: Text }

// A name is shown on one line of the screen or the printout.
pub type Name = Text where is_name(it), "must be one line of text that isn't blank"

fn is_name(text: Str) -> Bool {
  not text.is_blank() and not text.char_list().any(char => char.is_unsafe_to_print())
}

// A misspelled field is refused, since skipping "prerequisite" would drop a rule unnoticed.
pub fn decode<T: Json + Owned>(source: [u8]) -> T {
  json.decode_strict<T>(source) catch e { fail Invalid { reason: "{e}" } }
}
