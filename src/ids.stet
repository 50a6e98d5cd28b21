// The names that the booking system chooses. They're all safe to put in a path.

const id_characters = ascii_set_where(c => c is 'a'..='z' | 'A'..='Z' | '0'..='9' | '-' | '_')

fn is_id(text: Str) -> Bool {
  1 <= text.size <= 64 and text.bytes.all(c => id_characters.has(c))
}

// The id of a hotel, a stay or a guest.
pub type Id = Text where is_id(it), "must be 1 to 64 letters, digits, hyphens or underscores"

// Lower case only, so that "Bath" and "bath" can't become two towns with two averages.
pub type Town = Text
  where is_id(it) and it == it.lower_ascii(),
    "must be 1 to 64 lower-case letters, digits, hyphens or underscores"

expect Id.of("Grand_Hotel-2") is not none
expect Id.of(each("", "a/b", "..", "é", "a".repeat(65))) is none
expect Town.of("Bath") is none
