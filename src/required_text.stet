// The texts that mustn't be blank, and all the refusals of a blank one.
//
// Each is refused in two steps. Its type refuses spaces, wherever a form or a call is read. But the
// types are also what's saved, and an earlier build saved texts of nothing but invisible
// characters, which a stricter type would keep from opening. So the change that saves a new text
// calls its check below, which refuses those too. rules/ says that no change goes without.
import calls
import error
import json { Json }
import unicode
import ../share/spacing
import ./case { Note }

// A form shows the message that follows each `where`.
pub type Title = Text
  where not unicode.trim(it).is_empty() and it.char_count() <= 120,
    "Enter a title of up to 120 characters."

pub type Body = Text
  where not unicode.trim(it).is_empty() and it.char_count() <= 5_000,
    "Write something, in up to 5,000 characters."

pub type StepNote = Text
  where not unicode.trim(it).is_empty() and it.char_count() <= 500,
    "Write a note of up to 500 characters."

pub type UserName = Text
  where not it.is_blank() and it.char_count() <= 100, "Enter a name of up to 100 characters."

const blank_title = message_of<Title>()
const blank_body = message_of<Body>()
const blank_step_note = message_of<StepNote>()
const blank_name = message_of<UserName>()

pub fn check_title(title: Title) { check(title, blank_title, field: "title") }

pub fn check_body(body: Body) { check(body, blank_body, field: "body") }

pub fn check_step_note(note: StepNote) { check(note, blank_step_note, field: "note") }

// Its type allows a blank, since a flag's note and a first ruling's are optional.
pub fn check_reversal_note(note: Note) {
  check(note, "Say why you're reversing the ruling.", field: "note")
}

// A name is saved inside a sign-up, which can only fail with an `error.Error`.
pub fn check_name(name: UserName) {
  if spacing.is_blank(name) { fail error.with_field(error.bad_request(blank_name), "name") }
}

fn check(text: Str, message: error.Sentence, field: Str) {
  if spacing.is_blank(text) { fail calls.invalid("{message}", field) }
}

// A `where` can't share its message with other code, so this gets it by offering an empty text.
fn message_of<T: Json + Owned>() -> error.Sentence {
  _ = json.decode<T>(`""`) catch refusal { return refusal.reason_as_sentence() }
  panic("each of these types refuses an empty text")
}
