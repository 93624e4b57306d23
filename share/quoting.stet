// How much of a post a quote shows, both in a reply and in the form that it's written in.

pub const quoted_chars = 200

pub fn opening(body: Str) -> Text {
  claim result == if body.char_count() <= 200 { Text(body) } else { "{body.first_chars(200)}…" }

  if body.char_count() <= quoted_chars { body } else { "{body.first_chars(quoted_chars)}…" }
}
