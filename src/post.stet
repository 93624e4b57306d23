// Posts and topics, as they're saved.
import unicode
import ../share/boards { Board }
import ../share/spacing
import ./required_text { Body, Title }

const excerpt_bytes = 160
const quick_edits = 10

// All that an author wrote in a post. Only a topic's first post has a title, which is kept here so
// that it's flagged, hidden and cleared along with the body.
pub data Wording { title: Title?, body: Body }

pub fn Wording.whole_text(self) -> Text { "{@title else ""} {@body}" }

// The start of the body, on one line.
pub fn Wording.excerpt(self) -> Text {
  line = unicode.words(@body).join(" ")
  if line.size <= excerpt_bytes { line } else { "{line.first_bytes(excerpt_bytes).trim()}…" }
}

pub fn Wording.has_same_words(self, other: Wording) -> Bool {
  spacing.squeezed(@title else "") == spacing.squeezed(other.title else "")
    and spacing.squeezed(@body) == spacing.squeezed(other.body)
}

pub fn Wording.check_not_blank(self) {
  claim fails == @has_blank_part()

  if @title is some(title) { required_text.check_title(title) }
  required_text.check_body(@body)
}

pub spec fn Wording.has_blank_part(self) -> Bool {
  spacing.is_blank(@body) or (@title is some(title) and spacing.is_blank(title))
}

// `last_post_id` is the last post that was added, even if that's no longer shown.
pub data Topic { board: Board, last_post_id: Int }

// How often a post's text has changed, apart from its repair, and when it last did.
pub data Revisions { count: Int = 0, last_at: Moment = Moment.epoch() }

// A post that never stopped changing could never be flagged or ruled on.
pub fn Revisions.allow_another(self, now: Moment) -> Bool {
  @count < quick_edits or now - @last_at >= 1m
}

// The post that a reply answers, and all that its body said at the time. Only the start is shown,
// but an edit to any of it has to be noticed.
pub data Quote { post_id: Int, body: Body }

pub data Post {
  topic_id: Int,
  author_id: Text,
  wording: Wording,
  written_at: Moment,
  is_edited: Bool = false,
  repaired_case: Int? = none,  // the number of the case that its one repair answered
  is_deleted: Bool = false,
  revisions: Revisions = Revisions {},
  quote: Quote? = none,
}
