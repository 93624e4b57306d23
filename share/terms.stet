// The words that the server and the page both use for flags and rulings.

pub table Reason | label: Str         | rule: Str {
  harassment     | "Harassment"       | "It insults, threatens or hounds someone."
  hate           | "Hate"             | "It demeans people for who they are."
  spam           | "Spam"             | "It advertises, scams or floods the forum."
  privacy        | "Private details"  | "It shares someone's details without their consent."
  explicit       | "Explicit content" | "It's sexual or graphically violent."
  other          | "Other abuse"      | "It harms the forum or its members in some other way."
}

// `keep_edit` leaves an edited post as it is, and upholds the flags on its other texts. It rejects
// those on the text that the post had at the case's first ruling, unless all were on that. In a
// reversal, the post may no longer have that text. A verdict alone doesn't give a flag's outcome.
pub table Verdict | label: Str {
  remove          | "Upheld, post removed"
  keep_edit       | "Upheld, edit kept"
  clear           | "Rejected, text cleared"
}

pub type FlagOutcome = waiting | upheld | rejected

// Members can only read someone else's post while it's `visible`.
pub type Standing = visible | hidden | removed | deleted
