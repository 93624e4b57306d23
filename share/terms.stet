// The words that the server and the page both use for flags and rulings.

pub table Reason | label: Str         | rule: Str {
  harassment     | "Harassment"       | "It insults, threatens or hounds someone."
  hate           | "Hate"             | "It demeans people for who they are."
  spam           | "Spam"             | "It advertises, scams or floods the forum."
  privacy        | "Private details"  | "It shares someone's details without their consent."
  explicit       | "Explicit content" | "It's sexual or graphically violent."
  other          | "Other abuse"      | "It harms the forum or its members in some other way."
}

// `keep_edit` upholds flags on a text that its author has since put right.
pub table Verdict | upholds: Bool | label: Str {
  remove          | true          | "Upheld, post removed"
  keep_edit       | true          | "Upheld, edit kept"
  clear           | false         | "Rejected, text cleared"
}

// Members can only read someone else's post while it's `visible`.
pub type Standing = visible | hidden | removed | deleted
