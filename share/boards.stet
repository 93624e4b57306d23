// Each topic is on one board.

pub table Board | label: Str {
  general       | "General"
  questions     | "Questions"
  show_and_tell | "Show and tell"
  meta          | "About the forum"
}
