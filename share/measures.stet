// What a moderator can choose from when they act against a member.

pub table Term | label: Str | length: Duration {
  day          | "1 day"    | 24h
  week         | "7 days"   | 168h
  month        | "30 days"  | 720h
}

// How far back a sweep goes.
pub table Span | label: Str          | length: Duration? {
  day          | "The last 24 hours" | 24h
  week         | "The last 7 days"   | 168h
  ever         | "Ever"              | none
}
