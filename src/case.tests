pub const rude = Wording { title: none, body: "You fool." }
pub const polite = Wording { title: none, body: "I disagree." }

pub fn flag_by(
  flagger_id: Str,
  record: Record = Record {},
  reason: Reason = :spam,
  wording: Wording = rude,
) -> Flag {
  Flag { flagger_id, reason, note: "", wording, record, raised_at: Moment.epoch() }
}

pub fn ruling(verdict: Verdict, moderator_id: Str = "mo") -> Ruling {
  Ruling { moderator_id, verdict, note: "", made_at: Moment.epoch(), wording: rude }
}

fn ruled(verdicts: [Verdict]) -> Case {
  Case { flags: [flag_by("bo")], rulings: verdicts.map(verdict => ruling(verdict)) }
}

test "it takes three newcomers, or two members who have been right twice, to weigh enough" {
  expect not Case { flags: [flag_by("bo"), flag_by("cy")] }.is_heavy()
  expect Case { flags: [flag_by("bo"), flag_by("cy"), flag_by("di")] }.is_heavy()

  proven = Record { upheld: 2 }
  expect Case { flags: [flag_by("bo", proven), flag_by("cy", proven)] }.is_heavy()
  expect not Case { flags: [flag_by("bo", Record { upheld: 5_000 }), flag_by("cy")] }.is_heavy()
}

test "a record counts the ruling that stands in each case, or else a sweep" {
  cases = [ruled([]), ruled([:remove]), ruled([:clear, :keep_edit]), ruled([:remove, :clear])]
  for (is_swept, upheld) in [(false, Size(2)), (true, Size(3))] {
    statuses = cases.map(case => CaseStatus { case, is_swept })
    expect record_from(statuses, "bo") == Record { upheld, rejected: 1 }
  }

  expect record_from([], "bo") == Record {}
}

test "each reason is given once, in an order that isn't the flags'" {
  flags: List<Flag> = [flag_by("bo"), flag_by("cy", reason: :harassment), flag_by("di")]
  expect Case { flags }.reasons() == [:harassment, :spam]
}

test "a rejection clears only the text that was flagged, and only while it stands" {
  expect ruled([:clear]).clears(rude)
  expect not ruled([:clear]).clears(polite)
  expect not ruled([:clear, :remove]).clears(rude)
}
