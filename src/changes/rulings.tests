import ../case { flag_by, polite, ruling }
import ../docket { post_by }

test "a case that an earlier build ruled on is reversed by its post's present text" {
  var forum = State {}
  forum.posts.insert(1, Post { ..post_by("ann"), wording: polite })
  forum.cases.insert((1, 1), Case {
    flags: [flag_by("bo"), flag_by("cy", wording: polite)],
    rulings: [Ruling { ..ruling(:clear), wording: none }],
  })

  expect forum.try_ruling(:keep_edit)
  expect forum.record_of("bo").upheld == 1 and forum.record_of("cy").rejected == 1
}

// ## Reversals

table Saying | body: Body {
  red        | "Too red."
  spaced_red | "Too\nred."
  green      | "Too green."
  blue       | "Too blue."
}

// The author edits the post, and then a moderator tries a verdict.
type Round { saying: Saying, verdict: Verdict }

// The edit may be refused, as when it would put back upheld words.
fn State.try_saying(edit self, saying: Saying) {
  was = @existing_docket(1).post.wording
  _ = @revise_post(tx_of("ann"), 1, Edit.of(was, Wording { ..was, body: saying.body })) fails _
}

fn State.try_ruling(edit self, verdict: Verdict) -> Bool {
  found = @existing_docket(1)
  not (@add_ruling(tx_of("mo"), Seen.of(CaseVersion(found, found.cases[0])), verdict, "") fails _)
}

test "a reversal leaves the records that its verdict would have given at first, whatever is edited" (
  flagged: [Saying; 2],
  first: Round,
  reversals: [Round; 4],
) {
  var forum = State {}
  forum.posts.insert(1, post_by("ann"))
  flaggers = ["bo", "cy"]
  for i, saying in flagged {
    forum.try_saying(saying)
    seen = Seen.of(PostVersion { id: 1, wording: forum.existing_docket(1).post.wording })
    forum.raise_flag(tx_of(flaggers[i]), seen, :spam, "")
  }

  forum.try_saying(first.saying)
  unruled = copy forum
  if not forum.try_ruling(first.verdict) { expect forum.try_ruling(:clear) }
  for Round { saying, verdict } in reversals {
    forum.try_saying(saying)
    if not forum.try_ruling(verdict) { continue }

    // If there was no edit to keep at first, every flag is upheld.
    var direct = copy unruled
    if not direct.try_ruling(verdict) { expect direct.try_ruling(:remove) }
    for id in flaggers { expect forum.record_of(id) == direct.record_of(id) }
  }
}
