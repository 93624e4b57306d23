import system
import server/rules
import ./case { flag_by, polite, rude, ruling }
import ./docket { post_by }
import ./people

// No ruling can leave a post like this now, but an earlier build's data may have one.
test "a saved ruling that kept a respaced text still upholds its flag, and bars that text" {
  respaced = Wording { ..rude, body: "You  fool." }
  var forum = State {}
  forum.posts.insert(1, Post { ..post_by("ann"), wording: respaced })
  forum.cases.insert((1, 1), Case { flags: [flag_by("bo")], rulings: [ruling(:keep_edit)] })
  expect forum.record_of("bo") == Record { upheld: 1 }

  tx = saved_state.fake_tx("ann", Moment.epoch(), 0)
  expect forum.revise_post(tx, 1, Edit.of(respaced, respaced)) == respaced
  expect forum.revise_post(tx, 1, Edit.of(respaced, rude)) fails e
    and "{e}".contains("A moderator upheld flags on that text, so it can't be put back.")
}

test "a case that an earlier build ruled on is reversed by its post's present text" {
  var forum = State {}
  forum.posts.insert(1, Post { ..post_by("ann"), wording: polite })
  forum.cases.insert((1, 1), Case {
    flags: [flag_by("bo"), flag_by("cy", wording: polite)],
    rulings: [Ruling { ..ruling(:clear), wording: none }],
  })

  expect forum.try_ruling(:keep_edit)
  expect forum.record_of("bo").upheld == 1 and forum.record_of("cy").rejected == 1
}

test "a saved post with an invisible title can be flagged, and an edit has to retitle it" {
  untitled = Wording { ..rude, title: "\u{200b}" }
  var forum = State {}
  forum.posts.insert(1, Post { ..post_by("ann"), wording: untitled })
  forum.raise_flag(tx_of("bo"), Seen.of(PostVersion { id: 1, wording: untitled }), :spam, "")
  expect forum.revise_post(tx_of("ann"), 1, Edit.of(untitled, untitled)) == untitled
  reworded = Wording { ..untitled, body: polite.body }
  expect forum.revise_post(tx_of("ann"), 1, Edit.of(untitled, reworded)) fails e
    and "{e}".contains("Enter a title")
  retitled = Wording { ..reworded, title: "Slugs" }
  expect forum.revise_post(tx_of("ann"), 1, Edit.of(untitled, retitled)) == retitled
}

test "a start catches up with the accounts that an earlier build disabled"
    with Fs, Disk, FileInfo, FileControl = system.FakeDisk.new() {
  with saved_state.Store = database.open(store_options) {
    id = database.change(rules.no_caller(), (_, tx) => {
      added = members.add_account(edit tx, "sam@example.com", members.no_password(), database).id
      members.disable(edit tx, added, members.allowed_by_app(), database)
      added
    })

    expect not database.state().disabled.has(id)
    people.copy_disabled_accounts()
    expect database.state().disabled.has(id)
  }
}

// ## Reversals

table Saying | body: Body {
  red        | "Too red."
  spaced_red | "Too\nred."
  green      | "Too green."
  blue       | "Too blue."
}

// The author edits the post, and then a moderator tries a verdict.
type Round { saying: Saying, verdict: Verdict }

fn tx_of(user_id: Str) -> Tx {
  saved_state.fake_tx(user_id, Moment.epoch(), Role.moderator.rank())
}

// The edit may be refused, as when it would put back upheld words.
fn State.try_saying(edit self, saying: Saying) {
  was = @existing_docket(1).post.wording
  _ = @revise_post(tx_of("ann"), 1, Edit.of(was, Wording { ..was, body: saying.body })) fails _
}

fn State.try_ruling(edit self, verdict: Verdict) -> Bool {
  found = @existing_docket(1)
  not (@add_ruling(tx_of("mo"), Seen.of(CaseVersion(found, found.cases[0])), verdict, "") fails _)
}

test "a reversal leaves the records that its verdict would have given at first, whatever is edited" (
  flagged: [Saying; 2],
  first: Round,
  reversals: [Round; 4],
) {
  var forum = State {}
  forum.posts.insert(1, post_by("ann"))
  flaggers = ["bo", "cy"]
  for i, saying in flagged {
    forum.try_saying(saying)
    seen = Seen.of(PostVersion { id: 1, wording: forum.existing_docket(1).post.wording })
    forum.raise_flag(tx_of(flaggers[i]), seen, :spam, "")
  }

  forum.try_saying(first.saying)
  unruled = copy forum
  if not forum.try_ruling(first.verdict) { expect forum.try_ruling(:clear) }
  for Round { saying, verdict } in reversals {
    forum.try_saying(saying)
    if not forum.try_ruling(verdict) { continue }

    // If there was no edit to keep at first, every flag is upheld.
    var direct = copy unruled
    if not direct.try_ruling(verdict) { expect direct.try_ruling(:remove) }
    for id in flaggers { expect forum.record_of(id) == direct.record_of(id) }
  }
}
