import ../case { flag_by, polite, rude, ruling }
import ../docket { post_by }

// No ruling can leave a post like this now, but an earlier build's data may have one.
test "a saved ruling that kept a respaced text still upholds its flag, and bars that text" {
  respaced = Wording { ..rude, body: "You  fool." }
  var forum = State {}
  forum.posts.insert(1, Post { ..post_by("ann"), wording: respaced })
  forum.cases.insert((1, 1), Case { flags: [flag_by("bo")], rulings: [ruling(:keep_edit)] })
  expect forum.record_of("bo") == Record { upheld: 1 }

  tx = saved_state.fake_tx("ann", Moment.epoch(), 0)
  expect forum.revise_post(tx, 1, Edit.of(respaced, respaced)) == respaced
  expect forum.revise_post(tx, 1, Edit.of(respaced, rude)) fails e
    and "{e}".contains("A moderator upheld flags on that text, so it can't be put back.")
}

test "a saved post with an invisible title can be flagged, and an edit has to retitle it" {
  untitled = Wording { ..rude, title: "\u{200b}" }
  var forum = State {}
  forum.posts.insert(1, Post { ..post_by("ann"), wording: untitled })
  forum.raise_flag(tx_of("bo"), Seen.of(PostVersion { id: 1, wording: untitled }), :spam, "")
  expect forum.revise_post(tx_of("ann"), 1, Edit.of(untitled, untitled)) == untitled
  reworded = Wording { ..untitled, body: polite.body }
  expect forum.revise_post(tx_of("ann"), 1, Edit.of(untitled, reworded)) fails e
    and "{e}".contains("Enter a title")
  retitled = Wording { ..reworded, title: "Slugs" }
  expect forum.revise_post(tx_of("ann"), 1, Edit.of(untitled, retitled)) == retitled
}
