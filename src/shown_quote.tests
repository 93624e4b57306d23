import test_tabs { css }
import server/scenarios { TestClient, kill, start, wait }
import ./account { joined, signed_in }
import ./flags { all_flag, flag, three_newcomers }
import ./main { Lags, play, race }
import ./moderation { reverse_to, rule_on }
import ./people { invited }
import ./posts { delete_by, new_body, repair_to, revise_to, seen_by, thread_with, version }
import ./required_text { Body }
import ./suspensions { suspend_by }
import ./sweeps { restore_by, sweep_by }
import ./topics { started }

with scenarios

// Replies to a post with a quote of it, and returns the reply's id.
pub fn answer(writer: TestClient, quoted_id: Int, body: Body = "Hm.") -> Int {
  topic_id = seen_by(writer, quoted_id).topic_id
  writer.send(Server.topics.reply(topic_id, body, version(writer, quoted_id).value)).post_id
}

pub fn quote_on(reader: TestClient, reply_id: Int) -> ShownQuote? {
  thread_with(reader, reply_id).quotes.get(reply_id)?.quote
}

fn as_body(text: Str) -> Body { Body.of(text) else panic("it fits") }

test "a quote has its author's name and own words, and outlasts a restart" with test_tabs {
  play(() => {
    (ann, bo, cy) = (joined("ann"), joined("bo"), joined("cy"))
    bos_reply = answer(bo, started(ann, body: "Try copper tape."), "It worked.")
    _ = answer(cy, bos_reply, "Thanks.")
    if each(false, true) {
      kill()
      start([])
    }

    tab = cy.open_tab("/topics/1")
    expect tab.texts(css("#post-2 :is(.quote a, blockquote, .words)"))
      == ["ann wrote", "Try copper tape.", "It worked."]
    expect tab.texts(css("#post-3 :is(.quote a, blockquote, .words)"))
      == ["bo wrote", "It worked.", "Thanks."]
    expect tab.count(css(".quote")) == 2
  })
}

test "a quote has 200 characters, and isn't counted among its reply's" {
  play(() => {
    (ann, bo, snails) = (joined("ann"), joined("bo"), "🐌".repeat(200))
    _ = started(ann, body: as_body(snails))
    _ = ann.send(Server.topics.reply(1, as_body("{snails}🐌")))
    expect quote_on(bo, answer(bo, 1))?.words == snails
    expect quote_on(bo, answer(bo, 2))?.words == "{snails}…"

    longest = as_body("🐌".repeat(5_000))
    expect seen_by(ann, answer(bo, 2, longest)).wording?.body == longest
  })
}

test "a quote keeps its words, and is marked just while the post's body differs" with test_tabs {
  play(() => {
    (ann, bo, cy) = (joined("ann"), joined("bo"), joined("cy"))
    _ = answer(bo, started(ann, body: "Sow in March."))
    revise_to(ann, 1, "Sow in May.")
    _ = answer(cy, 1)
    tab = cy.open_tab("/topics/1")
    quotes = css(".quote .badge, .quote blockquote")
    expect tab.texts(quotes) == ["Edited since", "Sow in March.", "Sow in May."]

    revise_to(ann, 1, "Sow in March.")
    revise_to(bo, 2, "Too early.")
    tab.reload()
    expect tab.texts(quotes) == ["Sow in March.", "Edited since", "Sow in May."]
  })
}

test "an edit past the quoted words marks the quote, and a new title doesn't" {
  play(() => {
    (ann, bo, opening_words) = (joined("ann"), joined("bo"), "a".repeat(200))
    _ = answer(bo, started(ann, body: as_body("{opening_words} Yes.")))
    revise_to(ann, 1, as_body("{opening_words} Yes."), title: "Snails")
    expect quote_on(bo, 2)?.is_edited_since == false
    revise_to(ann, 1, as_body("{opening_words} No."))
    expect quote_on(bo, 2)?.is_edited_since == true
  })
}

test "a reply that races an edit quotes what its writer read, or is refused" (lags: Lags) {
  play(() => {
    (ann, writers) = (joined("ann"), [joined("bo"), joined("cy")])
    read = version(ann, started(ann, body: "Sow in March.")).value
    revision = Server.posts.revise(1, new_body(ann, 1, "Sow in May."))
    statuses = race(3, lags, i => match i {
      0 => ann.post_call(revision)
      else => writers[i - 1].post_call(Server.topics.reply(1, "Too early.", read))
    })

    expect statuses[0] == 200 and statuses.all(it => it is 200 | 400)
    thread = ann.send(Server.topics.thread(1, 1))
    expect thread.posts.size == statuses.count(it => it == 200)
    for reply in thread.posts[1..] {
      quote = thread.quotes.get(reply.id)?.quote
      expect quote?.words == "Sow in March." and quote?.is_edited_since == true
    }
  })
}

// ## Posts that go out of view

test "a quote's words go and come back with its post, and its author keeps them until it's deleted"
    with test_tabs {
  play(() => {
    ((ann, ann_id), crowd, mo) = (invited("ann"), three_newcomers(), signed_in("admin"))
    _ = answer(crowd[0], started(ann, body: "You idiot."))
    revise_to(ann, 1, "You fool.")
    all_flag(crowd, 1)
    expect_quote([crowd[0], mo], ["The quoted post is hidden until a moderator reviews it."])
    rule_on(mo, 1, :remove)
    expect_quote([crowd[0], mo], ["The quoted post was removed by a moderator."])
    expect_quote([ann], ["Edited since", "You idiot."])
    reverse_to(mo, 1, :clear)
    expect_quote([crowd[0], mo], ["Edited since", "You idiot."])

    revise_to(ann, 1, "You idiot.")
    suspend_by(mo, ann_id)
    _ = sweep_by(mo, ann_id)
    expect_quote([crowd[0], mo], ["The quoted post was removed by a moderator."])
    restore_by(mo, ann_id)
    expect_quote([crowd[0], mo], ["You idiot."])
    delete_by(ann, 1)
    expect_quote([ann, crowd[0], mo], ["The quoted post was deleted by its author."])
  })
}

const withheld =
  "The quoted words are withheld, since that post has changed, and it or this reply was flagged."

fn expect_quote(readers: [TestClient], texts: List<Text>) {
  for reader in readers {
    tab = reader.open_tab("/topics/1")
    expect tab.texts(css(".quote a")) == ["ann wrote"]
    expect tab.texts(css(".quote :is(.badge, blockquote, p)")) == texts
    tab.close()
  }
}

test "a repair doesn't bring back a quote of the hidden words, unless they're cleared"
    with test_tabs {
  play(() => {
    (ann, crowd, mo) = (joined("ann"), three_newcomers(), signed_in("admin"))
    _ = answer(crowd[0], started(ann, body: "You idiot."))
    all_flag(crowd, 1)
    repair_to(ann, 1, "I disagree.")
    expect quote_on(mo, answer(crowd[1], 1))?.words == "I disagree."
    delete_by(crowd[1], 3)
    expect_quote([crowd[0]], [withheld])
    rule_on(mo, 1, :keep_edit)
    expect_quote([crowd[0]], [withheld])
    reverse_to(mo, 1, :clear)
    expect_quote([crowd[0]], ["Edited since", "You idiot."])
  })
}

test "a kept edit withholds quotes of each earlier body, apart from one that stands cleared" {
  play(() => {
    (ann, bo, mo) = (joined("ann"), joined("bo"), signed_in("admin"))
    _ = answer(bo, started(ann, body: "Try beer traps."))
    flag(bo, 1)
    rule_on(mo, 1, :clear)
    for body in [Body("You  idiot."), Body("Try  beer traps.")] {
      revise_to(ann, 1, body)
      _ = answer(bo, 1)
    }

    revise_to(ann, 1, "You idiot.", title: "Bo")
    flag(bo, 1)
    revise_to(ann, 1, "I disagree.")
    expect quote_on(bo, 3)?.words == "You  idiot."
    rule_on(mo, 1, :keep_edit, number: 2)
    expect quote_on(bo, 2)?.words == "Try beer traps."
    expect quote_on(bo, 3)?.words is none and quote_on(bo, 4)?.words is none
  })
}

test "a repair of the title alone brings back a quote of the body" {
  play(() => {
    (ann, crowd) = (joined("ann"), three_newcomers())
    _ = answer(crowd[0], started(ann, "Idiots", "Try beer traps."))
    all_flag(crowd, 1)
    repair_to(ann, 1, "Try beer traps.", title: "Slugs")
    expect quote_on(crowd[0], 2)?.words == "Try beer traps."
    rule_on(signed_in("admin"), 1, :keep_edit)
    expect quote_on(crowd[0], 2)?.words == "Try beer traps."
  })
}

test "a quote is only sent with its reply's text" {
  play(() => {
    (ann, crowd, ed) = (joined("ann"), three_newcomers(), joined("ed"))
    all_flag(crowd, answer(ed, started(ann)))
    expect quote_on(ann, 2) is none and quote_on(ed, 2)?.words == "You fool."
    delete_by(ed, 2)
    expect quote_on(ed, 2) is none
  })
}

// ## The reply form

fn quote_button(post_id: Int) -> Text { css("#post-{post_id} button", text: "Quote") }

test "choosing Quote keeps what's typed, and the reply still needs words" with test_tabs {
  play(() => {
    _ = started(joined("ann"), body: "Try copper tape.")
    tab = joined("bo").open_tab("/topics/1")
    tab.type("Your reply", "It worked.")
    tab.click("Quote")
    expect tab.value("Your reply") == "It worked." and tab.is_focused("Your reply")
    expect tab.texts(css(".reply-form blockquote")) == ["Try copper tape."]
    tab.click("Post reply")
    expect tab.texts(css("#post-2 :is(.quote a, blockquote, .words)"))
      == ["ann wrote", "Try copper tape.", "It worked."]
    expect tab.count(css(".reply-form .quote")) == 0 and tab.value("Your reply") == ""

    tab.click(quote_button(1))
    tab.type("Your reply", " ")
    tab.click("Post reply")
    expect tab.is_visible("Write something, in up to 5,000 characters.")
    expect tab.count(css(".post")) == 2
  })
}

test "a reply to a post that has changed is refused until it's quoted again" with test_tabs {
  play(() => {
    ann = joined("ann")
    _ = started(ann, body: "Sow in March.")
    tab = joined("bo").open_tab("/topics/1")
    tab.click("Quote")
    tab.type("Your reply", "Too early.")
    revise_to(ann, 1, "Sow in May.")
    wait(each(0s, 5s))  // The page may have shown the edit by then.
    for _ in 0..2 {
      tab.click("Post reply")
      expect tab.is_visible(
        "The post that you quoted has changed. Quote it again, or drop the quote."
      )
      expect tab.value("Your reply") == "Too early." and tab.count(css(".post")) == 1
    }

    wait(5s)
    tab.click("Quote")
    tab.click("Post reply")
    expect tab.texts(css("#post-2 :is(.badge, blockquote, .words)"))
      == ["Sow in May.", "Too early."]
  })
}

test "a quote can be replaced or dropped, and links to its post's own page" with test_tabs {
  play(() => {
    (ann, (bo, bo_id)) = (joined("ann"), invited("bo"))
    _ = started(ann)
    for number in 2..=35 { _ = ann.send(Server.topics.reply(1, "Post {number}")) }
    tab = bo.open_tab("/topics/1")
    tab.click(quote_button(2))
    tab.click(quote_button(3))
    if each(false, true) { tab.click(css("main nav button", text: "2")) }
    tab.type("Your reply", "Agreed.")
    tab.click("Post reply")
    expect tab.address() == "/topics/1?page=2#post-36"
    expect tab.texts(css("blockquote")) == ["Post 3"]
    tab.click("ann wrote")
    expect tab.address() == "/topics/1?page=1#post-3" and tab.is_visible(css("#post-3"))

    tab.click(quote_button(3))
    tab.click("Drop quote")
    tab.type("Your reply", "Anyway.")
    tab.click("Post reply")
    expect tab.texts(css("#post-37 :is(.quote, .words)")) == ["Anyway."]

    tab.click(quote_button(31))
    tab.type("Your reply", "One more thing.")
    tab.click("Post reply")
    expect tab.attribute(css("#post-38 .quote a"), "href") == "/topics/1?page=2#post-31"

    suspend_by(signed_in("admin"), bo_id)
    wait(5s)
    expect tab.count(css("button", text: "Quote")) == 0
    expect answer(bo, 3) fails e and e.kind is :forbidden
  })
}

test "Quote is only offered on a visible post, in a topic that takes replies" with test_tabs {
  play(() => {
    (ann, crowd) = (joined("ann"), three_newcomers())
    _ = answer(ann, started(ann))
    all_flag(crowd, 1)
    tab = ann.open_tab("/topics/1")
    expect tab.count(quote_button(1)) == 0 and tab.count(quote_button(2)) == 1
    expect ann.open_tab("/my-posts").count(quote_button(2)) == 0
    rule_on(signed_in("admin"), 1, :remove)
    tab.reload()
    expect tab.count(quote_button(2)) == 0
  })
}

test "a chosen quote doesn't follow its writer to another topic" with test_tabs {
  play(() => {
    ann = joined("ann")
    _ = (started(ann), started(ann, "Snails"))
    tab = ann.open_tab("/topics/1")
    tab.click("Quote")
    tab.click("Forum")
    tab.click("Snails")
    expect tab.texts(css("h1")) == ["Snails"] and tab.count(css(".quote")) == 0
  })
}

// ## A case about the reply

fn in_case(moderator: TestClient, reply_id: Int) -> ShownQuote? {
  moderator.send(Server.moderation.case_page(reply_id, 1)).quote?.quote
}

test "a case about a reply shows its quote, and the quoted post has no case" with test_tabs {
  play(() => {
    (ann, bo, mo) = (joined("ann"), joined("bo"), invited("mo", :moderator).0)
    flag(joined("cy"), answer(bo, started(ann, body: "I grow leeks."), "Only a fool would."))
    if each(false, true) { delete_by(bo, 2) }
    tab = mo.open_tab("/cases/2/1")
    exhibit = css(".exhibit :is(a, .badge, blockquote, p)")
    expect tab.texts(exhibit) == ["ann wrote", "I grow leeks.", "Only a fool would."]
    expect tab.attribute("ann wrote", "href") == "/topics/1?page=1#post-1"
    expect mo.send(Server.moderation.queue()).heaviest.map(it => it.post_id) == [2]
    expect in_case(mo, 1) fails e and e.kind is :not_found

    revise_to(ann, 1, "I grow onions.")
    tab.reload()
    expect tab.texts(exhibit)
      == ["ann wrote", "Edited since", "I grow leeks.", "Only a fool would."]
    delete_by(ann, 1)
    tab.reload()
    expect tab.texts(exhibit)
      == ["ann wrote", "Edited since", "I grow leeks.", "Only a fool would."]
  })
}

test "a case has a hidden post's words, and a later one only another member's flagged ones"
    with test_tabs {
  play(() => {
    (ann, crowd, mo) = (invited("ann", :moderator).0, three_newcomers(), signed_in("admin"))
    flag(crowd[1], answer(crowd[0], started(ann, body: "I live at Elm Farm.")))
    revise_to(ann, 1, "You idiot.")
    flag(crowd[1], answer(crowd[0], 1))
    late = answer(crowd[0], 1)
    revise_to(ann, 1, "I live at Oak Farm.")
    unflagged = answer(crowd[0], 1)
    revise_to(ann, 1, "You idiot.")
    all_flag(crowd, 1)
    for moderator in [copy ann, copy mo] {
      expect in_case(moderator, 2)?.words == "I live at Elm Farm."
      expect in_case(moderator, 3)?.words == "You idiot."
    }

    delete_by(ann, 1)
    for id in [late, unflagged] { flag(crowd[1], id) }
    expect in_case(mo, unflagged)?.words is none and in_case(mo, late)?.words == "You idiot."
    expect in_case(ann, unflagged)?.words is none and in_case(ann, late)?.words is none
    expect mo.open_tab("/cases/{unflagged}/1").texts(css(".exhibit .quote p"))
      == ["The quoted post was deleted by its author."]
  })
}

// ## Abuse in a quote

const address: Body = "Bo lives at 4 Elm St."

test "a reply's repair doesn't bring back a quote that its post has dropped, unless it's cleared"
    with test_tabs {
  play(() => {
    (ann, crowd, mo) = (joined("ann"), three_newcomers(), signed_in("admin"))
    _ = answer(ann, started(ann, body: address), "So true.")
    revise_to(ann, 1, "Hello")
    all_flag(crowd, 2)
    repair_to(ann, 2, "Very true.")
    for stage in ["repaired", "kept", "cleared"] {
      if stage == "kept" { rule_on(mo, 2, :keep_edit) }
      if stage == "cleared" { reverse_to(mo, 2, :clear) }
      expect seen_by(crowd[0], 2).wording?.body == "Very true."
      expect_quote(
        [crowd[0]],
        if stage == "cleared" { ["Edited since", address] } else { [withheld] },
      )
      expect quote_on(ann, 2)?.words == address and in_case(mo, 2)?.words == address
    }
  })
}

test "upheld flags on one version of a post withhold a quote of another" {
  play(() => {
    (ann, crowd) = (joined("ann"), three_newcomers())
    _ = answer(ann, started(ann, body: address))
    revise_to(ann, 1, "Bo lives at 4 Elm St!")
    all_flag(crowd, 1)
    repair_to(ann, 1, "Sorry.")
    rule_on(signed_in("admin"), 1, :keep_edit)
    expect quote_on(crowd[0], 2) is some(quote) and quote.words is none
    expect quote_on(crowd[0], answer(crowd[1], 1))?.words == "Sorry."
  })
}

test "a case keeps its quote's words if it was opened before their post was deleted" {
  play(() => {
    ((ann, _), crowd, mo) = (invited("ann", :moderator), three_newcomers(), signed_in("admin"))
    _ = started(ann, body: "Bo is a thief.")
    (first, second, by_di) = (answer(ann, 1), answer(ann, 1), answer(crowd[2], 1))
    revise_to(ann, 1, "Hello")
    for id in [first, by_di] { flag(crowd[0], id) }
    delete_by(ann, 1)
    for id in [second, first] { flag(crowd[1], id) }
    if each(false, true) {
      kill()
      start([])
    }

    expect in_case(mo, first)?.words == "Bo is a thief."
    expect in_case(ann, by_di)?.words == "Bo is a thief."
    expect in_case(mo, second) is some(quote) and quote.words is none
    for reader in [ann, mo] + crowd {
      for id in [first, second] {
        expect quote_on(reader, id) is some(quote) and quote.words is none
      }
    }
  })
}

test "a quote doesn't tell a reply's author of a waiting flag, even once a sweep upholds it" {
  play(() => {
    (ann, (sam, sam_id), mo) = (joined("ann"), invited("sam"), signed_in("admin"))
    _ = answer(sam, started(ann, body: address))
    revise_to(ann, 1, "Hello")
    flag(joined("bo"), 2)
    expect quote_on(sam, 2)?.words == address
    suspend_by(mo, sam_id)
    _ = sweep_by(mo, sam_id)
    expect quote_on(sam, 2)?.words == address
  })
}
