import test_tabs { css }
import server/scenarios { TestClient, wait }
import ./account { joined, signed_in }
import ./flags { all_flag, flag, three_newcomers }
import ./main { Lags, play, race }
import ./moderation { file_on, reverse_to, rule_on }
import ./required_text { Body, Title }
import ./shown_post { ShownPost }
import ./topics { Thread, started, titles }

with scenarios

// ## Getting at a post
// These take any post's id, whether it's a topic's first post or a reply on any page.

// The page that has the post. No call says which topic a reply is in, so this tries each in turn.
pub fn thread_with(reader: TestClient, id: Int) -> Thread {
  for topic_id in reverse 1..=id {
    var page = 1
    loop {
      thread = reader.send(Server.topics.thread(topic_id, page)) catch refusal {
        if refusal.kind is :not_found { break }
        fail refusal
      }

      if thread.posts.any(it => it.id == id) { return thread }
      if page == thread.page_count { break }
      page += 1
    }
  }

  panic("there's no such post")
}

pub fn seen_by(reader: TestClient, id: Int) -> ShownPost {
  thread_with(reader, id).posts.first_where(it => it.id == id) else panic("it's on that page")
}

pub fn version(reader: TestClient, id: Int) -> Seen<PostVersion> {
  Seen.of(PostVersion { id, wording: seen_by(reader, id).wording else panic("they can't read it") })
}

// An edit that keeps the post's title, unless it's given another.
pub fn new_body(author: TestClient, id: Int, body: Body, title: Title? = none) -> Edit<Wording> {
  was = version(author, id).value.wording
  Edit.of(was, Wording { title: title else was.title, body })
}

pub fn revise_to(author: TestClient, id: Int, body: Body, title: Title? = none) {
  _ = author.send(Server.posts.revise(id, new_body(author, id, body, title)))
}

pub fn repair_to(author: TestClient, id: Int, body: Body, title: Title? = none) {
  _ = author.send(Server.posts.repair(id, new_body(author, id, body, title)))
}

pub fn delete_by(author: TestClient, id: Int) {
  author.send(Server.posts.delete(version(author, id)))
}

// ## Edits and deletions

test "only its author can edit or delete a post, and not even an admin" {
  play(() => {
    (ann, other) =
      (joined("ann"), if each(true, false) { joined("bo") } else { signed_in("admin") })
    id = started(ann)
    expect not seen_by(other, id).actions.any(action => action is :revise | :delete)
    expect revise_to(other, id, "Mine now.") fails e and e.kind is :forbidden
    expect delete_by(other, id) fails e and e.message == "Only its author can change a post."
  })
}

test "a screen that's out of date can't overwrite or delete a newer edit" {
  play(() => {
    ann = joined("ann")
    id = started(ann)
    (stale_edit, stale_version) = (new_body(ann, id, "From my phone."), version(ann, id))
    revise_to(ann, id, "From my laptop.")
    expect ann.send(Server.posts.revise(id, stale_edit)) fails e and e.code == "changed_elsewhere"
    expect ann.send(Server.posts.delete(stale_version)) fails e and e.code == "changed_elsewhere"
  })
}

test "an edit can't take a topic's title away" {
  play(() => {
    ann = joined("ann")
    was = version(ann, started(ann)).value.wording
    expect ann.send(Server.posts.revise(1, Edit.of(was, Wording { ..was, title: none }))) fails e
      and e.message.contains("needs a title")
  })
}

test "a deleted topic is only listed if it has replies" {
  play(() => {
    (ann, bo) = (joined("ann"), joined("bo"))
    ids = [started(ann, "Slugs"), started(ann, "Snails")]
    _ = bo.send(Server.topics.reply(ids[0], "Try copper tape."))
    for id in ids { delete_by(ann, id) }
    expect titles(bo) == ["Deleted topic"] and titles(ann, "slugs").is_empty()
  })
}

test "a deleted text is shown to nobody, and a moderator sees only the version that was flagged" {
  play(() => {
    (ann, bo, mo) = (joined("ann"), joined("bo"), signed_in("admin"))
    flag(bo, started(ann))
    revise_to(ann, 1, "Call me on 555 0100.")
    delete_by(ann, 1)
    for reader in [ann, bo, copy mo] { expect seen_by(reader, 1).wording is none }
    file = file_on(mo, 1)
    expect file.version.wording_now is none
    expect file.flagged_texts.map(it => Text(it.body)) == ["You fool."]
  })
}

test "an author edits a post, and then deletes it" with test_tabs {
  play(() => {
    ann = joined("ann")
    tab = ann.open_tab("/topics/{started(ann)}")
    tab.click("Edit")
    tab.type("Title", "Snails")
    tab.type("Your post", "My mistake.")
    tab.click("Save")
    expect tab.texts(css("h1, .words")) == ["Snails", "My mistake."] and tab.is_visible("edited")
    tab.click("Delete")
    tab.click("Delete post")
    expect tab.texts(css("h1, .words, .absence")) == ["Deleted topic", "Deleted by its author."]
  })
}

test "an eleventh edit waits a minute, and its author keeps what they typed" with test_tabs {
  play(() => {
    ann = joined("ann")
    id = started(ann)
    for number in 1..=10 { revise_to(ann, id, "Draft {number}") }
    revise_to(ann, id, "Draft 10")
    tab = ann.open_tab("/topics/1")
    tab.click("Edit")
    tab.type("Your post", "Draft 11")
    wait(55s)
    tab.click("Save")
    expect tab.is_visible("You've edited this post many times. Wait a minute, and save it again.")
    wait(5s)
    tab.click("Save")
    expect tab.texts(css(".words")) == ["Draft 11"]
    expect revise_to(ann, id, "Draft 12") fails e and e.message.contains("Wait a minute")

    // A repair and a deletion don't have to wait.
    all_flag(three_newcomers(), id)
    repair_to(ann, id, "Sorry.")
    delete_by(ann, id)
  })
}

// ## Repairs

test "only a hidden post can be repaired, only by its author, and only by changing its words" {
  play(() => {
    (ann, crowd) = (joined("ann"), three_newcomers())
    id = started(ann)
    all_flag(crowd[..2], id)
    expect seen_by(ann, id).notices.is_empty()
    expect repair_to(ann, id, "I disagree.") fails e and e.message.contains("isn't hidden")
    flag(crowd[2], id)
    expect seen_by(ann, id).actions == [:repair, :delete]
      and seen_by(crowd[0], id).notices.is_empty()
    expect revise_to(ann, id, "I disagree.") fails e and e.message.contains("only be repaired")
    expect repair_to(ann, id, " You\n fool. ") fails e and e.message.contains("has to change")
    expect repair_to(ann, id, "You\u{a0}fool.") fails e and e.message.contains("has to change")
    expect crowd[0].send(Server.posts.repair(id, new_body(ann, id, "Sorry."))) fails e
      and e.kind is :forbidden
  })
}

test "a repair brings a post back once, and it stays hidden the second time" {
  play(() => {
    (ann, crowd) = (joined("ann"), three_newcomers())
    id = started(ann)
    all_flag(crowd, id)
    repair_to(ann, id, "You utter fool.")
    expect seen_by(crowd[0], id).wording?.body == "You utter fool."
    expect revise_to(ann, id, "You fool.") fails e and e.message.contains("reviewed your repair")
    all_flag(crowd, id)
    expect seen_by(ann, id).standing is :hidden and seen_by(ann, id).actions == [:delete]
    expect repair_to(ann, id, "Sorry.") fails e and e.message.contains("already used")
    expect revise_to(ann, id, "Sorry.") fails e and e.message.contains("already used")
  })
}

test "an author sees why their post is hidden, and repairs it" with test_tabs {
  play(() => {
    (ann, crowd) = (joined("ann"), three_newcomers())
    flag(crowd[0], started(ann), :spam, "This is Bo, by the way.")
    all_flag(crowd[1..], 1)
    tab = ann.open_tab("/topics/1")
    expect tab.texts(css(".notice li b")) == ["Harassment.", "Spam."]
    expect not tab.screen().contains("by the way")
    tab.click("Repair")
    tab.type("Your post", "I disagree.")
    tab.click("Post repair")
    expect seen_by(ann, 1).standing is :hidden
    tab.click("I understand that this is my only repair")
    tab.click("Post repair")
    expect tab.texts(css(".notice strong, .words")) == ["You've repaired this post", "I disagree."]
  })
}

// ## Text whose flags were upheld

const cant_put_back = "A moderator upheld flags on that text, so it can't be put back."

// Ann's "You idiot." is hidden, she repairs it, and a moderator upholds the flags but keeps the
// edit. This returns Ann, the flaggers and the moderator.
fn kept_repair() -> (TestClient, List<TestClient>, TestClient) {
  (ann, crowd, mo) = (joined("ann"), three_newcomers(), signed_in("admin"))
  all_flag(crowd, started(ann, body: "You idiot."))
  repair_to(ann, 1, "I disagree.")
  rule_on(mo, 1, :keep_edit)
  (ann, crowd, mo)
}

test "an edit can't put upheld text back, and its author keeps what they typed" with test_tabs {
  play(() => {
    (ann, crowd, _) = kept_repair()
    typed = each("You idiot.", "You\nidiot.", "You\u{a0}idiot.\u{3000}")
    tab = ann.open_tab("/topics/1")
    tab.click("Edit")
    tab.type("Your post", typed)
    tab.click("Save")
    expect tab.is_visible(cant_put_back) and tab.value("Your post") == typed
    expect seen_by(crowd[0], 1).wording?.body == "I disagree."
    tab.type("Your post", "I strongly disagree.")
    tab.click("Save")
    expect seen_by(crowd[0], 1).wording?.body == "I strongly disagree."
  })
}

test "a repair can't put upheld text back, and isn't used up by trying" with test_tabs {
  play(() => {
    (ann, ed) = (joined("ann"), joined("ed"))
    flag(ed, started(ann, body: "You idiot."))
    revise_to(ann, 1, "I disagree.")
    rule_on(signed_in("admin"), 1, :keep_edit)
    all_flag(three_newcomers(), 1)
    tab = ann.open_tab("/topics/1")
    tab.click("Repair")
    tab.type("Your post", "You idiot.")
    tab.click("I understand that this is my only repair")
    tab.click("Post repair")
    expect tab.is_visible(cant_put_back) and tab.value("Your post") == "You idiot."
    expect seen_by(ed, 1).standing is :hidden
    tab.type("Your post", "Sorry.")
    tab.click("Post repair")
    expect seen_by(ed, 1).wording?.body == "Sorry."
  })
}

test "text can be put back once its ruling is reversed to a rejection" {
  play(() => {
    (ann, crowd, mo) = kept_repair()
    reverse_to(mo, 1, :clear)
    revise_to(ann, 1, "You idiot.")
    expect seen_by(crowd[0], 1).wording?.body == "You idiot." and seen_by(crowd[0], 1).is_cleared
  })
}

test "upheld words in a new topic are left to flags" {
  play(() => {
    (ann, crowd, _) = kept_repair()
    id = started(ann, "Slugs", "You idiot.")
    expect seen_by(crowd[0], id).wording?.body == "You idiot."
    flag(crowd[0], id)
    expect seen_by(crowd[0], id).has_my_flag
  })
}

test "each text that an upheld case flagged is refused, by its title and body together" {
  play(() => {
    ann = joined("ann")
    flag(joined("bo"), started(ann, body: "You idiot."))
    revise_to(ann, 1, "You fool.")
    flag(joined("cy"), 1)
    revise_to(ann, 1, "I disagree.")
    rule_on(signed_in("admin"), 1, :keep_edit)

    body: Body = each("You idiot.", "You fool.")
    expect revise_to(ann, 1, body) fails e and e.message == cant_put_back
    revise_to(ann, 1, body, title: "Snails")
    expect revise_to(ann, 1, body, title: " Slugs ") fails e and e.message == cant_put_back
  })
}

test "upheld text can be put back just as another case cleared it, while that ruling stands" {
  play(() => {
    (ann, crowd, mo) = kept_repair()
    flag(crowd[0], 1)
    revise_to(ann, 1, "Sorry.")
    rule_on(mo, 1, :clear, number: 2)
    revise_to(ann, 1, "I  disagree.")
    flag(crowd[0], 1)
    revise_to(ann, 1, "Sorry.")
    rule_on(mo, 1, :keep_edit, number: 3)

    expect revise_to(ann, 1, "I  disagree.") fails e and e.message == cant_put_back
    revise_to(ann, 1, "I disagree.")
    expect seen_by(crowd[0], 1).is_cleared
    revise_to(ann, 1, "Sorry.")
    reverse_to(mo, 1, :keep_edit, number: 2)
    expect revise_to(ann, 1, "I disagree.") fails e and e.message == cant_put_back
  })
}

test "a ruling to keep an edit, and an edit back at the same moment, don't both get through" (
  lags: Lags,
) {
  play(() => {
    (ann, mo) = (joined("ann"), signed_in("admin"))
    flag(joined("bo"), started(ann, body: "You idiot."))
    revise_to(ann, 1, "I disagree.")
    ruling = Server.moderation.rule(Seen.of(file_on(mo, 1).version), :keep_edit, "")
    edit_back = Server.posts.revise(1, new_body(ann, 1, "You idiot."))
    statuses =
      race(2, lags, i => if i == 0 { mo.post_call(ruling) } else { ann.post_call(edit_back) })
    worked = statuses.map(it => it == 200)
    expect worked[0] != worked[1]
    expect seen_by(mo, 1).wording?.body == if worked[0] { "I disagree." } else { "You idiot." }
  })
}

// ## News

test "an author is alerted when a post is hidden, and again when it's ruled on" with test_tabs {
  play(() => {
    (ann, crowd) = (joined("ann"), three_newcomers())
    tab = ann.open_tab("/my-posts")
    expect tab.is_visible("What you post will be listed here.")
    all_flag(crowd[..2], started(ann))
    _ = ann.send(Server.topics.reply(started(crowd[0], "Snails"), "Me too."))
    wait(5s)
    expect tab.texts(css(".nav-count, .own-post > .row p"))
      == ["You replied to Snails", "You started Slugs"]

    flag(crowd[2], 1)
    wait(5s)
    expect tab.texts(css(".nav-count, .words")) == ["1", "You fool.", "Me too."]
    tab.click("Mark as read")
    expect tab.count(css(".nav-count")) == 0
    rule_on(signed_in("admin"), 1, :clear)
    wait(5s)
    expect tab.texts(css(".nav-count")) == ["1"]
  })
}

test "only its author can mark a post's news as read, and only what they were shown" {
  play(() => {
    (ann, bo, mo) = (joined("ann"), joined("bo"), signed_in("admin"))
    flag(bo, started(ann))
    rule_on(mo, 1, :clear)
    reverse_to(mo, 1, :remove)
    expect bo.send(Server.posts.mark_read(1, 2)) fails e and e.kind is :forbidden
    ann.send(Server.posts.mark_read(1, 1))
    expect ann.send(Server.posts.mine(none)).posts[0].unread_news == 2
  })
}

test "news can't be marked as read before it happens, or as unread again" {
  play(() => {
    (ann, mo) = (joined("ann"), signed_in("admin"))
    flag(joined("bo"), started(ann))
    ann.send(Server.posts.mark_read(1, 99))
    rule_on(mo, 1, :clear)
    expect ann.send(Server.posts.mine(none)).posts[0].unread_news == 1
    for count in [1, 0] { ann.send(Server.posts.mark_read(1, count)) }
    expect ann.send(Server.posts.mine(none)).posts[0].unread_news is none
  })
}

test "an old post with news leads the first page, until it's repaired" {
  play(() => {
    (ann, crowd) = (joined("ann"), three_newcomers())
    for _ in 1..=22 { _ = started(ann) }
    all_flag(crowd, 1)
    first = ann.send(Server.posts.mine(none))
    expect first.posts[..2].map(it => it.post.id) == [1, 22]
    expect ann.send(Server.posts.mine(first.next)).posts.map(it => it.post.id) == [2, 1]
    repair_to(ann, 1, "I disagree.")
    expect ann.send(Server.posts.mine(none)).posts[0].post.id == 22
  })
}

// ## Invisible characters

test "a repair that only adds an invisible character is refused, and isn't used up" {
  play(() => {
    ann = joined("ann")
    all_flag(three_newcomers(), started(ann))
    expect repair_to(ann, 1, "You fool.\u{200b}") fails e and e.message.contains("has to change")
    repair_to(ann, 1, "Sorry.")
  })
}

test "invisible characters don't put upheld text back" {
  play(() => {
    (ann, mo) = (joined("ann"), signed_in("admin"))
    flag(joined("bo"), started(ann))
    revise_to(ann, 1, "Sorry.")
    rule_on(mo, 1, :keep_edit)
    expect revise_to(ann, 1, each("You fo\u{200b}ol.", "You\u{2800}fool.")) fails e
      and e.message == cant_put_back
  })
}

test "invisible characters are saved as typed, and a clearing doesn't cover another spelling"
    with test_tabs {
  play(() => {
    (ann, bo) = (joined("ann"), joined("bo"))
    farmer: Body = "I'm a \u{1f469}\u{200d}\u{1f33e}"
    flag(bo, started(ann, body: farmer))
    expect seen_by(bo, 1).wording?.body == farmer
    expect bo.open_tab("/").texts(css(".excerpt")) == [Text(farmer)]
    rule_on(signed_in("admin"), 1, :clear)
    revise_to(ann, 1, "I'm a \u{1f469}\u{1f33e}")
    expect not seen_by(bo, 1).is_cleared
  })
}
