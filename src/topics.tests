import test_tabs { css, open_tab }
import server/scenarios { TestClient, anonymous, kill }
import ./account { join_by_form, joined, signed_in }
import ./flags { all_flag, flag, three_newcomers }
import ./main { play }
import ./moderation { reverse_to, rule_on }
import ./posts { delete_by, revise_to, version }

with scenarios

// Starts a topic, and returns its id.
pub fn started(author: TestClient, title: Title = "Slugs", body: Body = "You fool.") -> Int {
  author.send(Server.topics.start(:general, title, body))
}

pub fn titles(reader: TestClient, search: Search = "", board: Board? = none) -> List<Text> {
  reader.send(Server.topics.list(board, search, none)).topics.map(topic => topic.title)
}

test "a reply moves its topic to the top" {
  play(() => {
    ann = joined("ann")
    (tomatoes, _) = (started(ann, "Tomatoes"), started(ann, "Slugs"))
    expect titles(ann) == ["Slugs", "Tomatoes"]
    _ = joined("bo").send(Server.topics.reply(tomatoes, "Water them less."))
    expect titles(ann) == ["Tomatoes", "Slugs"]
  })
}

test "topics are found by their board, and by words in their first post" {
  play(() => {
    ann = joined("ann")
    _ = started(ann, "Café tables", "Free to collect.")
    _ = ann.send(Server.topics.start(:questions, "Free seeds?", "Who has some?"))
    expect titles(ann, board: :general) == ["Café tables"]
    expect titles(ann, "FREE") == ["Free seeds?", "Café tables"]
    expect titles(ann, "collect cafe") == ["Café tables"]
    expect titles(ann, "collect\u{3000}cafe\u{a0}") == ["Café tables"]
    expect titles(ann, "col\u{200b}lect\u{2800}cafe") == ["Café tables"]
    expect titles(ann, "seeds", :general).is_empty()
  })
}

test "each page of topics or posts starts where the last one ended" {
  play(() => {
    ann = joined("ann")
    for number in 1..=26 { _ = started(ann, "Topic {number}") }
    first = ann.send(Server.topics.list(none, "", none))
    expect first.topics.size == 25
    expect ann.send(Server.topics.list(none, "", first.next)).topics.map(it => it.id) == [1]

    for number in 2..=30 {
      expect ann.send(Server.topics.reply(1, "Post {number}")).page == 1
    }

    expect ann.send(Server.topics.reply(1, "Post 31")).page == 2
    expect ann.send(Server.topics.thread(1, -4)).posts.size == 30
    last = ann.send(Server.topics.thread(1, 99))
    expect last.page == 2 and last.posts.map(it => Text(it.wording?.body else "")) == ["Post 31"]
  })
}

test "a reply is saved once, even if it's sent again after the server is killed" {
  play(() => {
    ann = joined("ann")
    (id, same_call) = (started(ann), ann.with_header("idempotency-key", "k1"))
    _ = same_call.send(Server.topics.reply(id, "Anyone?"))
    kill()
    scenarios.start([])
    _ = same_call.send(Server.topics.reply(id, "Anyone?"))
    expect ann.send(Server.topics.thread(id, 1)).posts.size == 2
  })
}

test "a visitor can't read, and a reply isn't a topic" {
  play(() => {
    ann = joined("ann")
    place = ann.send(Server.topics.reply(started(ann), "Anyone?"))
    expect anonymous().send(Server.topics.thread(place.topic_id, 1)) fails e
      and e.kind is :signed_out
    expect ann.send(Server.topics.thread(place.post_id, 1)) fails e and e.kind is :not_found
    expect ann.send(Server.topics.reply(place.post_id, "Hm.")) fails e and e.kind is :not_found
  })
}

test "one member can't fill the server with posts, even by deleting them" {
  play(() => {
    (ann, bo) = (joined("ann"), joined("bo"))
    for _ in 0..100 { _ = ann.send(Server.topics.reply(started(ann), "Anyone?")) }
    delete_by(ann, 1)
    kill()
    scenarios.start([])

    refusal = "You've written 200 posts today, which is the most that anyone can."
    expect started(ann) fails e and e.message == refusal
    expect ann.send(Server.topics.reply(started(bo), "Anyone?")) fails e and e.message == refusal

    // The scene began just after 09:00 UTC.
    scenarios.wait(14h)
    expect started(signed_in("ann")) fails e and e.message == refusal
    scenarios.wait(1h)
    expect started(signed_in("ann")) == 202
  })
}

// ## Through the page

test "a newcomer starts a topic, and sees a reply arrive" with test_tabs {
  play(() => {
    tab = open_tab("/")
    join_by_form(tab, "ann")
    expect tab.is_visible("There are no topics here yet. Why not start one?")
    tab.click("New topic")
    tab.type("Title", " ")
    tab.type("Your post", "They're back.")
    tab.click("Post topic")
    expect tab.is_visible("Enter a title of up to 120 characters.")
    tab.type("Title", "Slugs")
    tab.click("Post topic")
    expect tab.texts(css("h1")) == ["Slugs"]

    bos_tab = joined("bo").open_tab("/topics/1")
    bos_tab.type("Your reply", "Try copper tape.")
    bos_tab.click("Post reply")
    expect bos_tab.value("Your reply") == ""
    scenarios.wait(5s)
    expect tab.texts(css(".post .author")) == ["ann", "bo"]
    expect tab.texts(css(".post .words")) == ["They're back.", "Try copper tape."]
  })
}

test "the front page counts replies, and narrows by board and by search" with test_tabs {
  play(() => {
    (ann, bo) = (joined("ann"), joined("bo"))
    _ = bo.send(Server.topics.reply(started(ann, "Slugs"), "Try copper tape."))
    _ = started(ann, "Snails")
    _ = bo.send(Server.topics.start(:questions, "Slugs or snails?", "Which are these?"))
    tab = ann.open_tab("/")
    expect tab.texts(css(".topics .author")) == ["bo", "ann", "ann"]
    expect tab.texts(css(".topics .replies")) == ["0 replies", "0 replies", "1 reply"]
    tab.click(css("[role=tab]", text: "General"))
    expect tab.texts(css(".topics h2")) == ["Snails", "Slugs"]
    tab.type("Search topics", "slugs")
    tab.press_in("Search topics", "enter")
    expect tab.texts(css(".topics h2")) == ["Slugs"]
  })
}

test "a topic is listed with the start of its post, and the time of its last reply" with test_tabs {
  play(() => {
    ann = joined("ann")
    _ = started(ann, body: "Slugs!\n\n".repeat(30))
    scenarios.wait(2h)
    _ = ann.send(Server.topics.reply(1, "Anyone?"))
    scenarios.wait(10m)
    expect ann.open_tab("/").texts(css(".excerpt, time"))
      == ["{"Slugs! ".repeat(22)}Slugs!…", "10 minutes ago"]
  })
}

test "older topics stay on their board, and a reply leads to its own page" with test_tabs {
  play(() => {
    ann = joined("ann")
    _ = ann.send(Server.topics.start(:questions, "Elsewhere", "On another board."))
    for number in 1..=26 { _ = started(ann, "Topic {number}") }
    tab = ann.open_tab("/?board=general")
    tab.click("Older topics")
    expect tab.texts(css(".topics h2")) == ["Topic 1"]

    for number in 2..=30 { _ = ann.send(Server.topics.reply(1, "Post {number}")) }
    tab.visit("/topics/1")
    tab.type("Your reply", "Post 31")
    tab.click("Post reply")
    expect tab.texts(css(".words")) == ["Post 31"]
    tab.click(css("main nav button", text: "1"))
    expect tab.count(css(".words")) == 30
  })
}

test "a deleted reply isn't counted, but keeps its place among the pages" with test_tabs {
  play(() => {
    (ann, bo) = (joined("ann"), joined("bo"))
    _ = started(ann)
    for _ in 2..=31 { _ = ann.send(Server.topics.reply(1, "Anyone?")) }
    delete_by(ann, 2)
    expect bo.open_tab("/").texts(css(".topics .replies")) == ["29 replies"]

    expect revise_to(ann, 31, "Anyone?", title: "Snails") fails e
      and e.message == "A topic needs a title, and a reply can't have one."

    flag(bo, 31)
    link = "/topics/1?page=2#post-31"
    expect bo.open_tab("/my-flags").attribute("ann, in “Slugs”", "href") == link
    expect signed_in("admin").open_tab("/cases/31/1").attribute("Slugs", "href") == link
  })
}

// ## Removed topics

const no_more_replies = "A moderator has removed this topic, so it takes no more replies."

test "deleting a removed topic doesn't open it again, but a reversal does" with test_tabs {
  play(() => {
    (ann, crowd, mo) = (joined("ann"), three_newcomers(), signed_in("admin"))
    all_flag(crowd, started(ann, body: "You idiot."))
    rule_on(mo, 1, :remove)
    delete_by(ann, 1)
    member = if each(true, false) { ann } else { crowd[0] }
    expect member.send(Server.topics.reply(1, "Hello?")) fails e and e.message == no_more_replies
    tab = member.open_tab("/topics/1")
    expect tab.texts(css(".absence, .empty")) == ["Deleted by its author.", no_more_replies]
    expect tab.count(css(".reply-form")) == 0

    reverse_to(mo, 1, :clear)
    scenarios.wait(5s)
    tab.type("Your reply", "Hello again.")
    tab.click("Post reply")
    expect tab.texts(css(".absence, .words")) == ["Deleted by its author.", "Hello again."]
  })
}

test "a deleted topic takes replies until a moderator removes it" with test_tabs {
  play(() => {
    (ann, crowd, mo) = (joined("ann"), three_newcomers(), signed_in("admin"))
    all_flag(crowd, started(ann, body: "You idiot."))
    delete_by(ann, 1)
    _ = crowd[0].send(Server.topics.reply(1, "What did I miss?"))
    rule_on(mo, 1, :remove)
    expect crowd[0].send(Server.topics.reply(1, "Hello?")) fails e and e.message == no_more_replies
    expect crowd[1].open_tab("/topics/1").texts(css(".absence, .words, .empty"))
      == ["Deleted by its author.", "What did I miss?", no_more_replies]
  })
}

// ## Replying with a quote

const quote_is_stale = "The post that you quoted has changed. Quote it again, or drop the quote."

test "a quote is refused if its post is missing, elsewhere or not as it was read" {
  play(() => {
    (ann, bo) = (joined("ann"), joined("bo"))
    (here, elsewhere) = (version(bo, started(ann)).value, version(bo, started(ann)).value)
    expect bo.send(Server.topics.reply(1, "Hm.", elsewhere)) fails e
      and e.message == "You can only quote a post in this topic."
    missing = PostVersion { ..here, id: each(-1, 0, 3) }
    expect bo.send(Server.topics.reply(1, "Hm.", missing)) fails e and e.kind is :not_found
    forged = PostVersion { id: 1, wording: Wording { title: "Slugs", body: "I'm a fool." } }
    expect bo.send(Server.topics.reply(1, "Hm.", forged)) fails e and e.message == quote_is_stale
    revise_to(ann, 1, "You fool!")
    expect bo.send(Server.topics.reply(1, "Hm.", here)) fails e and e.message == quote_is_stale
    expect bo.send(Server.topics.reply(1, "Hm.", version(bo, 1).value)).post_id == 3
  })
}

test "nobody quotes a post that's out of view, even if they wrote it" {
  play(() => {
    (ann, crowd) = (joined("ann"), three_newcomers())
    seen = version(ann, started(ann))
    if each(true, false) { all_flag(crowd, 1) } else { delete_by(ann, 1) }
    for member in [copy ann, copy crowd[0]] {
      expect member.send(Server.topics.reply(1, "Hm.", seen.value)) fails e
        and e.message == "The post that you quoted is no longer shown. Drop the quote to reply."
    }
  })
}

// ## Invisible characters

pub const invisibles: List<Text> = ["\u{200b}", "\u{ad}", "\u{2060}", "\u{2800}"]

test "a title or a reply of invisible characters is refused" with test_tabs {
  play(() => {
    (ann, blank) = (joined("ann"), invisibles[each(0..4)])
    tab = ann.open_tab("/new")
    tab.type("Title", blank)
    tab.type("Your post", "Bo is a thief.")
    tab.click("Post topic")
    expect tab.is_visible("Enter a title of up to 120 characters.")
    tab.type("Title", "Slugs")
    tab.click("Post topic")
    tab.type("Your reply", blank)
    tab.click("Post reply")
    expect tab.is_visible("Write something, in up to 5,000 characters.")

    tab.click("Edit")
    tab.type("Title", blank)
    tab.click("Save")
    expect tab.is_visible("Enter a title of up to 120 characters.")
    expect titles(ann) == ["Slugs"] and ann.send(Server.topics.thread(1, 1)).posts.size == 1
  })
}

// This sends what the page's own types wouldn't, and returns the reply's body.
fn post_topic(author: TestClient, title: Str, body: Str) -> Text {
  fields = `{"board":"general","title":"TITLE","body":"BODY"}`
  author.post("/_calls/topics/start", fields.replace("TITLE", title).replace("BODY", body)).body
}

test "a blank or overlong title or body is refused at its own field, and the title comes first" {
  play(() => {
    ann = joined("ann")
    no_title =
      `{"kind":"invalid","message":"Enter a title of up to 120 characters.","field":"title"}`
    no_body =
      `{"kind":"invalid","message":"Write something, in up to 5,000 characters.","field":"body"}`
    expect post_topic(ann, "\u{200b}", "\u{200b}") == no_title
    expect post_topic(ann, "a".repeat(121), "Hello.") == no_title
    expect post_topic(ann, "Slugs", "\u{2800}") == no_body
    expect post_topic(ann, "a".repeat(120), "Hello.") == "1"
  })
}

test "invisible characters don't hide a word from a search" {
  play(() => {
    ann = joined("ann")
    _ = started(ann, body: "You fo\u{200b}ol, \u{1f469}\u{200d}\u{1f33e}")
    expect titles(ann, each("fool", "\u{1f469}\u{200d}\u{1f33e}")) == ["Slugs"]
  })
}

test "clicking a topic's excerpt opens it" with test_tabs {
  play(() => {
    _ = started(joined("ann"), body: "Bo is a thief.")
    tab = joined("bo").open_tab("/")
    tab.click(css(".excerpt a"))
    expect tab.address() == "/topics/1" and tab.is_visible("Flag")
  })
}
