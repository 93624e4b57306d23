import test_tabs { css }
import server/scenarios { TestClient }
import ./account { joined, signed_in }
import ./main { play }
import ./post { Body }
import ./shown_post { ShownPost }
import ./topics { started, titles }

with scenarios

// A topic's first post, as this reader sees it.
pub fn seen_by(reader: TestClient, topic_id: Int) -> ShownPost {
  reader.send(Server.topics.thread(topic_id, 1)).posts[0]
}

pub fn version(reader: TestClient, id: Int) -> Seen<PostVersion> {
  Seen.of(PostVersion { id, wording: seen_by(reader, id).wording else panic("they can't read it") })
}

pub fn new_body(author: TestClient, id: Int, body: Body) -> Edit<Wording> {
  was = version(author, id).value.wording
  Edit.of(was, Wording { ..was, body })
}

pub fn revise_to(author: TestClient, id: Int, body: Body) {
  _ = author.send(Server.posts.revise(id, new_body(author, id, body)))
}

test "only its author can edit or delete a post, and not even an admin" {
  play(() => {
    (ann, other) =
      (joined("ann"), if each(true, false) { joined("bo") } else { signed_in("admin") })
    id = started(ann)
    expect not seen_by(other, id).actions.any(action => action is :revise | :delete)
    expect revise_to(other, id, "Mine now.") fails e and e.kind is :forbidden
    expect other.send(Server.posts.delete(version(other, id))) fails e
      and e.message == "Only its author can change a post."
  })
}

test "a screen that's out of date can't overwrite or delete a newer edit" {
  play(() => {
    ann = joined("ann")
    id = started(ann)
    (stale_edit, stale_version) = (new_body(ann, id, "From my phone."), version(ann, id))
    revise_to(ann, id, "From my laptop.")
    expect ann.send(Server.posts.revise(id, stale_edit)) fails e and e.code == "changed_elsewhere"
    expect ann.send(Server.posts.delete(stale_version)) fails e and e.code == "changed_elsewhere"
  })
}

test "an edit can't take a topic's title away" {
  play(() => {
    ann = joined("ann")
    was = version(ann, started(ann)).value.wording
    expect ann.send(Server.posts.revise(1, Edit.of(was, Wording { ..was, title: none }))) fails e
      and e.message.contains("needs a title")
  })
}

test "a deleted topic is only listed if it has replies" {
  play(() => {
    (ann, bo) = (joined("ann"), joined("bo"))
    ids = [started(ann, "Slugs"), started(ann, "Snails")]
    _ = bo.send(Server.topics.reply(ids[0], "Try copper tape."))
    for id in ids { ann.send(Server.posts.delete(version(ann, id))) }
    expect titles(bo) == ["Deleted topic"] and titles(ann, "slugs").is_empty()
  })
}

test "an author edits a post, and then deletes it" with test_tabs {
  play(() => {
    ann = joined("ann")
    tab = ann.open_tab("/topics/{started(ann)}")
    tab.click("Edit")
    tab.type("Title", "Snails")
    tab.type("Your post", "My mistake.")
    tab.click("Save")
    expect tab.texts(css("h1, .words")) == ["Snails", "My mistake."] and tab.is_visible("edited")
    tab.click("Delete")
    tab.click("Delete post")
    expect tab.texts(css("h1, .words, .absence")) == ["Deleted topic", "Deleted by its author."]
  })
}
