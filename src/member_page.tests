import test_tabs { css }
import server/scenarios { TestClient }
import ../share/terms { Verdict }
import ./account { joined, signed_in }
import ./flags { all_flag, flag, three_newcomers }
import ./main { play }
import ./moderation { reverse_to, rule_on }
import ./people { id_of, invited }
import ./posts { delete_by, revise_to, seen_by }
import ./topics { started }

with scenarios

pub fn page_of(moderator: TestClient, name: Str) -> MemberPage {
  moderator.send(Server.member_page.read(id_of(moderator, name), none))
}

pub fn offense_count(moderator: TestClient, post_id: Int) -> Int {
  moderator.send(Server.moderation.case_page(post_id, 1)).author.offense_count
}

test "a case counts its author's other offenses, and leads to their page" with test_tabs {
  play(() => {
    ((ann, ann_id), bo, (mo, _)) = (invited("ann"), joined("bo"), invited("mo", :moderator))
    for number in 1..=4 { flag(bo, started(ann, "Topic {number}")) }

    revise_to(ann, 2, "I disagree.")
    for (id, verdict) in [(1, Verdict.remove), (2, Verdict.keep_edit), (3, Verdict.clear)] {
      rule_on(mo, id, verdict)
    }

    tab = mo.open_tab("/cases/4/1")
    expect tab.has_text(css(".offenses"), "2 of their other posts are swept or have upheld flags.")
    tab.click("See ann's page")
    expect tab.texts(css(".post .badge, .post a, .words")) == [
      "Visible", "Topic 4", "You fool.", "Visible", "Topic 3", "You fool.",
      "Visible", "Topic 2", "I disagree.", "Removed", "Topic 1", "You fool.",
    ]

    cys_post = started(joined("cy"))
    sent = mo.post_call(Server.member_page.read(ann_id, none)).body
    flag(ann, cys_post)
    expect mo.post_call(Server.member_page.read(ann_id, none)).body == sent
  })
}

test "the count takes in deleted posts, counts each once, and follows a reversal" {
  play(() => {
    (ann, bo, mo) = (joined("ann"), joined("bo"), signed_in("admin"))
    for _ in 1..=2 { flag(bo, started(ann)) }
    revise_to(ann, 1, "Sorry.")
    rule_on(mo, 1, :keep_edit)
    flag(bo, 1)
    rule_on(mo, 1, :remove, number: 2)
    delete_by(ann, 1)
    expect offense_count(mo, 2) == 1 and offense_count(mo, 1) == 0
    for number in 1..=2 { reverse_to(mo, 1, :clear, number) }
    expect offense_count(mo, 2) == 0
  })
}

test "only another moderator is given a member's page, or a link to it" with test_tabs {
  play(() => {
    ((ann, ann_id), bo, (mo, mo_id)) = (invited("ann"), joined("bo"), invited("mo", :moderator))
    for (reader, id) in [(copy bo, copy ann_id), (copy ann, copy ann_id), (copy mo, copy mo_id)] {
      expect reader.send(Server.member_page.read(id, none)) fails e and e.kind is :forbidden
    }

    expect mo.send(Server.member_page.read("nobody", none)) fails e and e.kind is :not_found
    _ = mo.send(Server.topics.reply(started(ann), "Now, now."))
    expect seen_by(bo, 1).author_id is none
    tab = mo.open_tab("/topics/1")
    expect tab.texts(css(".author a")) == ["ann"]
    tab.click(css(".author a"))
    expect tab.texts(css("h1")) == ["ann"]
    tab.visit("/people")
    expect tab.texts(css("td a")) == ["Admin", "ann", "bo"]
    tab.click(css("td a", text: "Admin"))
    expect tab.is_visible("They haven't posted anything.")
  })
}

test "a member's page has a hidden text but no deleted one, and comes in pages" with test_tabs {
  play(() => {
    ((ann, ann_id), mo) = (invited("ann"), signed_in("admin"))
    all_flag(three_newcomers(), started(ann))
    delete_by(ann, started(ann, "Regrets"))
    for number in 3..=22 { _ = ann.send(Server.topics.reply(1, "Post {number}")) }
    tab = mo.open_tab("/people/{ann_id}")
    expect tab.texts(css(".words")) == List.filled_by(20, i => Text("Post {22 - i}"))
    tab.click("Older posts")
    expect tab.texts(css(".post .badge, .post a, .words, .absence"))
      == ["Deleted", "Deleted topic", "Deleted by its author.", "Hidden", "Slugs", "You fool."]
  })
}
