import test_tabs { css }
import server/scenarios { TestClient, kill, start, wait }
import ../share/weights { Record }
import ./account { joined, signed_in }
import ./flags { all_flag, flag, three_newcomers }
import ./main { Lags, play, race }
import ./overview
import ./people { id_of, invited }
import ./posts { delete_by, new_body, repair_to, revise_to, seen_by, version }
import ./required_text { Body }
import ./topics { started }

with scenarios

pub fn file_on(moderator: TestClient, post_id: Int, number: Int = 1) -> CaseFile {
  moderator.send(Server.moderation.case_page(post_id, number)).file
}

pub fn rule_on(
  moderator: TestClient,
  post_id: Int,
  verdict: Verdict,
  note: Note = "",
  number: Int = 1,
) {
  seen = Seen.of(file_on(moderator, post_id, number).version)
  moderator.send(Server.moderation.rule(seen, verdict, note))
}

pub fn reverse_to(moderator: TestClient, post_id: Int, verdict: Verdict, number: Int = 1) {
  seen = Seen.of(file_on(moderator, post_id, number).version)
  moderator.send(Server.moderation.reverse(seen, verdict, "I misread it."))
}

pub fn record_of(member: TestClient) -> Record { member.send(Server.overview.mine()).record }

pub fn next_weights(members: [TestClient]) -> List<Int> {
  members.map(it => record_of(it).weight())
}

// Each case's post, and its rough weight.
pub fn queued_weights(moderator: TestClient) -> List<(Int, Int)> {
  moderator.send(Server.moderation.queue()).heaviest.map(it => (it.post_id, it.weight))
}

// A moderator only gets a rough weight, so this adds up what the flaggers themselves are shown.
fn exact_weight(flaggers: [TestClient], post_id: Int) -> Int {
  listed = flaggers.flat_map(member => member.send(Server.flags.mine()).flags)
  listed.filter(it => it.place.post_id == post_id and it.outcome is :waiting).sum(it => it.weight)
}

test "the queue has the heaviest case first, and among equals the one that was flagged first" {
  play(() => {
    (ann, crowd, mo) = (joined("ann"), three_newcomers(), signed_in("admin"))
    for _ in 1..=5 { _ = started(ann) }
    for (id, flag_count) in [(2, 1), (1, 1), (3, 3), (4, 2)] {
      all_flag(crowd[..flag_count], id)
      wait(1s)
    }

    expect queued_weights(mo) == [(3, 150), (4, 100), (2, 50), (1, 50)]
    rule_on(mo, 4, :clear)
    expect queued_weights(mo) == [(3, 150), (2, 50), (1, 50)]
  })
}

test "a long queue lists its hundred heaviest cases, and counts them all" {
  play(() => {
    (ann, crowd) = (joined("ann"), List.filled_by(6, i => joined("member-{i}")))
    for i in 0..100 { flag(crowd[i % 6], started(ann)) }
    all_flag(crowd[..2], started(ann))
    long = signed_in("admin").send(Server.moderation.queue())
    expect long.total == 101 and long.heaviest.size == 100 and long.heaviest[0].post_id == 101
  })
}

test "rulings change what later flags weigh, so two proven members can hide a post but one can't" {
  play(() => {
    (ann, crowd, mo) = (joined("ann"), three_newcomers(), signed_in("admin"))
    for id in 1..=2 {
      all_flag(crowd[..2], started(ann))
      rule_on(mo, id, :remove)
    }

    flag(crowd[2], started(ann))
    rule_on(mo, 3, :clear)
    flag(crowd[2], started(ann))
    flag(crowd[0], started(ann))
    expect queued_weights(mo) == [(5, 50), (4, 0)] and seen_by(ann, 5).standing is :visible
    expect exact_weight(crowd, 5) == 75 and exact_weight(crowd, 4) == 33
    flag(crowd[1], 5)
    expect seen_by(ann, 5).standing is :hidden
  })
}

test "cleared text can't be flagged until it's edited, and saving it as it was isn't an edit" {
  play(() => {
    (ann, crowd, mo) = (joined("ann"), three_newcomers(), signed_in("admin"))
    all_flag(crowd, started(ann))
    rule_on(mo, 1, :clear)
    revise_to(ann, 1, "You fool.")
    expect flag(mo, 1) fails e and e.message.starts_with("A moderator has cleared this post")
    revise_to(ann, 1, "You utter fool.")
    all_flag(crowd + [copy mo], 1)
    expect queued_weights(mo) == [(1, 100)] and seen_by(ann, 1).standing is :visible
    expect exact_weight(crowd + [copy mo], 1) == 149
    flag(joined("ed"), 1)
    expect seen_by(ann, 1).standing is :hidden
  })
}

test "a removed post can't be read, changed, flagged or replied to" {
  play(() => {
    (ann, bo, mo) = (joined("ann"), joined("bo"), signed_in("admin"))
    flag(bo, started(ann))
    rule_on(mo, 1, :remove)
    expect seen_by(bo, 1).wording is none and seen_by(ann, 1).actions == [:delete]
    expect repair_to(ann, 1, "Sorry.") fails e and e.message.contains("removed")
    expect revise_to(ann, 1, "Sorry.") fails e and e.message.contains("removed")
    expect bo.send(Server.flags.raise(version(ann, 1), :spam, "")) fails e
      and e.message.contains("removed")
    expect bo.send(Server.topics.reply(1, "Good.")) fails e and e.message.contains("removed")
  })
}

test "flaggers get credit for a post that has since been repaired or deleted" {
  play(() => {
    (ann, crowd, mo) = (joined("ann"), three_newcomers(), signed_in("admin"))
    for _ in 1..=2 { all_flag(crowd, started(ann)) }
    expect rule_on(mo, 1, :keep_edit) fails e and e.message == "There's no edit to keep."
    repair_to(ann, 1, "I disagree.")
    rule_on(mo, 1, :keep_edit)
    expect seen_by(ann, 1).standing is :visible and seen_by(ann, 1).actions == [:revise, :delete]

    delete_by(ann, 2)
    expect mo.send(Server.moderation.queue()).heaviest.map(it => it.excerpt) == ["You fool."]
    expect file_on(mo, 2).verdicts == [:remove, :clear]
    rule_on(mo, 2, :remove)
    expect record_of(crowd[0]) == Record { upheld: 2 }
  })
}

test "a moderator can't see or rule on their own post's case, and a member can't on any" {
  play(() => {
    ((ann, _), bo, mo) = (invited("ann", :moderator), joined("bo"), signed_in("admin"))
    flag(bo, started(ann))
    call = Server.moderation.rule(Seen.of(file_on(mo, 1).version), :clear, "")
    expect ann.send(Server.moderation.queue()).total == 0
    expect file_on(ann, 1) fails e and e.kind is :not_found
    expect ann.send(call) fails e and e.kind is :not_found
    expect file_on(bo, 1) fails e and e.kind is :forbidden
    expect bo.send(call) fails e and e.kind is :forbidden
  })
}

test "a case's file has no time that could match a flag to its flagger's reply" {
  play(() => {
    (ann, bo, mo) = (joined("ann"), joined("bo"), signed_in("admin"))
    _ = bo.send(Server.topics.reply(started(ann), "That's rude."))
    flag(bo, 1)
    wait(1h)
    flag(joined("cy"), started(ann))
    expect file_on(mo, 1).flags == file_on(mo, 3).flags
  })
}

test "a ruling is refused if the post was edited or flagged since the moderator looked" {
  play(() => {
    (ann, bo, mo) = (joined("ann"), joined("bo"), signed_in("admin"))
    flag(bo, started(ann))
    call = Server.moderation.rule(Seen.of(file_on(mo, 1).version), :clear, "")
    if each(true, false) { revise_to(ann, 1, "Worse.") } else { flag(joined("cy"), 1) }
    expect mo.send(call) fails e and e.code == "changed_elsewhere"
  })
}

// For twenty seconds, the author tries to add a space to their first post or take it away again.
fn keep_editing(author: TestClient) {
  for _ in 0..5 {
    is_spaced = seen_by(author, 1).wording?.body != "You fool."
    change = new_body(author, 1, if is_spaced { "You fool." } else { "You fool. " })
    _ = author.post_call(Server.posts.revise(1, change))
    wait(4s)
  }
}

test "an author who keeps editing a post can't keep it from being flagged or removed" {
  play(() => {
    (ann, bo, mo) = (joined("ann"), joined("bo"), signed_in("admin"))
    flag(joined("cy"), started(ann))
    is_ruling = each(false, true)
    var statuses = List<Int>()
    for _ in 0..3 {
      (post, case) = (version(ann, 1), Seen.of(file_on(mo, 1).version))
      keep_editing(ann)
      reply = if is_ruling {
        mo.post_call(Server.moderation.rule(case, :remove, ""))
      } else {
        bo.post_call(Server.flags.raise(post, :spam, ""))
      }

      statuses.push(reply.status())
    }

    expect statuses.has(200)
  })
}

test "of two moderators who rule at once, only one is counted" (lags: Lags) {
  play(() => {
    (bo, moderators) = (joined("bo"), [signed_in("admin"), invited("mo", :moderator).0])
    flag(bo, started(joined("ann")))
    seen = Seen.of(file_on(moderators[0], 1).version)
    rulings = [Verdict.remove, Verdict.clear].map(it => Server.moderation.rule(seen, it, ""))
    worked = race(2, lags, i => moderators[i].post_call(rulings[i])).map(it => it == 200)
    expect worked[0] != worked[1]
    expect record_of(bo) == if worked[0] { Record { upheld: 1 } } else { Record { rejected: 1 } }
  })
}

// ## Reversals

test "a reversal corrects each flagger's record, whatever has been ruled since" {
  play(() => {
    (ann, crowd, mo) = (joined("ann"), three_newcomers(), signed_in("admin"))
    all_flag(crowd[..2], started(ann))
    rule_on(mo, 1, :remove)
    all_flag(crowd[1..], started(ann))
    rule_on(mo, 2, :remove)
    flag(crowd[0], started(ann))

    reverse_to(mo, 1, :clear)
    expect crowd.map(member => record_of(member))
      == [Record { rejected: 1 }, Record { upheld: 1, rejected: 1 }, Record { upheld: 1 }]
    expect seen_by(crowd[0], 1).is_cleared
    flag(crowd[0], started(ann))
    expect queued_weights(mo) == [(3, 50), (4, 0)]
    expect exact_weight(crowd, 3) == 66 and exact_weight(crowd, 4) == 33

    reverse_to(mo, 1, :remove)
    expect crowd.map(member => record_of(member))
      == [Record { upheld: 1 }, Record { upheld: 2 }, Record { upheld: 1 }]
    expect seen_by(crowd[0], 1).standing is :removed
  })
}

test "a post that two cases removed comes back once both are reversed" {
  play(() => {
    (ann, crowd, mo) = (joined("ann"), three_newcomers(), signed_in("admin"))
    all_flag(crowd, started(ann))
    repair_to(ann, 1, "You clown.")
    all_flag(crowd, 1)
    for number in 1..=2 { rule_on(mo, 1, :remove, number: number) }
    expect next_weights(crowd) == [75, 75, 75]

    reverse_to(mo, 1, :clear, number: 2)
    expect seen_by(crowd[0], 1).standing is :removed and next_weights(crowd) == [50, 50, 50]
    expect ann.send(Server.topics.reply(1, "Hello?")) fails e and e.message.contains("removed")

    reverse_to(mo, 1, :clear, number: 1)
    expect seen_by(crowd[0], 1).standing is :visible and seen_by(crowd[0], 1).is_cleared
    expect ann.send(Server.topics.reply(1, "Hello?")).post_id == 2
    expect next_weights(crowd) == [25, 25, 25]
  })
}

test "a reversal needs a ruling to reverse, another verdict and a reason" {
  play(() => {
    (bo, mo) = (joined("bo"), signed_in("admin"))
    flag(bo, started(joined("ann")))
    expect reverse_to(mo, 1, :clear) fails e and e.message.contains("no ruling to reverse")
    rule_on(mo, 1, :clear)
    expect reverse_to(mo, 1, :clear) fails e and e.message == "That's already the ruling."
    expect rule_on(mo, 1, :remove) fails e and e.message.contains("already been ruled on")
    seen = Seen.of(file_on(mo, 1).version)
    expect mo.send(Server.moderation.reverse(seen, :remove, each(" ", "\u{ad}\u{2800}"))) fails e
      and e.message.starts_with("Say why")
    expect bo.send(Server.moderation.reverse(seen, :remove, "I was right.")) fails e
      and e.kind is :forbidden
  })
}

test "a reversal is saved once, even if the server crashes or its disk fails" {
  play(() => {
    (bo, mo) = (joined("bo"), signed_in("admin"))
    flag(bo, started(joined("ann")))
    rule_on(mo, 1, :clear)
    call = Server.moderation.reverse(Seen.of(file_on(mo, 1).version), :remove, "I misread it.")
    same_call = mo.with_header("idempotency-key", "reversal")
    _ = simulate(() => same_call.post_call(call))
    same_call.send(call)
    expect file_on(mo, 1).rulings.size == 2 and record_of(bo) == Record { upheld: 1 }
  })
}

// ## Through the page

test "a moderator works through the queue, from the heaviest case" with test_tabs {
  play(() => {
    (ann, crowd, mo) = (joined("ann"), three_newcomers(), signed_in("admin"))
    flag(crowd[0], started(ann))
    rule_on(mo, 1, :remove)
    flag(crowd[1], started(ann, body: "Buy my seeds."), :spam)
    flag(crowd[0], started(ann), :hate, "Second time today.")
    all_flag(crowd[1..], 3)

    tab = mo.open_tab("/queue")
    expect tab.texts(css(".queue .weight, .gist")) == ["150+", "You fool.", "50+", "Buy my seeds."]
    expect tab.texts(css(".queue .badge")) == ["Hidden", "Visible"]
    expect tab.texts(css(".nav-count")) == ["2"]
      and tab.is_visible("2 cases waiting, heaviest first")
    tab.click("Open the heaviest case")
    expect tab.texts(css(".flag-total")) == ["3 flags, weighing 150+"]
    expect tab.texts(css(".flags .byline")) == ["Hate", "Harassment", "Harassment"]
    expect tab.texts(css(".flags q")) == ["Second time today."]

    tab.click("Uphold and remove")
    tab.click("Next case")
    tab.click("Reject and clear")
    expect tab.is_visible("0 cases waiting, heaviest first")
    expect seen_by(ann, 3).standing is :removed
      and record_of(crowd[1]) == Record { upheld: 1, rejected: 1 }
  })
}

test "a moderator sees each version that was flagged, and is stopped by a repair" with test_tabs {
  play(() => {
    (ann, crowd, mo) = (joined("ann"), three_newcomers(), signed_in("admin"))
    flag(crowd[0], started(ann))
    revise_to(ann, 1, "You are foolish")
    all_flag(crowd[1..], 1)
    tab = mo.open_tab("/cases/1/1")
    expect tab.texts(css(".exhibit .words")) == ["You fool.", "You are foolish"]
    expect tab.texts(css(".version")) == ["on version 1", "on version 2", "on version 2"]

    repair_to(ann, 1, "You are mistaken")
    wait(5s)
    expect tab.has_text(css(".changes del"), "foolish")
      and tab.has_text(css(".changes ins"), "mistaken")
    tab.click("Uphold and remove")
    expect tab.screen().contains("has changed since") and file_on(mo, 1).rulings.is_empty()
    tab.click("Uphold, but keep the edit")
    expect tab.texts(css(".past-ruling .badge")) == ["Upheld, edit kept"]
  })
}

test "one moderator reverses another's ruling, and the author is told of each" with test_tabs {
  play(() => {
    (ann, (mo, _)) = (joined("ann"), invited("mo", :moderator))
    flag(joined("bo"), started(ann))
    rule_on(mo, 1, :remove, "No names, please.")
    anns_tab = ann.open_tab("/topics/1")
    expect anns_tab.texts(css(".notice strong, .notice q"))
      == ["A moderator upheld the flags, and removed this post", "No names, please."]

    tab = signed_in("admin").open_tab("/cases/1/1")
    tab.click("Reverse this ruling")
    tab.type("Why are you reversing it?", "It was a joke between friends.")
    tab.click("Reject and clear")
    expect tab.texts(css(".past-ruling span"))
      == ["Upheld, post removed", "by mo", "Rejected, text cleared", "by Admin"]
    expect tab.texts(css(".is-reversed .badge")) == ["Upheld, post removed"]
    wait(5s)
    expect anns_tab.texts(css(".notice strong, .notice q"))
      == ["A moderator rejected the flags on this post", "It was a joke between friends."]
    expect anns_tab.is_visible("This reverses an earlier ruling.")
    expect anns_tab.is_visible("Cleared by a moderator")
  })
}

test "a flag or a first ruling may have an invisible note, which isn't shown" with test_tabs {
  play(() => {
    (ann, mo) = (joined("ann"), signed_in("admin"))
    flag(joined("bo"), started(ann), note: "\u{200b}")
    rule_on(mo, 1, :clear, "\u{200b}")
    tab = mo.open_tab("/cases/1/1")
    expect tab.texts(css(".flags strong, .past-ruling .badge"))
      == ["Harassment", "Rejected, text cleared"]
    expect tab.count(css("q")) == 0
    anns_tab = ann.open_tab("/topics/1")
    expect anns_tab.is_visible("A moderator rejected the flags on this post")
    expect not anns_tab.screen().contains("They wrote")
  })
}

test "a moderator who comes across abuse flags it, and goes straight to its case" with test_tabs {
  play(() => {
    ((ann, _), bo) = (invited("ann", :moderator), joined("bo"))
    tab = signed_in("admin").open_tab("/topics/{started(ann)}")
    tab.click("Flag")
    tab.click("Harassment")
    tab.click("Send flag")
    tab.click("Open case")
    expect tab.texts(css(".flagger")) == ["Your flag"]
    tab.click("Uphold and remove")
    expect bo.open_tab("/topics/1").is_visible("Removed by a moderator.")
    expect seen_by(ann, 1).case_numbers.is_empty() and seen_by(bo, 1).case_numbers.is_empty()
  })
}

// ## A case with two texts

// Cy flags Ann's first text, she edits it to the second, and Ed flags that. This returns Ann, the
// two flaggers and the moderator.
fn two_texts(
  first: Body = "You idiot.",
  second: Body = "I disagree.",
) -> (TestClient, List<TestClient>, TestClient) {
  (ann, cy, ed) = (joined("ann"), joined("cy"), joined("ed"))
  flag(cy, started(ann, body: first))
  revise_to(ann, 1, second)
  flag(ed, 1)
  (ann, [cy, ed], signed_in("admin"))
}

fn rejection_warning(flags: Str) -> Text {
  "Keeping the edit rejects {flags} on the text that it keeps, and upholds the rest."
}

const reversal_warning = "Keeping the edit rejects 1 flag on this text, and upholds the rest:"

test "keeping an edit upholds the flag on the old text, and rejects the one on the new"
    with test_tabs {
  play(() => {
    (_, flaggers, mo) = two_texts()
    tab = mo.open_tab("/cases/1/1")
    expect tab.texts(css(".ruling-panel button"))
      == ["Uphold and remove", "Uphold, but keep the edit", "Reject and clear"]
    expect tab.is_visible(rejection_warning("1 flag"))
    tab.click("Uphold, but keep the edit")

    expect flaggers.map(it => it.open_tab("/my-flags").texts(css(".own-weight h2, td .badge")))
      == [["Your next flag weighs 66", "Upheld"], ["Your next flag weighs 33", "Rejected"]]
    expect flaggers[0].open_tab("/topics/1").texts(css(".post .badge, .words"))
      == ["Cleared by a moderator", "I disagree."]
  })
}

test "only the upheld text is barred, only the kept one is cleared, and no edit changes a record" {
  play(() => {
    (ann, flaggers, mo) = two_texts()
    rule_on(mo, 1, :keep_edit)
    expect revise_to(ann, 1, "You idiot.") fails e and e.message.contains("can't be put back")
    revise_to(ann, 1, "I strongly disagree.")
    flag(joined("flo"), 1)
    expect next_weights(flaggers) == [66, 33]
    revise_to(ann, 1, "I disagree.")
    expect seen_by(mo, 1).is_cleared
  })
}

test "each reversal of a kept edit gives every flagger the record of that ruling alone"
    with test_tabs {
  play(() => {
    (ann, flaggers, mo) = two_texts()
    rule_on(mo, 1, :keep_edit)
    reverse_to(mo, 1, :remove)
    expect seen_by(ann, 1).standing is :removed and next_weights(flaggers) == [66, 66]
    reverse_to(mo, 1, :clear)
    expect next_weights(flaggers) == [33, 33]

    tab = mo.open_tab("/cases/1/1")
    tab.click("Reverse this ruling")
    expect tab.texts(css(".notice p")) == [reversal_warning, "I disagree."]
    tab.type("Why are you reversing it?", "The first text was an insult.")
    tab.click("Uphold, but keep the edit")
    expect flaggers.map(it => record_of(it)) == [Record { upheld: 1 }, Record { rejected: 1 }]
  })
}

test "keeping a text that nobody flagged upholds every flag, and clears nothing" with test_tabs {
  play(() => {
    (ann, flaggers, mo) = two_texts()
    revise_to(ann, 1, "Sorry.")
    is_reversal = each(false, true)
    if is_reversal {
      rule_on(mo, 1, :keep_edit)
      reverse_to(mo, 1, :clear)
    }

    tab = mo.open_tab("/cases/1/1")
    if is_reversal {
      tab.click("Reverse this ruling")
      tab.type("Why are you reversing it?", "Both were rude.")
    }

    expect not tab.screen().contains("Keeping the edit")
    tab.click("Uphold, but keep the edit")
    expect next_weights(flaggers) == [66, 66]
    flag(joined("flo"), 1)
    expect revise_to(ann, 1, "You idiot.") fails e and e.message.contains("can't be put back")
    expect revise_to(ann, 1, "I disagree.") fails e and e.message.contains("can't be put back")
  })
}

test "keeping an edit that flags have hidden brings it back, cleared" with test_tabs {
  play(() => {
    ((_, flaggers, mo), flo) = (two_texts(), joined("flo"))
    flag(flo, 1)
    expect seen_by(flo, 1).standing is :hidden
    tab = mo.open_tab("/cases/1/1")
    expect tab.is_visible(rejection_warning("2 flags"))
    tab.click("Uphold, but keep the edit")
    expect seen_by(flo, 1).wording?.body == "I disagree." and seen_by(flo, 1).is_cleared
    expect next_weights(flaggers + [flo]) == [66, 33, 33]
  })
}

test "a flag on the kept words is rejected however they were spaced, and clears just its text" {
  play(() => {
    (ann, flaggers, mo) = two_texts()
    revise_to(ann, 1, "I\u{a0}disagree. ")
    rule_on(mo, 1, :keep_edit)
    expect next_weights(flaggers) == [66, 33] and not seen_by(mo, 1).is_cleared
    revise_to(ann, 1, "I disagree.")
    expect seen_by(mo, 1).is_cleared
  })
}

test "a flag that races a ruling to keep its text is never rejected unseen" (lags: Lags) {
  play(() => {
    ((_, flaggers, mo), flo) = (two_texts(), joined("flo"))
    ruling = Server.moderation.rule(Seen.of(file_on(mo, 1).version), :keep_edit, "")
    late_flag = Server.flags.raise(version(flo, 1), :spam, "")
    statuses =
      race(2, lags, i => if i == 0 { mo.post_call(ruling) } else { flo.post_call(late_flag) })
    worked = statuses.map(it => it == 200)
    expect worked[0] != worked[1]
    expect next_weights(flaggers + [flo]) == if worked[0] { [66, 33, 50] } else { [50, 50, 50] }
  })
}

test "a change of spacing isn't an edit to keep, in a ruling or a reversal" with test_tabs {
  play(() => {
    (ann, mo) = (joined("ann"), signed_in("admin"))
    flag(joined("cy"), started(ann, body: "You idiot."))
    revise_to(ann, 1, "You  idiot.")
    expect mo.open_tab("/cases/1/1").texts(css(".ruling-panel button"))
      == ["Uphold and remove", "Reject and clear"]
    expect rule_on(mo, 1, :keep_edit) fails e and e.message == "There's no edit to keep."
    rule_on(mo, 1, :remove)
    expect reverse_to(mo, 1, :keep_edit) fails e and e.message == "There's no edit to keep."
  })
}

// ## An edit between two rulings

test "a typo that's mended between two rulings changes nobody's record" with test_tabs {
  play(() => {
    (ann, flaggers, mo) = two_texts("You fool.", "I disagre.")
    first = each(Verdict.clear, Verdict.keep_edit)
    rule_on(mo, 1, first)
    revise_to(ann, 1, "I disagree.")
    if first is :keep_edit { reverse_to(mo, 1, :clear) }
    kill()
    start([])

    tab = mo.open_tab("/cases/1/1")
    tab.click("Reverse this ruling")
    expect tab.texts(css(".notice :is(p, strong)")) == [reversal_warning, "Slugs", "I disagre."]
    tab.type("Why are you reversing it?", "The first text was an insult.")
    tab.click("Uphold, but keep the edit")
    expect next_weights(flaggers) == [66, 33]
    expect seen_by(mo, 1).wording?.body == "I disagree."
    expect revise_to(ann, 1, "You fool.") fails e and e.message.contains("can't be put back")
    revise_to(ann, 1, "I disagre.")
  })
}

test "an edit can't be kept while the post has words whose flag that would uphold" with test_tabs {
  play(() => {
    (ann, flaggers, mo) = two_texts("You fool.", "I disagre.")
    rule_on(mo, 1, :clear)
    revise_to(ann, 1, each("You fool.", "You\nfool."))
    tab = mo.open_tab("/cases/1/1")
    tab.click("Reverse this ruling")
    expect tab.texts(css(".ruling-panel button")) == ["Uphold and remove", "Cancel"]
    expect reverse_to(mo, 1, :keep_edit) fails e and e.message == "There's no edit to keep."

    revise_to(ann, 1, "Sorry.")
    reverse_to(mo, 1, :keep_edit)
    expect next_weights(flaggers) == [66, 33]
  })
}

test "keeping a later edit upholds every flag, if all were on the text that was first ruled on" {
  play(() => {
    (ann, di, mo) = (joined("ann"), joined("di"), signed_in("admin"))
    flag(di, started(ann, body: "You clown."))
    rule_on(mo, 1, :clear)
    revise_to(ann, 1, "Sorry.")
    expect file_on(mo, 1).rejected_by_keeping == 0
    reverse_to(mo, 1, :keep_edit)
    expect next_weights([di]) == [66]
  })
}

// ## What a moderator learns of a flagger

// Gives a new member a record, by a flag on a new post for each verdict.
fn with_record(name: Str, author: TestClient, verdicts: [Verdict]) -> TestClient {
  (member, mo) = (joined(name), signed_in("admin"))
  for verdict in verdicts {
    id = started(author)
    flag(member, id)
    rule_on(mo, id, verdict)
  }

  member
}

test "a moderator can't follow a member's record to learn who flagged their own post" {
  play(() => {
    (ann, (mo, _)) = (joined("ann"), invited("mo", :moderator))
    bo = with_record("bo", ann, [:remove, :remove, :clear])
    (before, mos_post, after) = (started(ann), started(mo), started(ann))
    flag(bo, before, note: "Signed, Bo.")
    flag(bo, mos_post)
    rule_on(signed_in("admin"), mos_post, :remove)
    flag(bo, after, note: "Signed, Bo.")
    expect file_on(mo, after).flags == file_on(mo, before).flags
    expect file_on(mo, after).weight == file_on(mo, before).weight
  })
}

test "the queue goes by exact weights, but a moderator sees only rough ones" with test_tabs {
  play(() => {
    (ann, cy, mo) = (joined("ann"), joined("cy"), signed_in("admin"))
    (bo, di) =
      (with_record("bo", ann, [:remove, :remove, :clear]), with_record("di", ann, [:clear]))
    flag(di, started(ann, body: "First."))
    flag(cy, started(ann, body: "Second."))
    flag(bo, started(ann, body: "Third."), :spam, "It's an advert.")

    tab = mo.open_tab("/queue")
    expect tab.texts(css(".queue .weight, .gist"))
      == ["50+", "Third.", "50+", "Second.", "under 50", "First."]
    expect queued_weights(mo) == [(7, 50), (6, 50), (5, 0)]
    tab.click("Open the heaviest case")
    expect tab.texts(css(".flag-total, .flags strong, .flags q"))
      == ["1 flag, weighing 50+", "Spam", "It's an advert."]

    // The author's id and their count of offenses aren't about any flagger.
    sent = mo.post_call(Server.moderation.case_page(7, 1)).body.replace(id_of(mo, "ann"), "")
    shown = tab.screen().replace("2 of their other posts are swept or have upheld flags.", "")
    for secret in ["60", "upheld"] {
      expect not sent.contains(secret) and not shown.contains(secret)
    }

    bos_tab = bo.open_tab("/my-flags")
    expect bos_tab.is_visible("Your next flag weighs 60")
    expect bos_tab.texts(css("tbody td"))[1..4] == ["Spam", "60", "Waiting"]
  })
}

test "a post is hidden by its exact weight, which its case and ruling round down" with test_tabs {
  play(() => {
    (ann, mo) = (joined("ann"), signed_in("admin"))
    (bo, di) =
      (with_record("bo", ann, [:remove, :remove, :clear]), with_record("di", ann, [:clear]))
    id = started(ann)
    all_flag([bo, joined("cy"), di], id)
    tab = mo.open_tab("/cases/{id}/1")
    expect tab.texts(css(".case .badge, .flag-total")) == ["Visible", "3 flags, weighing 100+"]
    flag(joined("ed"), id)
    tab.reload()
    expect tab.texts(css(".case .badge, .flag-total")) == ["Hidden", "4 flags, weighing 150+"]
    tab.click("Uphold and remove")
    tab.visit("/rulings")
    expect tab.texts(css("tbody td"))[..3] == ["You fool.", "ann", "150+"]
  })
}
