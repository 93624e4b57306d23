import server/access_test { Customer }
import server/scenarios { TestClient, anonymous, checkpoint }
import server/two_worlds
import ./account { joined, mailed_code, signed_in }
import ./case_file { CaseVersion }
import ./flags { all_flag, flag, three_newcomers }
import ./main { play }
import ./moderation { file_on, reverse_to, rule_on }
import ./people { id_of, invited }
import ./post { Wording }
import ./posts { delete_by, new_body, repair_to, revise_to, version }
import ./shown_post { PostVersion }
import ./shown_quote { answer }
import ./suspensions { lift_by, suspend_by }
import ./sweeps { restore_by, sweep_by }
import ./topics { started }
import ./reset

// This fails if a user can see or change what's another's, or use what's only for staff. It finds
// each export by itself. What the forum is meant to share is listed here.
test "each route keeps users apart" with scenarios {
  set_time_limit(5m)
  access_test.run(play, set_up_users, [
    :shared("/_calls/account/join"),
    :shared("/_calls/reset/*"),
    :shared("/_calls/topics/*"),
    :shared("/_calls/flags/raise"),
  ])
}

// The test above lets a `:shared` route send anything. The next ones play a scene twice, changing
// only a secret, and fail if any route then sends an outsider something different.
test "only moderators can tell what a member's email address is" with scenarios {
  set_time_limit(5m)
  two_worlds.run(play, worlds => {
    (admin, (bo, _)) = (signed_in("admin"), invited("bo"))
    _ = worlds.secretly_either(
      owner: admin,
      outsiders: [bo, anonymous()],
      () => admin.post_call(Server.people.invite("Ann", "ann@example.com", :member)),
      () => admin.post_call(Server.people.invite("Ann", "amy@example.com", :member)),
    )
  })
}

// The post goes through its whole life, so that any stage could give the flagger away.
test "neither the author nor a moderator can tell who flagged a post" with scenarios {
  set_time_limit(20m)
  stage = each("hidden", "repaired", "reversed")
  two_worlds.run(play, worlds => {
    ((ann, _), crowd) = (invited("ann", :moderator), three_newcomers())
    (ed, admin) = (joined("ed"), signed_in("admin"))
    all_flag(crowd[..2], started(ann))
    reverse_another_case(crowd[0], crowd[1])
    third_flag = Server.flags.raise(version(ann, 1), :spam, "")
    _ = worlds.secretly_either(
      owner: ed,
      outsiders: [ann, admin, crowd[0]],
      () => ed.post_call(third_flag),
      () => crowd[2].post_call(third_flag),
    )

    if stage != "hidden" { repair_to(ann, 1, "I disagree.") }
    if stage == "reversed" {
      rule_on(admin, 1, :remove)
      reverse_to(admin, 1, :clear)
    }

    moderate_others(ann)
    try_to_reverse([ann, admin, crowd[0]], admin)
  })
}

test "an author can't read a flag's note, even if they're a moderator" with scenarios {
  set_time_limit(10m)
  is_ruled = each(false, true)
  two_worlds.run(play, worlds => {
    ((ann, _), crowd) = (invited("ann", :moderator), three_newcomers())
    all_flag(crowd[..2], started(ann))
    reverse_another_case(crowd[0], crowd[1])
    seen = version(ann, 1)
    _ = worlds.secretly_either(
      owner: signed_in("admin"),
      outsiders: [ann, crowd[0]],
      () => crowd[2].post_call(Server.flags.raise(seen, :spam, "She's my neighbor.")),
      () => crowd[2].post_call(Server.flags.raise(seen, :spam, "She's my sister.")),
    )

    if is_ruled { rule_on(signed_in("admin"), 1, :clear) }
    moderate_others(ann)
    try_to_reverse([ann, crowd[0]], signed_in("admin"))
  })
}

// Ed's flag weighs 66 and Di's 50, so any sign of an exact weight would tell them apart.
test "neither the author nor a moderator can tell a flagger by their record" with scenarios {
  set_time_limit(10m)
  is_ruled = each(false, true)
  two_worlds.run(play, worlds => {
    ((ann, _), crowd, ed) = (invited("ann", :moderator), three_newcomers(), joined("ed"))
    all_flag(crowd[..2], started(ann))
    reverse_another_case(crowd[0], ed)
    admin = signed_in("admin")
    reverse_to(admin, 2, :remove)
    third_flag = Server.flags.raise(version(ann, 1), :spam, "")
    _ = worlds.secretly_either(
      owner: ed,
      outsiders: [ann, admin],
      () => ed.post_call(third_flag),
      () => crowd[2].post_call(third_flag),
    )

    if is_ruled { rule_on(admin, 1, :clear) }
    moderate_others(ann)
    try_to_reverse([ann, admin], admin)
  })
}

test "an author can't tell that a post is flagged until that has an effect" with scenarios {
  set_time_limit(5m)
  two_worlds.run(play, worlds => {
    ((ann, _), bo, cy) = (invited("ann", :moderator), joined("bo"), joined("cy"))
    first_flag = Server.flags.raise(version(ann, started(ann)), :spam, "")
    reverse_another_case(bo, cy)
    _ = worlds.secretly(owner: bo, outsiders: [ann, cy], () => bo.post_call(first_flag))

    moderate_others(ann)

    // A right guess at the case has to be refused just as if there were none.
    wording_now = version(ann, 1).value.wording
    guess = CaseVersion { post_id: 1, number: 1, flag_count: 1, ruling_count: 0, wording_now }
    _ = ann.post_call(Server.moderation.rule(Seen.of(guess), :clear, ""))
    _ = ann.post_call(
      Server.moderation.reverse(
        Seen.of(CaseVersion { ..guess, ruling_count: 1 }),
        :clear,
        "Why not?",
      )
    )
  })
}

test "a sweep doesn't tell its author of a flag, even if they become a moderator" with scenarios {
  set_time_limit(5m)
  two_worlds.run(play, worlds => {
    ((ann, ann_id), bo, cy, admin) =
      (invited("ann"), joined("bo"), joined("cy"), signed_in("admin"))
    first_flag = Server.flags.raise(version(ann, started(ann)), :spam, "")
    reverse_another_case(bo, cy)
    _ = worlds.secretly(owner: bo, outsiders: [ann, cy], () => bo.post_call(first_flag))
    suspend_by(admin, ann_id)
    _ = sweep_by(admin, ann_id)
    admin.send(Server.people.set_role(ann_id, :moderator))
    moderate_others(ann)

    _ = ann.post_call(Server.sweeps.plan(ann_id, :ever))
    _ = ann.post_call(Server.sweeps.restore(ann_id, 1, 1, "Why not?"))
    guess = SweepPlan { member_id: ann_id, span: :ever, post_count: 1, case_count: 1 }
    _ = ann.post_call(Server.sweeps.sweep(Seen.of(guess), "Why not?"))
  })
}

// two_worlds can't make up a case's version by itself, so it needs to see a reversal that works.
fn reverse_another_case(author: TestClient, flagger: TestClient) {
  (id, admin) = (started(author, "Snails"), signed_in("admin"))
  flag(flagger, id)
  rule_on(admin, id, :remove)
  reverse_to(admin, id, :clear)
}

// Nor can it make up an invitation, a suspension or a sweep. This leaves one of each to undo.
fn moderate_others(moderator: TestClient) {
  moderator.send(Server.people.invite("tom", "tom@example.com", :member))
  moderator.send(Server.people.invite("una", "una@example.com", :member))
  moderator.send(Server.people.withdraw(id_of(moderator, "una")))
  take_each_step(moderator, invited("sam"))
}

fn take_each_step(moderator: TestClient, unruly: (TestClient, Text)) {
  (member, id) = unruly
  (first, _) = (started(member, "Seeds"), started(member, "Bulbs"))
  suspend_by(moderator, id)
  _ = sweep_by(moderator, id)
  restore_by(moderator, id, first)
  lift_by(moderator, id)
  suspend_by(moderator, id)
}

fn try_to_reverse(outsiders: [TestClient], admin: TestClient) {
  seen = Seen.of(file_on(admin, 1).version)
  for outsider in outsiders {
    _ = outsider.post_call(Server.moderation.reverse(seen, :remove, "Why not?"))
  }
}

test "other members can't tell what a hidden post says" with scenarios {
  set_time_limit(5m)
  two_worlds.run(play, worlds => {
    (ann, crowd, ed) = (joined("ann"), three_newcomers(), invited("ed").0)
    _ = worlds.secretly_either(
      owner: ann,
      outsiders: [ed, anonymous()],
      () => ann.post_call(Server.topics.start(:general, "Fools", "You're all fools.")),
      () => ann.post_call(Server.topics.start(:general, "Clowns", "You're all clowns.")),
    )

    _ = answer(crowd[0], 1)
    all_flag(crowd, 1)
    _ = ed.send(Server.topics.reply(1, "What did I miss?"))

    // A right guess has to be refused just as a wrong one is.
    wording = Wording { title: "Fools", body: "You're all fools." }
    guess = Seen.of(PostVersion { id: 1, wording })
    _ = ed.post_call(Server.flags.raise(guess, :spam, ""))
    _ = ed.post_call(Server.topics.reply(1, "Hm.", guess.value))
    _ = ed.post_call(Server.posts.delete(guess))
    _ = ed.post_call(Server.posts.revise(1, Edit.of(wording, wording)))
    _ = ed.post_call(Server.posts.repair(1, Edit.of(wording, wording)))
  })
}

test "no other member or moderator can tell what a deleted post said" with scenarios {
  set_time_limit(5m)
  two_worlds.run(play, worlds => {
    (ann, (bo, _), admin) = (joined("ann"), invited("bo"), signed_in("admin"))
    flag(bo, started(ann))
    _ = bo.send(Server.topics.reply(1, "That's rude."))
    reverse_another_case(ann, bo)
    (first, second) =
      (new_body(ann, 1, "I live at Elm Farm."), new_body(ann, 1, "I live at Oak Farm."))
    _ = worlds.secretly_either(
      owner: ann,
      outsiders: [bo, admin],
      () => ann.post_call(Server.posts.revise(1, first)),
      () => ann.post_call(Server.posts.revise(1, second)),
    )

    reply_id = answer(ann, 1)
    delete_by(ann, 1)
    flag(bo, reply_id)
    _ = admin.post_call(Server.moderation.case_page(reply_id, 1))
    rule_on(admin, 1, :clear)
    moderate_others(admin)
  })
}

test "a member can't tell what a disabled account's name is" with scenarios {
  set_time_limit(5m)
  two_worlds.run(play, worlds => {
    (ann, bo, admin, since) = (joined("ann"), joined("bo"), signed_in("admin"), checkpoint())
    _ = worlds.secretly_either(
      owner: admin,
      outsiders: [ann, anonymous()],
      () => admin.post_call(Server.people.invite("Bo is a thief", "vic@example.com", :member)),
      () => admin.post_call(Server.people.invite("Bo is a fraud", "vic@example.com", :member)),
    )

    anonymous().send(Server.reset.set_password(mailed_code("vic", since), "a-password"))
    vic = signed_in("vic")

    // Ann goes by what Vic read, since reading the topic now would rightly give her his name.
    seen = version(vic, started(vic))
    _ = ann.send(Server.topics.reply(1, "Hm.", seen.value))
    _ = answer(vic, answer(bo, 1))
    ann.send(Server.flags.raise(seen, :spam, ""))
    admin.send(Server.people.set_disabled(id_of(admin, "vic"), true))
    reverse_another_case(bo, admin)
    moderate_others(admin)
  })
}

// List what a lower role may use after `except`, so that a route that's added later is refused too.
const only_for_admins = """
  /_calls/people/* except /_calls/people/list /_calls/people/invite /_calls/people/withdraw
  /_calls/people/set_disabled
  """

// This is called for each of two users, on one server. If the test can't make an export work, it
// prints a line to add here, and a release waits for that.
fn set_up_users(name: Str) -> Customer {
  (user, signed_out, admin) = (joined(name), joined("old-{name}"), signed_in("admin"))
  expect signed_out.post("/_calls/sign_out", "").status() == 204
  ((clerk, _), (leaver, leaver_id)) =
    (invited("clerk-{name}", :moderator), invited("left-{name}", :moderator))
  unruly = invited("unruly-{name}")
  revise_to(user, started(user), "Second thoughts.")
  delete_by(user, started(user))
  flag(user, started(admin))
  hidden = started(user)
  all_flag([admin, clerk, leaver], hidden)
  repair_to(user, hidden, "I disagree.")

  // A case's page has its author's id, and the test only tries a ruling once it's done with them.
  seen = file_on(clerk, hidden).version
  clerk.send(Server.moderation.rule(Seen.of(seen), :clear, ""))
  ruled = CaseVersion { ..seen, ruling_count: 1 }
  clerk.send(Server.moderation.reverse(Seen.of(ruled), :keep_edit, "I misread it."))
  take_each_step(clerk, unruly)
  Customer {
    people: [user],
    staff: [copy admin, copy clerk],  // They may see every user's data.
    staff_only: [
      "/_calls/people/*",
      "/_calls/member_page/*",
      "/_calls/moderation/*",
      "/_calls/rulings/*",
      "/_calls/sweeps/*",
      "/_calls/suspensions/* except /_calls/suspensions/mine",
    ],
    refused: [(signed_out, "/_calls/overview/mine"), (clerk, only_for_admins)],
    leavers: [(leaver, admin.new_call(Server.people.set_disabled(leaver_id, true)))],
  }
}
