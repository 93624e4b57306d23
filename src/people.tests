import test_tabs { css, open_tab }
import server/scenarios { TestClient, anonymous, checkpoint, kill, start, wait }
import ./account { joined, mailed_code, signed_in }
import ./flags { flag }
import ./main { play }
import ./people
import ./required_text { StepNote }
import ./reset
import ./roles { Role }
import ./shown_quote { answer }
import ./suspensions
import ./topics { invisibles, started }

// Returns someone whom the admin has invited, and their account's id.
pub fn invited(name: Str, role: Role = :member) -> (TestClient, Text) {
  (admin, since) = (signed_in("admin"), checkpoint())
  admin.send(Server.people.invite(name, "{name}@example.com", role))
  anonymous().send(Server.reset.set_password(mailed_code(name, since), "a-password"))
  (signed_in(name), id_of(admin, name))
}

pub fn id_of(staff: TestClient, name: Str) -> Text {
  everyone = staff.send(Server.people.list())
  copy (everyone.first_where(it => it.email == "{name}@example.com") else panic("not listed")).id
}

test "an admin invites someone as a moderator, demotes them, and disables them"
    with scenarios, test_tabs {
  play(() => {
    (office, since) = (signed_in("admin").open_tab("/account"), checkpoint())
    office.click("Account menu")
    office.click("People")
    office.type("Their name", "ann")
    office.type("Their email", "ann@example.com")
    office.type("Their role", "moderator")
    office.click("Invite")
    anonymous().send(Server.reset.set_password(mailed_code("ann", since), "a-password"))

    ann = signed_in("ann")
    expect ann.send(Server.people.list()).size == 2
    office.click("Change ann@example.com")
    office.click("Make member")
    expect ann.send(Server.people.list()) fails e and e.kind is :forbidden
    office.click("Change ann@example.com")
    office.click("Disable")
    expect ann.send(Server.people.list()) fails e and e.kind is :signed_out
  })
}

test "moderators can't give a role, or change their equals or an admin" with scenarios {
  play(() => {
    ((ann, _), _) = (invited("ann", :moderator), invited("bo", :moderator))
    inviting = Server.people.invite("cy", "cy@example.com", :moderator)
    expect ann.send(inviting) fails e and e.kind is :forbidden
    for person in ann.send(Server.people.list()) {
      expect ann.send(Server.people.set_disabled(person.id, true)) fails e and e.kind is :forbidden
    }
  })
}

test "an admin can disable another, even the first, but not themselves" with scenarios {
  play(() => {
    ((ann, ann_id), first) = (invited("ann", :admin), signed_in("admin"))
    ann.send(Server.people.set_disabled(id_of(ann, "admin"), true))
    expect first.send(Server.people.list()) fails e and e.kind is :signed_out
    expect ann.send(Server.people.set_disabled(ann_id, true)) fails e and e.kind is :forbidden
  })
}

test "a name is taken whichever kind of space is typed in it" with scenarios {
  play(() => {
    admin = signed_in("admin")
    admin.send(Server.people.invite("Ann Lee", "ann@example.com", :member))
    expect admin.send(Server.people.invite("Ann\u{a0}Lee", "bo@example.com", :member)) fails e
      and e.message == "Another member has that name."
  })
}

test "withdrawing an invitation frees its name, and disabling an account doesn't" with scenarios {
  play(() => {
    ((_, ann_id), mo) = (invited("ann"), signed_in("admin"))
    mo.send(Server.people.invite("Eve", "eve@example.com", :member))
    second = Server.people.invite("eve", "other@example.com", :member)
    expect mo.send(second) fails e and e.message == "Another member has that name."
    mo.send(Server.people.withdraw(id_of(mo, "eve")))
    mo.send(second)

    mo.send(Server.people.set_disabled(ann_id, true))
    expect mo.send(Server.people.invite("Ann", "amy@example.com", :member)) fails e
      and e.message == "Another member has that name."
  })
}

test "an admin who is added at a start gets a name that nobody has" with scenarios {
  play(() => {
    signed_in("admin").send(Server.people.invite("admin  2", "ann@example.com", :member))
    start(["ADMIN_EMAIL=rescuer@example.com"])
    expect signed_in("rescuer").send(Server.people.list()).map(it => it.name).sorted()
      == ["Admin", "Admin 3", "admin  2"]
  })
}

test "nobody passes for another member by adding what can't be seen" with scenarios {
  play(() => {
    admin = signed_in("admin")
    name: UserName = each("Admin\u{200b}", "Ad\u{ad}min", "Admin\u{0}")
    expect admin.send(Server.people.invite(name, "bo@example.com", :member)) fails e
      and e.message == "Another member has that name."
  })
}

test "an invisible name or note is refused, and a blank Braille cell is a space"
    with scenarios, test_tabs {
  play(() => {
    ((_, ann_id), admin, blank) = (invited("ann"), signed_in("admin"), invisibles[each(0..4)])
    office = admin.open_tab("/people")
    office.type("Their name", blank)
    office.type("Their email", "bo@example.com")
    office.click("Invite")
    expect office.is_visible("Enter a name of up to 100 characters.")
    expect admin.send(Server.people.invite("ann\u{2800}", "bo@example.com", :member)) fails e
      and e.message == "Another member has that name."
    expect admin.send(Server.suspensions.suspend(ann_id, :day, StepNote(blank))) fails e
      and e.message == "Write a note of up to 500 characters."
  })
}

// ## Former members

// Sam joins under this name, with the address sam@example.com.
fn join_as(name: UserName) -> TestClient {
  since = checkpoint()
  anonymous().send(Server.account.join(name, "sam@example.com", "a-password", none))
  code = mailed_code("sam", since)
  anonymous().send(Server.account.join(name, "sam@example.com", "a-password", code))
  signed_in("sam")
}

test "members get \"Former member\" for a disabled account's name, and moderators get the name"
    with scenarios, test_tabs {
  play(() => {
    (name, ann, (mo, _)) = (UserName("Bo is a thief"), joined("ann"), invited("mo", :moderator))
    _ = answer(ann, started(join_as(name)))
    flag(ann, 1)
    (tab, sam_id) = (ann.open_tab("/topics/1"), id_of(mo, "sam"))
    mo.send(Server.people.set_disabled(sam_id, true))
    if each(false, true) {
      kill()
      start([])
    }

    wait(10s)
    names = css(".post .author, .quote a")
    expect tab.texts(names) == ["Former member", "ann", "Former member wrote"]
    expect ann.open_tab("/").texts(css(".topics .author")) == ["Former member"]
    expect ann.open_tab("/my-flags").is_visible("Former member, in “Slugs”")
    expect mo.open_tab("/topics/1").texts(names) == [name, "ann", "{name} wrote"]
    expect mo.open_tab("/cases/1/1").texts(css(".case h2")) == ["{name}'s post"]
    expect mo.open_tab("/people").is_visible(name)

    mo.send(Server.people.set_disabled(sam_id, false))
    wait(5s)
    expect tab.texts(names) == [name, "ann", "{name} wrote"]
  })
}

test "nobody joins or is invited as \"Former member\"" with scenarios {
  play(() => {
    name: UserName = each("Former member", "former member", " FORMER\u{2800}mem\u{200b}ber")
    refusal = "That name is kept for disabled accounts."
    expect join_as(name) fails e and e.message == refusal
    expect signed_in("admin").send(Server.people.invite(name, "bo@example.com", :member)) fails e
      and e.message == refusal
  })
}
