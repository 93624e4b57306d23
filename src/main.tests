// Scenes run the real main on a simulated network, disk and clock.
import tasks
import test_tabs { BrowserTab, css, open_tab }
import server/scenarios
import ./account { join_by_form, joined, sign_in_by_form }  // `joined` is for stet eval.

// Starts the server and runs a scene. Put any settings that the server needs here, as in "LIMIT=5".
pub fn play(scene: fn()) {
  settings: [Str] = [
    "ADMIN_EMAIL=admin@example.com",
    "ADMIN_PASSWORD=a-password",
    "SMTP={scenarios.mail_relay_address("smtp")}",
    "MAIL_FROM=app@example.com",
    "SITE_URL=https://app.example",
  ]

  scenarios.run(main, settings: settings, scene)
}

// How many milliseconds late each caller in a race is. A simulation alone gives a scene only about
// ten orders, but a test that takes these runs in a new order for each of its inputs.
pub type Lag = Int where 0 <= it <= 3
pub type Lags = [Lag; 8]

// Makes `count` calls at about the same time, and returns the status of each.
pub fn race(count: Size, lags: Lags, call: concurrent fn(Int) -> scenarios.Reply) -> List<Int> {
  simulate(only: [], () => tasks.map_index(count, i => {
    _ = tasks.sleep(Duration.from_ms(lags[i]))
    Int(call(i).status())
  }))
}

// ## README.md's first try

fn sign_out(tab: BrowserTab) {
  tab.click("Account menu")
  tab.click("Sign out")
}

fn flag_slugs(tab: BrowserTab) {
  for label in ["Slugs", "Flag", "Harassment", "Send flag"] { tab.click(label) }
}

test "a newcomer follows README.md to a hidden post, a ruling and its reversal"
    with scenarios, test_tabs {
  play(() => {
    tab = open_tab("/")
    join_by_form(tab, "ann")
    tab.click("New topic")
    tab.type("Title", "Slugs")
    tab.type("Your post", "You fool.")
    tab.click("Post topic")
    for name in ["bo", "cy"] {
      sign_out(tab)
      join_by_form(tab, name)
      flag_slugs(tab)
    }

    expect tab.texts(css(".words")) == ["You fool."]
    sign_out(tab)
    sign_in_by_form(tab, "admin", "a-password")
    flag_slugs(tab)
    expect tab.is_visible("Hidden by members' flags until a moderator reviews it.")

    for label in ["Queue 1", "Open the heaviest case", "Uphold and remove", "My flags"] {
      tab.click(label)
    }

    expect tab.is_visible("Your next flag weighs 66") and tab.is_visible("ann, in “Removed topic”")

    for label in ["Rulings", "You fool.", "Reverse this ruling"] { tab.click(label) }
    tab.type("Why are you reversing it?", "It was a joke.")
    for label in ["Reject and clear", "My flags"] { tab.click(label) }
    expect tab.is_visible("Your next flag weighs 33")
    tab.click("ann, in “Slugs”")
    expect tab.texts(css(".post .badge, .words")) == ["Cleared by a moderator", "You fool."]
  })
}
