import test_tabs { css }
import server/scenarios { wait }
import ./account { joined, signed_in }
import ./flags { flag }
import ./main { play }
import ./moderation { reverse_to, rule_on }
import ./people { invited }
import ./posts { revise_to }
import ./topics { started }

test "a moderator finds the rulings on other people's posts, with the latest first"
    with scenarios, test_tabs {
  play(() => {
    (ann, bo, (mo, _), admin) =
      (joined("ann"), joined("bo"), invited("mo", :moderator), signed_in("admin"))
    tab = mo.open_tab("/rulings")
    expect tab.is_visible("Nothing has been ruled on yet.")
    flag(bo, started(ann, body: "Buy my seeds."))
    rule_on(mo, 1, :clear)
    for author in [copy ann, copy mo, copy ann] { flag(bo, started(author)) }
    for id in 2..=3 { rule_on(admin, id, :clear) }
    wait(1m)
    reverse_to(mo, 1, :remove)
    wait(5s)

    expect tab.texts(css(".row-link")) == ["Buy my seeds.", "You fool."]
    cells = tab.texts(css("tbody td"))
    expect cells[6..11] == ["You fool.", "ann", "under 50", "Rejected, text cleared", "Admin"]
    expect cells[3].starts_with("Upheld, post removed") and cells[3].ends_with("on reversal")
    tab.visit("/rulings?search=SEEDS")
    expect tab.texts(css(".row-link")) == ["Buy my seeds."]

    expect mo.send(Server.rulings.list(Query { search: "ANN\u{3000}seeds" })).total == 1
    cleared = mo.send(Server.rulings.list(Query {}.with_filter_value("verdict", "clear")))
    expect cleared.total == 1 and cleared.rows[0].post_id == 2
  })
}

test "a ruling is found by its flagged text, its author or its moderator, and by nothing else"
    with scenarios {
  play(() => {
    (ann, mo) = (joined("ann"), signed_in("admin"))
    flag(joined("bo"), started(ann, body: "You fo\u{200b}ol."))
    revise_to(ann, 1, "Sorry.")
    rule_on(mo, 1, :keep_edit)
    for (search, total) in [("fool", 1), ("ann", 1), ("admin", 1), ("sorry", 0), ("bo", 0)] {
      expect mo.send(Server.rulings.list(Query { search })).total == total
    }
  })
}
