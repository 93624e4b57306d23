import test_tabs { css }
import server/scenarios
import ./account { joined }
import ./main { play }

test "topics are listed with the newest first" with scenarios, test_tabs {
  play(() => {
    ann = joined("ann")
    _ = ann.send(Server.topics.start("Tomatoes", "Mine have split."))
    _ = ann.send(Server.topics.start("Slugs", "They're back."))
    expect ann.open_tab("/").texts(css("li")) == ["Slugs (ann)", "Tomatoes (ann)"]
  })
}
