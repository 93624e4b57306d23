// The forum's front page.
import ../../src/topics
import ./layout { Layout }

view TopicsScreen() at "/" in Layout {
  live listed = await Server.topics.list(none, "", none)

  <button on.click={Server.sign_out("/")}>"Sign out"</button>
  <ul class="list">
    for topic in @listed.topics { <li>"{topic.title} ({topic.author})"</li> }
  </ul>
}
