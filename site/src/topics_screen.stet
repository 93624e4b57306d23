// The forum's front page.
import avatar { Avatar }
import icons { Icon }
import router
import widgets/tabs
import ../../share/boards { Board }
import ../../share/spacing
import ../../src/suspensions
import ../../src/topics { ListedTopic, Search }
import ./parts { Ago, BoardBadge }
import ./shell { Shell }

view TopicsScreen(board: Board? = none, search: Search = "", before: Text? = none) at "/" in Shell {
  live page = await Server.topics.list(board, search, before)
  live suspension = await Server.suspensions.mine()

  fn find(words: Search) { router.push(address(board, words)) }

  <main class="flow reading">
    <header>
      <hgroup>
        <h1>"Topics"</h1>
        <p>"We look after this place together. " <a href="/guide">"How flagging works"</a></p>
      </hgroup>
      if @suspension is none {
        <a class="button primary" href="/new"><Icon name={icons.plus}/>"New topic"</a>
      }
    </header>
    <div class="filters">
      <BoardTabs board={board} on.select={router.push(address(value, search))}/>
      <form role="search" key={search} on.submit={find(form)}>
        <input
          type="search"
          name="words"
          aria-label="Search topics"
          placeholder="Search topics"
          value={search}
        />
      </form>
    </div>
    <tabs.Panel id="boards">
      if @page.topics.is_empty() {
        <p class="empty">
          if spacing.is_blank(search) {
            "There are no topics here yet."
            if @suspension is none { " Why not start one?" }
          } else {
            "No topic has those words."
          }
        </p>
      }
      <ul class="topics">
        for topic in @page.topics { <TopicRow topic={topic}/> }
      </ul>
    </tabs.Panel>
    <div class="row">
      if before is not none { <a href={address(board, search)}>"Newest topics"</a> }
      if @page.next is some(next) {
        <a href={address(board, search, before: next)} class="end">"Older topics"</a>
      }
    </div>
  </main>
}

fn address(board: Board?, search: Str, before: Text? = none) -> Href {
  "/?board={board?.name else ""}&search={search}&before={before else ""}"
}

view BoardTabs(board: Board?, on.select: Board?) {
  live choices: List<Board?> = [none] + Board.all.map(it => some(it))

  <tabs.Tabs
    id="boards"
    aria-label="Boards"
    items={@choices}
    selected={board}
    on.select={on.select(value)}
  >
    view label(choice) { {choice?.label else "All"} }
  </tabs.Tabs>
}

view TopicRow(topic: ListedTopic) {
  <li>
    <Avatar name={topic.author}/>
    <div>
      <h2><a href="/topics/{topic.id}">{topic.title}</a></h2>
      <p class="excerpt">
        // A title that was saved by an earlier build may be invisible, and leave nothing to click.
        if not topic.excerpt.is_empty() {
          <a href="/topics/{topic.id}" tabindex="-1">{topic.excerpt}</a>
        }
      </p>
      <p class="byline">
        <BoardBadge board={topic.board}/>
        <span class="author">{topic.author}</span>
        <span class="replies">{topic.reply_count.with_noun("reply", "replies")}</span>
        <Ago moment={topic.active_at}/>
      </p>
    </div>
  </li>
}
