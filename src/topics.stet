// Listing topics, reading them, starting them and replying.
import calls
import server/backend { Tx, User }
import ../share/boards { Board }
import ./post { Wording }
import ./required_text { Body, Title }
import ./searching { Words }
import ./shown_post { PostVersion, ShownPost }
import ./shown_quote { ShownQuote }
import ./state { Activity, State }

const topics_per_page = 25
const posts_per_page = 30

pub type Search = Text where it.char_count() <= 200, "Search for up to 200 characters."

pub data ListedTopic {
  key id: Int,
  board: Board,
  title: Text,
  excerpt: Text,
  author: Text,
  reply_count: Int,
  active_at: Moment,
}

// `next` is what to pass as `before` for the following page, if there is one.
pub data TopicPage { topics: List<ListedTopic>, next: Text? }

pub data Thread {
  board: Board,
  title: Text,
  posts: List<ShownPost>,
  quotes: Map<Int, PlacedQuote>,  // by the reply's id
  page: Size,
  page_count: Size,
  takes_replies: Bool,
}

// Where to find a post.
pub data Place { topic_id: Int, topic_title: Text, page: Int, post_id: Int }

// A quote, and where to find the post that it's from.
pub data PlacedQuote { quote: ShownQuote, place: Place }

// Gives the most recently active topics first. access/front_page.stet says which are listed.
export query list(
  user: User,
  db: State,
  board: Board?,
  search: Search,
  before: Text?,
) -> TopicPage {
  (words, end_id) = (Words(search), before?.to_int() else Int.max_value())

  // One more than a page shows that there's another.
  found = most_recent(db, board, topics_per_page + 1, activity => {
    activity.active_post_id < end_id and is_match(db, user, activity, words)
  })

  on_page = found[..min(found.size, topics_per_page)]
  TopicPage {
    topics: on_page.map(activity => listed(db, user, activity)),
    next: if found.size > topics_per_page {
      "{on_page[topics_per_page - 1].active_post_id}"
    } else {
      none
    },
  }
}

// The `count` most recently active of a board's wanted topics, in order. `is_wanted` may be costly,
// so it's only asked of a topic that's recent enough.
fn most_recent(
  db: State,
  board: Board?,
  count: Int,
  is_wanted: fn(Activity) -> Bool fails calls.CallError,
) -> List<Activity> {
  var best = List<Activity>()
  for row in db.topics.all_by(it => it.last_post).reversed() {
    (topic_id, topic) = (row.key(), row.value())
    id_to_beat = best.get(count - 1)?.active_post_id else 0

    // The walk goes by the last post that was added. A topic's active post may be far older than
    // that, but is never newer, so from here on no topic could get in.
    if topic.last_post_id < id_to_beat { break }
    if board is not none and board != topic.board { continue }
    activity = db.activity_of(topic_id)
    if activity.active_post_id > id_to_beat and is_wanted(activity) {
      best.insert(best.partition_point(it => it.active_post_id > activity.active_post_id), activity)
      best.truncate(count)
    }
  }

  best
}

// Only what this user may read is searched, or a search could spell out a hidden post.
fn is_match(db: State, user: User, activity: Activity, words: Words) -> Bool {
  first = db.first_post_if_listed(user, activity) else return false
  words.are_all_in(first.wording?.whole_text() else "")
}

fn listed(db: State, user: User, activity: Activity) -> ListedTopic {
  first = db.shown_post(user, activity.topic_id)
  ListedTopic {
    id: first.id,
    board: db.topic(first.id).board,
    title: first.title(),
    excerpt: first.wording?.excerpt() else "",
    author: first.author,
    reply_count: db.reply_count(first.id),
    active_at: db.shown_post(user, activity.active_post_id).written_at,
  }
}

// If there's no such page, this gives the nearest one.
export query thread(user: User, db: State, id: Int, page: Int) -> Thread {
  board = db.topic(id).board
  post_ids = db.posts_in(id)
  page_count = post_ids.size.ceil_div(posts_per_page)
  shown_page = page.clamp(1, page_count)
  start = (shown_page - 1) * posts_per_page
  on_page = post_ids[start..min(start + posts_per_page, post_ids.size)]
  title = db.shown_post(user, id).title()
  var quotes = Map<Int, PlacedQuote>()
  for reply_id in on_page {
    quote = db.shown_quote(user, reply_id) else continue
    quotes[reply_id] = PlacedQuote { quote, place: place_in(id, title, post_ids, quote.post_id) }
  }

  Thread {
    board,
    title,
    posts: on_page.map(post_id => db.shown_post(user, post_id)),
    quotes,
    page: shown_page,
    page_count,
    takes_replies: db.takes_replies(id),
  }
}

pub fn place_of(db: State, user: User, post_id: Int) -> Place {
  topic_id = db.shown_post(user, post_id).topic_id
  place_in(topic_id, db.shown_post(user, topic_id).title(), db.posts_in(topic_id), post_id)
}

fn place_in(topic_id: Int, topic_title: Str, post_ids: [Int], post_id: Int) -> Place {
  earlier_count = post_ids.count(id => id < post_id)
  Place { topic_id, topic_title, page: earlier_count / posts_per_page + 1, post_id }
}

export mutation start(
  _user: User,
  edit db: State,
  edit tx: Tx,
  board: Board,
  title: Title,
  body: Body,
) -> Int {
  db.start_topic(tx, board, Wording { title, body })
}

export mutation reply(
  user: User,
  edit db: State,
  edit tx: Tx,
  topic_id: Int,
  body: Body,
  quoted: PostVersion? = none,
) -> Place {
  id = db.add_reply(tx, topic_id, body, quoted)
  place_of(db, user, id)
}
