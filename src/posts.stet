// A member's own posts, and what they can do to them.
import calls { Edit, Seen }
import server/backend { Tx, User }
import ./post { Wording }
import ./shown_post { PostVersion, ShownPost }
import ./state { State }
import ./topics { Place }

const page_size = 20

// If there's any `unread_news`, it's what to pass to `mark_read`.
pub data OwnPost { post: ShownPost, place: Place, unread_news: Int? }

pub data OwnPosts { posts: List<OwnPost>, next: Text? }

// Posts with unread news come at the top of the first page, however old they are.
export query mine(user: User, db: State, before: Text?) -> OwnPosts {
  unread = db.unread_news(user)
  page = db.own_posts(user, before else "", page_size)
  var ids: List<Int> = if before is none { unread.keys() } else { [] }
  ids += page.items.filter(id => not ids.has(id))
  posts = ids.map(id => OwnPost {
    post: db.shown_post(user, id),
    place: topics.place_of(db, user, id),
    unread_news: unread.get(id),
  })

  OwnPosts { posts, next: page.next }
}

export mutation mark_read(_user: User, edit db: State, edit tx: Tx, id: Int, news_count: Int) {
  db.mark_read(tx, id, news_count)
}

export mutation revise(
  _user: User,
  edit db: State,
  edit tx: Tx,
  id: Int,
  change: Edit<Wording>,
) -> Wording {
  db.revise_post(tx, id, change)
}

// This is apart from `revise`, so that an edit from before the post was hidden can't use it up.
export mutation repair(
  _user: User,
  edit db: State,
  edit tx: Tx,
  id: Int,
  change: Edit<Wording>,
) -> Wording {
  db.repair_post(tx, id, change)
}

export mutation delete(_user: User, edit db: State, edit tx: Tx, seen: Seen<PostVersion>) {
  db.delete_post(tx, seen)
}
