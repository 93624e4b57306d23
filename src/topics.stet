// Starting topics and listing them.
import server/backend { Tx, User }
import ./account
import ./post { Body, Title, Wording }
import ./state { State }

pub data ListedTopic { key id: Int, title: Text?, author: Text }

export query list(user: User, db: State) -> List<ListedTopic> {
  db.newest_posts(user).map(((id, first)) => ListedTopic {
    id,
    title: first.wording.title,
    author: account.name_of(db, first.author_id),
  })
}

export mutation start(_user: User, edit db: State, edit tx: Tx, title: Title, body: Body) -> Int {
  db.start_topic(tx, Wording { title, body })
}
