// What any screen may need to know about the person who is signed in.
import server/backend { User }
import ../share/weights { Record }
import ./state { State }

pub data Overview {
  name: Text,
  record: Record,
  unread_count: Int,  // how many of their posts have news
  queue_size: Int?,   // none unless they're a moderator
}

export query mine(user: User, db: State) -> Overview {
  Overview {
    name: db.name_for(user, user.id),
    record: db.own_record(user),
    unread_count: db.unread_news(user).size,
    queue_size: db.queue_size(user),
  }
}
