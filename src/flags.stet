// Flagging a post.
import calls { Seen }
import server/backend { Tx, User }
import ../share/terms { Reason }
import ./case { Note }
import ./shown_post { PostVersion }
import ./state { State }

// A flag goes on its flagger's record, so it's refused if the post isn't what they read.
export mutation raise(
  _user: User,
  edit db: State,
  edit tx: Tx,
  seen: Seen<PostVersion>,
  reason: Reason,
  note: Note,
) {
  db.raise_flag(tx, seen, reason, note)
}
