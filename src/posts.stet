// What authors do to their own posts.
import calls { Edit, Seen }
import server/backend { Tx, User }
import ./post { Wording }
import ./shown_post { PostVersion }
import ./state { State }

export mutation revise(
  _user: User,
  edit db: State,
  edit tx: Tx,
  id: Int,
  change: Edit<Wording>,
) -> Wording {
  db.revise_post(tx, id, change)
}

// This is apart from `revise`, so that an edit from before the post was hidden can't use it up.
export mutation repair(
  _user: User,
  edit db: State,
  edit tx: Tx,
  id: Int,
  change: Edit<Wording>,
) -> Wording {
  db.repair_post(tx, id, change)
}

export mutation delete(_user: User, edit db: State, edit tx: Tx, seen: Seen<PostVersion>) {
  db.delete_post(tx, seen)
}
