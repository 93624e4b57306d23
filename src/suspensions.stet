// Suspending a member, and lifting that.
import calls { Seen }
import server/backend { Now, Staff, Tx, User }
import ../share/measures { Term }
import ./history { Suspension }
import ./required_text { StepNote }
import ./state { State, SuspensionVersion }

// An open page runs a query that takes `now` every two seconds, so this isn't part of a larger one.
export query mine(user: User, db: State, now: Now) -> Suspension? { db.own_suspension(user, now) }

export mutation suspend(
  _: Staff,
  edit db: State,
  edit tx: Tx,
  id: Text,
  term: Term,
  note: StepNote,
) {
  db.suspend(tx, id, term, note)
}

export mutation lift(
  _: Staff,
  edit db: State,
  edit tx: Tx,
  seen: Seen<SuspensionVersion>,
  note: StepNote,
) {
  db.lift(tx, seen, note)
}
