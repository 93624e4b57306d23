// Removing a member's flood of posts in one step, and restoring them.
import calls { Seen }
import server/backend { Now, Staff, Tx }
import ../share/measures { Span }
import ./required_text { StepNote }
import ./state { database, State, SweepPlan }

export query plan(staff: Staff, now: Now, id: Text, span: Span) -> SweepPlan {
  database.state().plan_sweep(staff, database.members().get(id), span, now)
}

export mutation sweep(
  _: Staff,
  edit db: State,
  edit tx: Tx,
  seen: Seen<SweepPlan>,
  note: StepNote,
) {
  db.sweep(tx, seen, note)
}

// With no `post_id`, this restores all that the sweep still holds.
export mutation restore(
  _: Staff,
  edit db: State,
  edit tx: Tx,
  id: Text,
  sweep_number: Int,
  post_id: Int?,
  note: StepNote,
) {
  db.restore(tx, id, sweep_number, post_id, note)
}
