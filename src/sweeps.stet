// Removing a member's flood of posts in one step.
import calls { Seen }
import server/backend { Now, Staff, Tx }
import ../share/measures { Span }
import ./history { StepNote }
import ./state { database, State, SweepPlan }

export query plan(staff: Staff, now: Now, id: Text, span: Span) -> SweepPlan {
  database.state().plan_sweep(staff, database.members().get(id), span, now)
}

export mutation sweep(
  _: Staff,
  edit db: State,
  edit tx: Tx,
  seen: Seen<SweepPlan>,
  note: StepNote,
) {
  db.sweep(tx, seen, note)
}
