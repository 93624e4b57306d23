// The steps that a moderator can take about a member. Each goes in that member's history.
part of state

pub fn State.suspend(edit self, tx: Tx, member_id: Str, term: Term, note: StepNote) {
  _ = ordinary_member(tx.members.get(member_id))
  @add_step(tx, member_id, :suspension(tx.now + term.length), note)
}

// The suspension that a moderator chose to lift. They're refused if another has replaced it.
pub data SuspensionVersion { member_id: Text, suspension: Suspension }

pub fn State.lift(edit self, tx: Tx, seen: Seen<SuspensionVersion>, note: StepNote) {
  member_id = seen.value.member_id
  if member_id == tx.user_id { fail calls.forbidden("You can't lift your own suspension.") }
  suspension = @suspension_of(member_id, tx.now) else fail calls.invalid("They aren't suspended.")
  seen.check_unchanged(SuspensionVersion { member_id, suspension })
  @add_step(tx, member_id, :lifting, note)
}

fn State.add_step(edit self, tx: Tx, member_id: Str, measure: Measure, note: StepNote) {
  var history = @histories.get(member_id) else History {}
  history.steps.push(Step { moderator_id: tx.user_id, measure, note, taken_at: tx.now })
  @histories.put(member_id, history)
}
