// The steps that a moderator can take about a member. Each goes in that member's history.
part of state

pub fn State.suspend(edit self, tx: Tx, member_id: Str, term: Term, note: StepNote) {
  claim succeeds
    == (tx.members.get(member_id) is some(member)
      and member.role < 1
      and not spacing.is_blank(note))
  claim if succeeds {
    every now: Moment {
      (@suspension_of(member_id, now) is not none) == (now < tx.now + term.length)
    }
  }

  _ = ordinary_member(tx.members.get(member_id))
  _ = @add_step(tx, member_id, :suspension(tx.now + term.length), note)
}

// The suspension that a moderator chose to lift. They're refused if another has replaced it.
pub data SuspensionVersion { member_id: Text, suspension: Suspension }

pub fn State.lift(edit self, tx: Tx, seen: Seen<SuspensionVersion>, note: StepNote) {
  claim if succeeds {
    every now: Moment { @suspension_of(seen.value.member_id, now) is none }
  }

  member_id = seen.value.member_id
  if member_id == tx.user_id { fail calls.forbidden("You can't lift your own suspension.") }
  suspension = @suspension_of(member_id, tx.now) else fail calls.invalid("They aren't suspended.")
  seen.check_unchanged(SuspensionVersion { member_id, suspension })
  _ = @add_step(tx, member_id, :lifting, note)
}

// What a moderator is told that a sweep would take. It's refused if that has changed since.
pub data SweepPlan { member_id: Text, span: Span, post_count: Int, case_count: Int }

// It takes a `Staff` so that no member's export can call it.
pub fn State.plan_sweep(
  self,
  _staff: Staff,
  account: members.Member?,
  span: Span,
  now: Moment,
) -> SweepPlan {
  member_id = @sweepable_member(account, now)
  @plan_of(member_id, span, @sweepable_posts(member_id, span, now))
}

pub fn State.sweep(edit self, tx: Tx, seen: Seen<SweepPlan>, note: StepNote) {
  // It takes just the posts that it should.
  claim if succeeds {
    every id: Int {
      @swept.has(id)
        == ((old @swept).has(id)
          or (old self).is_due(id, seen.value.member_id, seen.value.span, tx.now))
    }
  }

  claim identical(self, State { ..old self, histories: @histories, swept: @swept })

  SweepPlan { member_id, span, .. } = seen.value
  _ = @sweepable_member(tx.members.get(member_id), tx.now)
  ids = @sweepable_posts(member_id, span, tx.now)
  if ids.is_empty() { fail calls.invalid("There's nothing to sweep.") }
  seen.check_unchanged(@plan_of(member_id, span, ids))
  number = @add_step(tx, member_id, :sweep(span, ids.size), note)
  for id in ids { @swept.put(id, number) }
}

spec fn State.is_due(self, id: Int, member_id: Str, span: Span, now: Moment) -> Bool {
  found = @docket(id) else return false
  age = now - found.post.written_at
  found.post.author_id == member_id
    and (span is :ever or (span is :week and age <= 168h) or age <= 24h)
    and not found.post.is_deleted
    and found.standing() is not :removed
    and not found.is_cleared()
}

fn State.sweepable_posts(self, member_id: Str, span: Span, now: Moment) -> List<Int> {
  claim every id: Int { result.has(id) == @is_due(id, member_id, span, now) }

  @posts_by(member_id).filter(id => {
    is_in_span =
      @posts.read(id, post => span.length is not some(length) or now - post.written_at <= length)
    is_in_span == true and @docket(id)?.is_sweepable() == true
  })
}

fn State.plan_of(self, member_id: Str, span: Span, ids: [Int]) -> SweepPlan {
  case_count = ids.sum(id => Int(@cases.all().under(id).values().count(case => case.is_waiting())))
  SweepPlan { member_id, span, post_count: ids.size, case_count }
}

// Restores one of the posts that a sweep holds, or else all of them.
pub fn State.restore(
  edit self,
  tx: Tx,
  member_id: Str,
  sweep_number: Int,
  post_id: Int?,
  note: StepNote,
) {
  claim succeeds
    == (member_id != tx.user_id
      and not spacing.is_blank(note)
      and any id: Int { (old self).is_chosen(id, member_id, sweep_number, post_id) })
  claim if succeeds {
    every id: Int {
      @swept.row(id)
        == if (old self).is_chosen(id, member_id, sweep_number, post_id) {
          none
        } else {
          (old @swept).row(id)
        }
    }
  }

  claim identical(self, State { ..old self, histories: @histories, swept: @swept })

  if member_id == tx.user_id { fail calls.forbidden("You can't restore your own posts.") }
  ids = @posts_by(member_id)
    .filter(id => (post_id is none or post_id == id) and @swept.get(id) == sweep_number)
  if ids.is_empty() { fail calls.invalid("There's nothing left to restore.") }
  prove every id: Int {
    ids.has(id) == @is_chosen(id, member_id, sweep_number, post_id)
  }

  _ = @add_step(tx, member_id, :restoring(sweep_number, ids.size), note)
  for done, id in ids {
    invariant every other: Int {
      @swept.row(other) == if ids[..done].has(other) { none } else { (old @swept).row(other) }
    }

    @swept.remove(id)
  }
}

spec fn State.is_chosen(self, id: Int, member_id: Str, sweep_number: Int, post_id: Int?) -> Bool {
  @posts.row(id)?.author_id == member_id
    and @swept.row(id) == sweep_number
    and (post_id is none or post_id == id)
}

// Returns the step's number.
fn State.add_step(edit self, tx: Tx, member_id: Str, measure: Measure, note: StepNote) -> Int {
  required_text.check_step_note(note)
  var history = @histories.get(member_id) else History {}
  number = history.steps.size
  history.steps.push(Step { moderator_id: tx.user_id, measure, note, taken_at: tx.now })
  @histories.put(member_id, history)
  number
}
