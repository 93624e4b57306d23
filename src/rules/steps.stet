// The rules about the steps that moderators take about a member, and what follows from those.
part of state

// ## Any step

fn step_rules(before: State, after: State, edit tx: Tx) {
  is_moderator = tx.role >= Role.moderator.rank()

  signed_steps = tx.keeps_rule(
    "a history only grows, by a step in its moderator's name",
    after.histories.all_changes(before.histories, (_, old_history, new_history) => {
      history = new_history else return false
      step = history.steps.last() else return false
      is_moderator
        and history.steps == (old_history else History {}).steps + [step]
        and step.moderator_id == tx.user_id
        and step.taken_at == tx.now
    }),
  )
  proved require signed_steps

  right_members = tx.keeps_rule(
    "each step is about a member whom it may be taken against, or undone for",
    after.histories.all_changes(before.histories, (member_id, _, new_history) => {
      step = new_history?.steps.last() else return true
      account = tx.members.get(member_id)
      is_ordinary = account is some(member) and member.role < Role.moderator.rank()
      match step.measure {
        :suspension(_) => is_ordinary
        :sweep(_, _) => is_ordinary
          and (account?.disabled == true or before.suspension_of(member_id, tx.now) is not none)
        :lifting | :restoring(_, _) => member_id != tx.user_id
      }
    }),
  )
  proved require right_members

  step_has_note = tx.keeps_rule(
    "no step has a blank note",
    after.histories.all_changes(before.histories, (_, _, new_history) => {
      new_history?.steps.last() is not some(step) or not spacing.is_blank(step.note)
    }),
  )
  proved require step_has_note
}

// ## Suspensions

fn suspension_rules(before: State, after: State, edit tx: Tx) {
  is_suspended = before.suspension_of(tx.user_id, tx.now) is not none

  writes_nothing = tx.keeps_rule(
    "a suspended member only repairs or deletes a post",
    after.posts.all_changes(before.posts, (_, old_post, new_post) => {
      not is_suspended
        or (old_post is some(was) and new_post is some(post) and is_amends(was, post))
    }),
  )
  proved require writes_nothing

  flags_nothing = tx.keeps_rule(
    "a suspended member raises no flag",
    after.cases.all_changes(before.cases, (_, old_case, new_case) => {
      not is_suspended or new_case?.flags.size == old_case?.flags.size
    }),
  )
  proved require flags_nothing
}

// Another rule says what a repair has to be.
fn is_amends(was: Post, post: Post) -> Bool {
  post == Post { ..was, is_deleted: true } or post.repaired_case != was.repaired_case
}

// ## Sweeps

fn sweep_rules(before: State, after: State, edit tx: Tx) {
  fair_sweeps = tx.keeps_rule(
    "a sweep takes only its member's posts, and none that's deleted, removed or cleared",
    after.swept.all_changes(before.swept, (id, old_number, new_number) => {
      number = new_number else return true
      was = before.docket(id) else return false
      old_number is none
        and not was.post.is_deleted
        and not was.is_cleared()
        and was.cases.all(case => case.rulings.last()?.verdict != :remove)
        and number == before.step_count(was.post.author_id)
        and after.measure_at(was.post.author_id, number) is some(:sweep(_, _))
    }),
  )
  proved require fair_sweeps

  stays_swept = tx.keeps_rule(
    "a post stays swept until its sweep is restored",
    after.swept.all_changes(before.swept, (id, old_number, _) => {
      number = old_number else return true
      author_id = before.posts.get(id)?.author_id else return false
      after.measure_at(author_id, before.step_count(author_id)) is some(:restoring(undone, _))
        and undone == number
    }),
  )
  proved require stays_swept

  // Standings and records follow from these three tables, so a restored post bears no trace.
  no_trace = tx.keeps_rule(
    "sweeping and restoring change no post or case",
    after.swept.all_changes(before.swept, (_, _, _) => false)
      or (after.posts.all_changes(before.posts, (_, _, _) => false)
        and after.cases.all_changes(before.cases, (_, _, _) => false)),
  )
  proved require no_trace

  stays_waiting = tx.keeps_rule(
    "a swept post's waiting cases don't change",
    after.cases.all_changes(before.cases, (key, old_case, _) => {
      not before.swept.has(key.0) or (old_case is some(was) and not was.rulings.is_empty())
    }),
  )
  proved require stays_waiting
}

fn State.step_count(self, member_id: Str) -> Int {
  @histories.read(member_id, history => history.steps.size) else 0
}

fn State.measure_at(self, member_id: Str, number: Int) -> Measure? {
  try @histories.read(member_id, history => history.steps.get(number)?.measure)
}
