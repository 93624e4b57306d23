// The rules about members' names, and the forum's copy of which accounts are disabled. These are
// checked on every change, and aren't proved.
part of state

fn name_rules(before: State, after: State, edit tx: Tx) {
  tx.guard_rule(
    "only moderators can set someone else's name",
    after.names.all_changes(before.names, (member_id, _, _) => member_id == tx.user_id)
      or tx.role >= Role.moderator.rank(),
  )

  tx.guard_rule(
    "nobody is given a name that another member has",
    after.names.all_new_values(
      before.names,
      name => name_key(name),
      key => after.names.count_by(it => it.name, key) == 1,
    ),
  )

  tx.guard_rule(
    "nobody is given a blank name",
    after.names.all_new_values(before.names, name => name, name => not spacing.is_blank(name)),
  )

  tx.guard_rule(
    "nobody is named as a former member",
    after.names.all_new_values(
      before.names,
      name => name_key(name),
      key => key != name_key(former_member),
    ),
  )
}

fn disabling_rules(before: State, after: State, edit tx: Tx) {
  tx.guard_rule(
    "an account is only marked or unmarked as disabled to match it",
    after.disabled.all_changes(before.disabled, (member_id, _, row) => {
      (row is not none) == (tx.members.get(member_id)?.disabled == true)
    }),
  )
}
