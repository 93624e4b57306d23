// Giving members their names, and keeping the forum's copy of which accounts are disabled.
part of state

pub fn State.give_name(edit self, member_id: Str, name: UserName) {
  required_text.check_name(name)
  if @name_refusal(member_id, name) is some(reason) {
    fail error.with_field(error.bad_request(reason), "name")
  }

  @names.put(member_id, name)
}

// Posts show only a name, so a second member with the same one could get the first into trouble.
fn State.name_refusal(self, member_id: Str, name: UserName) -> error.Sentence? {
  key = name_key(name)
  if key == name_key(former_member) { return "That name is kept for disabled accounts." }
  is_taken = @names.all_with_key(it => it.name, key).keys().any(id => id != member_id)
  if is_taken { "Another member has that name." } else { none }
}

// Gives them the first of "Admin", "Admin 2" and so on that nobody has.
pub fn State.name_admin(edit self, member_id: Str) {
  var name = "Admin", number = 1
  while @names.count_by(it => it.name, name_key(name)) > 0 {
    number += 1
    name = "Admin {number}"
  }

  @names.insert(member_id, UserName.of(name) else panic("a numbered name is short"))
}

// Call this after whatever may have disabled or enabled the account.
pub fn State.copy_disabled(edit self, tx: Tx, member_id: Str) {
  is_disabled = tx.members.get(member_id)?.disabled == true
  if is_disabled == @disabled.has(member_id) { return }
  if is_disabled { @disabled.insert(member_id, ()) } else { @disabled.remove(member_id) }
}

pub fn State.forget_member(edit self, member_id: Str) {
  @names.remove(member_id)
  @disabled.remove(member_id)
}
