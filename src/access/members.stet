// What moderators see of a member.
part of state

// This is for People. It takes a `Staff` so that no member's export can call it.
pub fn State.is_suspended(self, _staff: Staff, member_id: Str, now: Moment) -> Bool {
  @suspension_of(member_id, now) is not none
}

// ## A member's page
// Nobody sees their own, which would tell them of the flags on their posts.

fn State.check_member_page(self, staff: Staff, member_id: Str) {
  claim succeeds == (member_id != staff.id and @names.has(member_id))

  if member_id == staff.id {
    fail calls.forbidden("You can't see your own member's page.")
  }

  if not @names.has(member_id) { fail calls.not_found("There's no such member.") }
}

pub fn State.member_suspension(self, staff: Staff, member_id: Str, now: Moment) -> Suspension? {
  @check_member_page(staff, member_id)
  @suspension_of(member_id, now)
}

pub fn State.member_history(self, staff: Staff, member_id: Str) -> History {
  claim if member_id == staff.id { fails }

  @check_member_page(staff, member_id)
  @histories.get(member_id) else History {}
}

// How many posts each of the member's sweeps still holds, by its number, if it holds any.
pub fn State.held_counts(self, staff: Staff, member_id: Str) -> Map<Int, Int> {
  @check_member_page(staff, member_id)
  var counts = Map<Int, Int>()
  for id in @posts_by(member_id) {
    if @swept.get(id) is some(number) { counts.get_or_insert(number, 0) += 1 }
  }

  counts
}

// The newest come first.
pub fn State.member_posts(
  self,
  staff: Staff,
  member_id: Str,
  cursor: Str,
  limit: Int,
) -> store.Page<MemberPost> {
  claim if member_id == staff.id { fails }

  @check_member_page(staff, member_id)
  written = @posts.all_with_key(it => it.author_with_deleted, member_id)
  written.reversed()
    .page(cursor, limit, (id, _) => some(MemberPost(@existing_docket(id), @swept.get(id))))
}
