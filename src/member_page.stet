// What moderators see of one member. It has nothing about the flags that the member raised.
import calls
import fields
import server/backend { Now, Staff, User }
import ./history { Measure, Suspension }
import ./member_post { MemberPost }
import ./roles
import ./roles { Role }
import ./state { database, State }
import ./topics { Place }

const page_size = 20

pub data PlacedPost { post: MemberPost, place: Place }

pub data ListedStep {
  number: Int,
  measure: Measure,
  moderator: Text,
  note: Text,
  taken_at: Moment,
  held_count: Int,  // how many posts it still holds, if it's a sweep
}

pub ListedStep is fields.Fields

pub data MemberPage { name: Text, steps: List<ListedStep>, posts: List<PlacedPost>, next: Text? }

export query read(staff: Staff, db: State, id: Text, before: Text?) -> MemberPage {
  user = User.of_staff(staff)
  page = db.member_posts(staff, id, before else "", page_size)
  posts = page.items.map(post => PlacedPost { post, place: topics.place_of(db, user, post.id) })

  held_counts = db.held_counts(staff, id)
  var steps = List<ListedStep>()
  for number, step in reverse db.member_history(staff, id).steps {
    steps.push(ListedStep {
      number,
      measure: step.measure,
      moderator: db.name_for(user, step.moderator_id),
      note: step.note,
      taken_at: step.taken_at,
      held_count: held_counts.get(number) else 0,
    })
  }

  MemberPage { name: db.name_for(user, id), steps, posts, next: page.next }
}

pub data MemberStatus { role: Role, is_disabled: Bool, suspension: Suspension? }

// This is apart from `read`, since an open page runs it every two seconds.
export query status(staff: Staff, now: Now, id: Text) -> MemberStatus {
  suspension = database.state().member_suspension(staff, id, now)
  member = database.members().get(id) else fail calls.not_found("There's no such member.")
  MemberStatus { role: roles.with_rank(member.role), is_disabled: member.disabled, suspension }
}
