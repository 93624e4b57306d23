// What moderators see of one member. It has nothing about the flags that the member raised.
import server/backend { Staff, User }
import ./member_post { MemberPost }
import ./state { State }
import ./topics { Place }

const page_size = 20

pub data PlacedPost { post: MemberPost, place: Place }

pub data MemberPage { name: Text, posts: List<PlacedPost>, next: Text? }

export query read(staff: Staff, db: State, id: Text, before: Text?) -> MemberPage {
  page = db.member_posts(staff, id, before else "", page_size)
  posts = page.items.map(post => PlacedPost {
    post,
    place: topics.place_of(db, User.of_staff(staff), post.id),
  })

  MemberPage { name: db.name_of(id), posts, next: page.next }
}
