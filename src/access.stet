// Who may see and do what. Queries and mutations get their rows from these functions, and don't
// test the user themselves.
part of state

pub fn State.newest_posts(self, _user: User) -> List<(Int, Post)> {
  @posts.all().reversed().to_list()
}
