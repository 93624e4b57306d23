// What a member may see of a post and do to it. These are the decisions that access.stet enforces.
import ../share/terms { Standing }
import ./docket { Docket }
import ./post { Wording }

pub fn readable_wording(docket: Docket, reader_id: Str) -> Wording? {
  claim if docket.post.author_id != reader_id {
    (result is not none) == (docket.standing() is :visible)
  }

  match docket.standing() {
    :visible => docket.post.wording
    :hidden | :removed if docket.post.author_id == reader_id => docket.post.wording
    else => none
  }
}

pub type PostAction = revise | delete

// Returns why the member may not do this to the post, or none if they may. The page is sent these
// answers too, so it offers only what the server would allow.
pub fn refusal(docket: Docket, member_id: Str, action: PostAction) -> Str? {
  standing = docket.standing()
  if standing is :deleted { return "That post has been deleted." }
  if docket.post.author_id != member_id { return "Only its author can change a post." }
  author_refusal(action, standing)
}

// The first row that matches wins.
table author_refusal(action: PostAction, standing: Standing) -> Str? {
  :delete | _        => none
  _       | :removed => "A moderator has removed this post, so it can't be changed."
  :revise | :hidden  => "This post has been hidden, so it can't be edited."
  :revise | _        => none
}
