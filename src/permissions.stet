// What a member may see of a post and do to it. These are the decisions that access.stet enforces.
import ./docket { Docket }
import ./post { Wording }

pub fn readable_wording(docket: Docket, reader_id: Str) -> Wording? {
  claim if docket.post.author_id != reader_id {
    (result is not none) == (docket.standing() is :visible)
  }

  match docket.standing() {
    :visible => docket.post.wording
    :hidden | :removed if docket.post.author_id == reader_id => docket.post.wording
    else => none
  }
}
