// A post as one member sees it.
import ../share/terms { Standing }
import ./docket { Docket }
import ./permissions
import ./post { Wording }

pub data ShownPost {
  key id: Int,
  topic_id: Int,
  author: Text,
  is_mine: Bool,
  written_at: Moment,
  standing: Standing,
  wording: Wording?,  // none if they may not read it
}

pub fn ShownPost.new(docket: Docket, author: Str, reader_id: Str) -> ShownPost {
  ShownPost {
    id: docket.id,
    topic_id: docket.post.topic_id,
    author,
    is_mine: docket.post.author_id == reader_id,
    written_at: docket.post.written_at,
    standing: docket.standing(),
    wording: permissions.readable_wording(docket, reader_id),
  }
}

// The title of the topic that this post began, or else what to call it.
pub fn ShownPost.title(self) -> Text {
  @wording?.title else match @standing {
    :deleted => "Deleted topic"
    :removed => "Removed topic"
    else => "Hidden topic"
  }
}
