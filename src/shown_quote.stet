// A reply's quote as one reader sees it.
import ../share/quoting { opening }
import ../share/terms { Standing }
import ./docket { Docket }

pub data ShownQuote {
  post_id: Int,
  author: Text,
  standing: Standing,     // the quoted post's
  words: Text?,           // none if they may not read them
  is_edited_since: Bool,  // false if they may not
}

// `body` is what the quoted post said when it was quoted.
pub fn ShownQuote.new(quoted: Docket, body: Str, author: Str, is_readable: Bool) -> ShownQuote {
  ShownQuote {
    post_id: quoted.id,
    author,
    standing: quoted.standing(),
    words: if is_readable { opening(body) } else { none },
    is_edited_since: is_readable and quoted.post.wording.body != body,
  }
}
