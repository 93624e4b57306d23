// A post, with what this member may do to it.
import avatar { Avatar }
import icons { Icon }
import ../../share/terms { Standing }
import ../../src/shown_post { ShownPost }
import ./parts { Ago }

pub view PostCard(post: ShownPost) {
  <article
    id="post-{post.id}"
    class="card post"
    class.withheld={post.wording is none}
    tabindex="-1"
  >
    <header class="byline">
      <Avatar name={post.author}/>
      <strong class="author">{post.author}</strong>
      <Ago moment={post.written_at}/>
    </header>
    if post.wording is some(wording) {
      <p class="words">{wording.body}</p>
    } else {
      <p class="absence"><Icon name={icons.eye_off}/>{absence(post.standing)}</p>
    }
  </article>
}

table absence(standing: Standing) -> Str {
  :deleted => "Deleted by its author."
  :removed => "Removed by a moderator."
  else     => "Hidden by members' flags until a moderator reviews it."
}
