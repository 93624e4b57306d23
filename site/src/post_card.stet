// A post, with what this member may do to it.
import avatar { Avatar }
import calls
import icons { Icon }
import widgets/dialog
import ../../share/terms { Standing }
import ../../src/post { Wording }
import ../../src/posts
import ../../src/shown_post { PostVersion, ShownPost }
import ../../src/topics { PlacedQuote }
import ./author_notice { AuthorNotice, SweepNotice }
import ./flag_dialog { FlagDialog }
import ./parts { Ago, case_link, member_link }
import ./post_editor { PostEditor }
import ./quote_block { QuoteBlock }

// `is_suspended` and `can_reply` are about the reader.
pub view PostCard(
  post: ShownPost,
  is_suspended: Bool,
  quote: PlacedQuote? = none,
  can_reply: Bool = false,
  on.quote: Wording,
) {
  <article
    id="post-{post.id}"
    class="card post"
    class.withheld={post.wording is none}
    tabindex="-1"
  >
    <PostHeader post={post}/>
    for notice in post.notices { <AuthorNotice post={post} notice={notice}/> }
    if post.sweep_note is some(note) { <SweepNotice note={note}/> }
    if post.wording is some(wording) {
      if quote is some(placed) { <QuoteBlock placed={placed}/> }
      <ReadablePost
        post={post}
        wording={wording}
        is_suspended={is_suspended}
        can_reply={can_reply}
        on.quote={on.quote(wording)}
      />
    } else {
      <p class="absence"><Icon name={icons.eye_off}/>{absence(post.standing)}</p>
    }
  </article>
}

view PostHeader(post: ShownPost) {
  <header class="byline">
    <Avatar name={post.author}/>
    <strong class="author">
      if post.author_id is some(id) {
        <a href={member_link(id)}>{post.author}</a>
      } else {
        "{post.author}"
      }
    </strong>
    <Ago moment={post.written_at}/>
    if post.is_edited { <span>"edited"</span> }
    <span class="row end">
      if post.is_cleared { <span class="badge success">"Cleared by a moderator"</span> }
      if post.has_my_flag { <span class="badge warning">"You flagged this"</span> }
      for number in post.case_numbers {
        <a class="button small" href={case_link(post.id, number)}>
          if post.case_numbers.size == 1 { "Open case" } else { "Open case {number}" }
        </a>
      }
    </span>
  </header>
}

view ReadablePost(
  post: ShownPost,
  wording: Wording,
  is_suspended: Bool,
  can_reply: Bool,
  on.quote,
) {
  live decision = calls.deciding_on(PostVersion { id: post.id, wording })
  var is_editing = false
  var is_flagging = false

  fn delete() {
    if await dialog.confirm(
      "Delete this post?",
      detail: "This can't be undone.",
      accept: "Delete post",
      is_destructive: true,
    ) {
      await Server.posts.delete(@decision.seen)
    }
  }

  if @is_editing {
    if post.is_cleared {
      <p class="muted">"If you change this post, it can be flagged again."</p>
    }
    <PostEditor
      id={post.id}
      wording={wording}
      is_repair={post.actions.has(:repair)}
      on.close={@is_editing = false}
    />
  } else {
    <p class="words">{wording.body}</p>
    <div class="post-actions">
      if can_reply and post.standing is :visible {
        <button class="ghost small" on.click={on.quote()}><Icon name={icons.quote}/>"Quote"</button>
      }
      if post.actions.has(:revise) and not is_suspended {
        <button class="ghost small" on.click={@is_editing = true}>
          <Icon name={icons.pencil}/>"Edit"
        </button>
      }
      if post.actions.has(:delete) {
        <button class="ghost small" on.click={await delete()}>
          <Icon name={icons.trash_2}/>"Delete"
        </button>
      }
      if post.actions.has(:repair) {
        <button class="primary small" on.click={@is_editing = true}>
          <Icon name={icons.wrench}/>"Repair"
        </button>
      }
      if post.actions.has(:flag) and not is_suspended {
        <button class="ghost small" on.click={@is_flagging = true}>
          <Icon name={icons.flag}/>"Flag"
        </button>
      }
    </div>
  }
  if @is_flagging {
    <FlagDialog seen={@decision.seen} author={post.author} on.close={@is_flagging = false}/>
  }
}

table absence(standing: Standing) -> Str {
  :deleted => "Deleted by its author."
  :removed => "Removed by a moderator."
  else     => "Hidden by members' flags until a moderator reviews it."
}
