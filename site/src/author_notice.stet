// What an author is told about the flags on their post.
import ../../share/terms { Reason }
import ../../src/shown_post { Notice, ShownPost }

pub view AuthorNotice(post: ShownPost, notice: Notice) {
  <div class="notice" class.is-warning={not notice.is_repaired}>
    if notice.is_repaired {
      <strong>"You've repaired this post"</strong>
      <p>"A moderator will compare it with the earlier text, which was flagged for:"</p>
    } else {
      <strong>"Members' flags have hidden this post"</strong>
      <p>
        if post.actions.has(:repair) {
          "You can repair it once, which brings it straight back, or leave it for a moderator to review."
        } else {
          "You've used its one repair, so it stays hidden until a moderator reviews it."
        }
        " It was flagged for:"
      </p>
    }
    <Reasons reasons={notice.reasons}/>
  </div>
}

view Reasons(reasons: List<Reason>) {
  <ul>
    for reason in reasons { <li><b>"{reason.label}."</b> " {reason.rule}"</li> }
  </ul>
}
