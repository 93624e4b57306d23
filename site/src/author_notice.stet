// What an author is told about the flags on their post.
import ../../share/spacing
import ../../share/terms { Reason, Verdict }
import ../../src/shown_post { Notice, Outcome, ShownPost }

pub view AuthorNotice(post: ShownPost, notice: Notice) {
  if notice.outcome is some(outcome) {
    <RulingNotice outcome={outcome} reasons={notice.reasons}/>
  } else {
    <WaitingNotice post={post} notice={notice}/>
  }
}

pub view SweepNotice(note: Str) {
  <div class="notice is-danger">
    <strong>"A moderator removed this post, in a sweep of what you wrote"</strong>
    <p>"They wrote: " <q>{note}</q></p>
  </div>
}

view WaitingNotice(post: ShownPost, notice: Notice) {
  <div class="notice" class.is-warning={not notice.is_repaired}>
    if notice.is_repaired {
      <strong>"You've repaired this post"</strong>
      <p>"A moderator will compare it with the earlier text, which was flagged for:"</p>
    } else {
      <strong>"Members' flags have hidden this post"</strong>
      <p>
        if post.actions.has(:repair) {
          "You can repair it once, which brings it straight back, or leave it for a moderator to review."
        } else {
          "You've used its one repair, so it stays hidden until a moderator reviews it."
        }
        " It was flagged for:"
      </p>
    }
    <Reasons reasons={notice.reasons}/>
  </div>
}

view RulingNotice(outcome: Outcome, reasons: List<Reason>) {
  <div class="notice" class.is-danger={outcome.verdict is :remove}>
    <strong>{headline(outcome.verdict)}</strong>
    if outcome.is_reversal { <p>"This reverses an earlier ruling."</p> }
    if outcome.verdict is :clear {
      <p>"The text that was flagged can't be hidden by flags again, unless it's edited."</p>
    } else {
      <Reasons reasons={reasons}/>
    }
    if not spacing.is_blank(outcome.note) { <p>"They wrote: " <q>{outcome.note}</q></p> }
  </div>
}

table headline(verdict: Verdict) -> Str {
  :remove    => "A moderator upheld the flags, and removed this post"
  :keep_edit => "A moderator upheld the flags on the earlier text, and kept your edit"
  :clear     => "A moderator rejected the flags on this post"
}

pub view Reasons(reasons: List<Reason>) {
  <ul class="reasons">
    for reason in reasons { <li><b>"{reason.label}."</b> " {reason.rule}"</li> }
  </ul>
}
