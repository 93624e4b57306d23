// A case's rulings, and the forms that make and reverse one.
import calls { Seen }
import ../../share/spacing
import ../../share/terms { Verdict }
import ../../src/case_file { CaseFile, CaseVersion, ShownRuling }
import ../../src/moderation
import ./parts { Ago, VerdictBadge, case_link }

pub view RulingPanel(file: CaseFile) {
  live decision = calls.deciding_on(file.version)
  var is_reversing = false

  <section class="card ruling-panel" tabindex="-1">
    if file.is_swept and file.rulings.is_empty() {
      <h3>"Swept"</h3>
      <p>
        "This post has been swept, so these flags count as upheld. The case can't be ruled on unless the post is restored, from its author's page."
      </p>
      <div class="row"><NextCase/></div>
    } else if file.rulings.is_empty() {
      <h3>"Your ruling"</h3>
      <RulingForm file={file} seen={@decision.seen}/>
    } else {
      <h3>"Ruling"</h3>
      for i, ruling in file.rulings key i {
        <PastRuling ruling={ruling} is_reversed={i + 1 < file.rulings.size}/>
      }
      if @is_reversing {
        <ReversalForm file={file} seen={@decision.seen} on.close={@is_reversing = false}/>
      } else {
        <div class="row">
          <NextCase/>
          <button on.click={@is_reversing = true}>"Reverse this ruling"</button>
        </div>
      }
    }
  </section>
}

view RulingForm(file: CaseFile, seen: Seen<CaseVersion>) {
  <form on.submit={await Server.moderation.rule(seen, form)}>
    <NoteField label="Note to the author (optional)"/>
    <RejectionWarning file={file}/>
    <div class="row"><VerdictButtons verdicts={file.verdicts}/></div>
  </form>
}

view ReversalForm(file: CaseFile, seen: Seen<CaseVersion>, on.close) {
  <form
    on.submit={
      await Server.moderation.reverse(seen, form)
      on.close()
    }
  >
    <p>"Each flagger's record will be just as if the new ruling had been made from the start."</p>
    if file.is_swept {
      <p>"This post has been swept, and a reversal won't restore it."</p>
    }
    <NoteField label="Why are you reversing it?" required autofocus/>
    <RejectionWarning file={file}/>
    <div class="row">
      <VerdictButtons verdicts={file.verdicts}/>
      <button type="button" class="ghost" on.click={on.close()}>"Cancel"</button>
    </div>
  </form>
}

view NoteField(label: Str, ...textarea) {
  <label>
    {label}
    <textarea name="note" aria-label={label} ...></textarea>
    <small>"The author will read this, so don't quote a flagger's note."</small>
  </label>
}

// In a reversal, the flags may be on a text that the post no longer has.
view RejectionWarning(file: CaseFile) {
  flags = file.rejected_by_keeping.with_noun("flag", "flags")

  if file.rejected_by_keeping == 0 { return }
  <div class="notice is-warning">
    if file.rulings.is_empty() {
      <p>"Keeping the edit rejects {flags} on the text that it keeps, and upholds the rest."</p>
    } else {
      <p>"Keeping the edit rejects {flags} on this text, and upholds the rest:"</p>
      for i, wording in file.texts_to_keep key i {
        <div class="card exhibit">
          if wording.title is some(title) { <strong>{title}</strong> }
          <p class="words">{wording.body}</p>
        </div>
      }
    }
  </div>
}

view VerdictButtons(verdicts: List<Verdict>) {
  for verdict in verdicts {
    <button name="verdict" value={verdict.name} class.danger={verdict is :remove}>
      {button_label(verdict)}
    </button>
  }
}

table button_label(verdict: Verdict) -> Str {
  :remove    => "Uphold and remove"
  :keep_edit => "Uphold, but keep the edit"
  :clear     => "Reject and clear"
}

view PastRuling(ruling: ShownRuling, is_reversed: Bool) {
  <div class="past-ruling" class.is-reversed={is_reversed}>
    <p class="byline">
      <VerdictBadge verdict={ruling.verdict}/>
      <span>"by {ruling.moderator}"</span>
      <Ago moment={ruling.made_at}/>
      if is_reversed { <b>"Reversed"</b> }
    </p>
    if not spacing.is_blank(ruling.note) { <q>{ruling.note}</q> }
  </div>
}

view NextCase() {
  live queue = Server.moderation.queue()

  if @queue?.heaviest.first() is some(next) {
    <a class="button primary" href={case_link(next.post_id, next.number)}>"Next case"</a>
  }
}
