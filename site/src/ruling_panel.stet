// A case's rulings, and the form that makes one.
import calls { Seen }
import ../../share/terms { Verdict }
import ../../src/case_file { CaseFile, CaseVersion, ShownRuling }
import ../../src/moderation
import ./parts { Ago, VerdictBadge, case_link }

pub view RulingPanel(file: CaseFile) {
  live decision = calls.deciding_on(file.version)

  <section class="card ruling-panel" tabindex="-1">
    if file.rulings.is_empty() {
      <h3>"Your ruling"</h3>
      <RulingForm file={file} seen={@decision.seen}/>
    } else {
      <h3>"Ruling"</h3>
      for i, ruling in file.rulings key i { <PastRuling ruling={ruling}/> }
      <div class="row"><NextCase/></div>
    }
  </section>
}

view RulingForm(file: CaseFile, seen: Seen<CaseVersion>) {
  <form on.submit={await Server.moderation.rule(seen, form)}>
    <NoteField label="Note to the author (optional)"/>
    <div class="row"><VerdictButtons verdicts={file.verdicts}/></div>
  </form>
}

view NoteField(label: Str) {
  <label>
    {label}
    <textarea name="note" aria-label={label}></textarea>
    <small>"The author will read this, so don't quote a flagger's note."</small>
  </label>
}

view VerdictButtons(verdicts: List<Verdict>) {
  for verdict in verdicts {
    <button name="verdict" value={verdict.name} class.danger={verdict is :remove}>
      {button_label(verdict)}
    </button>
  }
}

table button_label(verdict: Verdict) -> Str {
  :remove    => "Uphold and remove"
  :keep_edit => "Uphold, but keep the edit"
  :clear     => "Reject and clear"
}

view PastRuling(ruling: ShownRuling) {
  <div class="past-ruling">
    <p class="byline">
      <VerdictBadge verdict={ruling.verdict}/>
      <span>"by {ruling.moderator}"</span>
      <Ago moment={ruling.made_at}/>
    </p>
    if not ruling.note.is_blank() { <q>{ruling.note}</q> }
  </div>
}

view NextCase() {
  live queue = Server.moderation.queue()

  if @queue?.heaviest.first() is some(next) {
    <a class="button primary" href={case_link(next.post_id, next.number)}>"Next case"</a>
  }
}
