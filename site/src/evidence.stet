// What a moderator reads before ruling.
import extra/diff_view
import extra/prose_diff { Paragraph }
import ../../share/spacing
import ../../src/case_file { CaseFile }
import ../../src/post { Wording }
import ../../src/topics { PlacedQuote }
import ./quote_block { QuoteBlock }

pub view FlaggedTexts(file: CaseFile, quote: PlacedQuote?) {
  for i, wording in file.flagged_texts key i {
    <section>
      <h3>
        if file.flagged_texts.size == 1 { "What was flagged" } else { "Flagged version {i + 1}" }
      </h3>
      <div class="card exhibit">
        if wording.title is some(title) { <strong>{title}</strong> }
        if quote is some(placed) { <QuoteBlock placed={placed}/> }
        <p class="words">{wording.body}</p>
      </div>
    </section>
  }
  if file.version.wording_now is some(now)
      and file.flagged_texts.last() is some(flagged)
      and now != flagged {
    <section>
      <h3>"How its author has changed it since"</h3>
      <diff_view.Prose
        class="card exhibit changes"
        before={paragraphs(flagged)}
        after={paragraphs(now)}
        whole_text={true}
      />
    </section>
  }
}

fn paragraphs(wording: Wording) -> List<Paragraph> {
  text = "{wording.title else ""}\n{wording.body}"
  prose_diff.from_text(text.lines().filter(line => not spacing.is_blank(line)).join("\n"))
}

pub view FlagList(file: CaseFile) {
  <ul class="flags">
    for i, flag in file.flags key i {
      <li>
        <p class="byline">
          <strong>{flag.reason.label}</strong>
          if flag.is_mine { <span class="flagger">"Your flag"</span> }
          if file.flagged_texts.size > 1 {
            <span class="version">"on version {flag.text_index + 1}"</span>
          }
        </p>
        if not spacing.is_blank(flag.note) { <q>{flag.note}</q> }
      </li>
    }
  </ul>
}
