// The cases that have been ruled on, where a moderator finds one to reverse.
import fields
import extra/data_table { Query, ServerPage }
import server/backend { Staff }
import ../share/terms { Verdict }
import ../share/weights { RoughWeight }
import ./case_file { CaseSummary }
import ./searching { Words }
import ./state { State }

pub data RuledCase {
  post_id: Int,
  number: Int,
  excerpt: Text,
  author: Text,
  weight: RoughWeight,
  verdict: Verdict,
  is_reversal: Bool,
  moderator: Text,
  ruled_at: Moment,
}

pub RuledCase is fields.Fields

export query list(staff: Staff, db: State, query: Query) -> ServerPage<RuledCase> {
  var keys = db.ruled_cases(staff)
  (words, verdicts) = (Words(query.search), query.filter_values("verdict"))
  if query.is_filtered() {
    keys.retain(key => matches(db.case_summary(staff, key), words, verdicts))
  }

  if query.order("-ruled_at").is_descending { keys.reverse() }

  page = query.page_of(keys)
  ServerPage {
    rows: page.rows.map(key => ruled(db.case_summary(staff, key))),
    total: page.total,
    query,
  }
}

fn matches(summary: CaseSummary, words: Words, verdicts: [Text]) -> Bool {
  RuledCase { author, moderator, verdict, .. } = ruled(summary)
  texts = summary.flagged_texts.map(it => it.whole_text()) + [author, moderator]
  (verdicts.is_empty() or verdicts.has(verdict.name)) and words.are_all_in(texts.join(" "))
}

fn ruled(summary: CaseSummary) -> RuledCase {
  last = summary.rulings.last() else panic("only cases with a ruling are listed")
  RuledCase {
    post_id: summary.post_id,
    number: summary.number,
    excerpt: summary.excerpt(),
    author: summary.author,
    weight: summary.weight,
    verdict: last.verdict,
    is_reversal: summary.rulings.size > 1,
    moderator: last.moderator,
    ruled_at: last.made_at,
  }
}
