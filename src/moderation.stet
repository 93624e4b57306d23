// The moderators' queue, and their rulings.
import calls { Seen }
import server/backend { Staff, Tx, User }
import ../share/terms { Reason, Standing, Verdict }
import ../share/weights { RoughWeight }
import ./case { Note }
import ./case_file { CaseFile, CaseSummary, CaseVersion }
import ./state { CaseAuthor, CaseKey, State }
import ./topics { Place, PlacedQuote }

const listed_cases = 100

pub data QueuedCase {
  post_id: Int,
  number: Int,
  author: Text,
  excerpt: Text,
  weight: RoughWeight,
  reasons: List<Reason>,
  standing: Standing,
  is_repaired: Bool,
}

spec fn QueuedCase.case_key(self) -> CaseKey { (@post_id, @number) }

pub data Queue { heaviest: List<QueuedCase>, total: Int }

pub data CasePage { file: CaseFile, place: Place, author: CaseAuthor, quote: PlacedQuote? }

export query queue(staff: Staff, db: State) -> Queue {
  claim succeeds
  claim if succeeds and db.is_valid() {
    every row in result.heaviest {
      db.awaits(staff.id, row.case_key()) and row.weight == db.weight_of(row.case_key()) / 50 * 50
    }
  }

  claim if succeeds and db.is_valid() {
    every j in 0..result.heaviest.size {
      every i in 0..j {
        db.may_precede(result.heaviest[i].case_key(), result.heaviest[j].case_key())
      }
    }
  }

  // A waiting case is only left out if a hundred come before it.
  claim if succeeds and db.is_valid() {
    every key: CaseKey {
      if db.awaits(staff.id, key) and not any row in result.heaviest { row.case_key() == key } {
        result.heaviest.size == 100
          and every row in result.heaviest { db.may_precede(row.case_key(), key) }
      }
    }
  }

  keys = db.waiting_cases(staff)
  heaviest = keys[..min(keys.size, listed_cases)].map(key => queued(db.case_summary(staff, key)))
  prove if db.is_valid() {
    every i in 0..heaviest.size { heaviest[i].case_key() == keys[i] }
  }

  Queue { heaviest, total: keys.size }
}

fn queued(summary: CaseSummary) -> QueuedCase {
  CaseSummary { post_id, number, author, weight, reasons, standing, is_repaired, .. } = summary
  QueuedCase {
    post_id,
    number,
    author,
    excerpt: summary.excerpt(),
    weight,
    reasons,
    standing,
    is_repaired,
  }
}

export query case_page(staff: Staff, db: State, post_id: Int, number: Int) -> CasePage {
  file = db.case_file(staff, (post_id, number))
  user = User.of_staff(staff)
  place = topics.place_of(db, user, post_id)
  quote = db.case_quote(staff, (post_id, number))
    .map(quote => PlacedQuote { quote, place: topics.place_of(db, user, quote.post_id) })
  CasePage { file, place, author: db.case_author(staff, (post_id, number)), quote }
}

export mutation rule(
  _: Staff,
  edit db: State,
  edit tx: Tx,
  seen: Seen<CaseVersion>,
  verdict: Verdict,
  note: Note,
) {
  db.rule(tx, seen, verdict, note)
}

export mutation reverse(
  _: Staff,
  edit db: State,
  edit tx: Tx,
  seen: Seen<CaseVersion>,
  verdict: Verdict,
  note: Note,
) {
  db.reverse(tx, seen, verdict, note)
}
