// Flagging a post, and a member's own flags.
import calls { Seen }
import fields
import server/backend { Tx, User }
import ../share/terms { FlagOutcome, Reason }
import ../share/weights { Record }
import ./case { Note }
import ./shown_post { PostVersion }
import ./state { State }
import ./topics { Place }

pub data ListedFlag {
  place: Place,
  case_number: Int,
  author: Text,
  reason: Reason,
  weight: Int,
  outcome: FlagOutcome,
  is_reversal: Bool,
  raised_at: Moment,
}

pub ListedFlag is fields.Fields

pub data OwnFlags { record: Record, flags: List<ListedFlag> }

// A flag goes on its flagger's record, so it's refused if the post isn't what they read.
export mutation raise(
  _user: User,
  edit db: State,
  edit tx: Tx,
  seen: Seen<PostVersion>,
  reason: Reason,
  note: Note,
) {
  db.raise_flag(tx, seen, reason, note)
}

export query mine(user: User, db: State) -> OwnFlags {
  flags = db.own_flags(user).map(own => {
    (post_id, case_number) = own.case_key
    ListedFlag {
      place: topics.place_of(db, user, post_id),
      case_number,
      author: db.shown_post(user, post_id).author,
      reason: own.flag.reason,
      weight: own.flag.record.weight(),
      outcome: own.outcome,
      is_reversal: own.is_reversal,
      raised_at: own.flag.raised_at,
    }
  })

  OwnFlags { record: db.own_record(user), flags }
}
