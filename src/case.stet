// A case is a group of flags on one post, which a moderator rules on together.
import ../share/terms { FlagOutcome, Reason, Verdict }
import ../share/weights { Record, hiding_weight }
import ./post { Wording }

pub type Note = Text where it.char_count() <= 500, "Keep the note to 500 characters."

pub data Flag {
  flagger_id: Text,
  reason: Reason,
  note: Note,
  wording: Wording,  // what the post said at the time
  record: Record,    // the flagger's record at the time, which sets the flag's weight
  raised_at: Moment,
}

pub data Ruling {
  moderator_id: Text,
  verdict: Verdict,
  note: Note,
  made_at: Moment,

  // If it kept an edit, the texts whose flags it rejected, which the post may have none of. The
  // name misleads, but it's saved.
  kept_texts: List<Wording> = [],
  wording: Wording? = none,  // what the post said at the time, unless an earlier build saved this
}

// Both lists only grow. The last ruling is the one that stands, and any before it were reversed.
pub data Case {
  number: Int = 1,  // Each post's cases are numbered from 1.
  flags: List<Flag> = [],
  rulings: List<Ruling> = [],

  // Whether it's about a reply whose quoted post hadn't been deleted when the case was opened.
  keeps_quote: Bool = false,
}
  where every i in 0..flags.size {
    every j in 0..i { flags[i].flagger_id != flags[j].flagger_id }
  }

pub fn Case.verdict(self) -> Verdict? { @rulings.last()?.verdict }

// What its rulings have made of any of its flags on this text.
pub fn Case.outcome_on(self, flagged: Wording) -> FlagOutcome {
  claim (result is :waiting) == @rulings.is_empty()
  claim if @rulings.last() is some(last) {
    (result is :rejected)
      == (last.verdict is :clear or (last.verdict is :keep_edit and last.kept_texts.has(flagged)))
  }

  last = @rulings.last() else return :waiting
  match last.verdict {
    :remove => :upheld
    :keep_edit => if last.kept_texts.has(flagged) { :rejected } else { :upheld }
    :clear => :rejected
  }
}

pub fn Case.is_waiting(self) -> Bool { @rulings.is_empty() }

pub fn Case.has_flag_by(self, member_id: Str) -> Bool {
  claim result == any flag in @flags { flag.flagger_id == member_id }

  @flags.any(flag => flag.flagger_id == member_id)
}

pub fn Case.weight(self) -> Int { @flags.sum(flag => flag.record.weight()) }

pub fn Case.is_heavy(self) -> Bool {
  claim if result { @flags.size >= 2 }

  @weight() >= hiding_weight
}

// These are in a fixed order, so that they say nothing of who flagged first.
pub fn Case.reasons(self) -> List<Reason> {
  Reason.all.filter(reason => @flags.any(flag => flag.reason == reason))
}

pub fn Case.has_flag_on(self, wording: Wording) -> Bool {
  @flags.any(flag => flag.wording == wording)
}

pub fn Case.count_flags_on(self, texts: [Wording]) -> Int {
  @flags.count(flag => texts.has(flag.wording))
}

// The flagged texts whose flags would be rejected by keeping an edit. These go by what the post
// said at the first ruling, so that no later edit changes what a reversal does to a record.
pub fn Case.texts_rejected_by_keeping(self, present: Wording) -> List<Wording> {
  first_ruled = @rulings.first()?.wording else present
  if @flags.all(flag => flag.wording.has_same_words(first_ruled)) { return [] }
  @flagged_texts().filter(text => text.has_same_words(first_ruled))
}

// Keeping an edit mustn't leave the post saying something whose flags it upholds.
pub fn Case.can_keep(self, present: Wording) -> Bool {
  claim result == is_keepable(self, present)

  rejected = @texts_rejected_by_keeping(present)
  @flags.all(flag => rejected.has(flag.wording) or not flag.wording.has_same_words(present))
}

// Each flag on the present words would be rejected.
pub spec fn is_keepable(case: Case, present: Wording) -> Bool {
  first_ruled = case.rulings.first()?.wording else present
  every flag in case.flags {
    if flag.wording.has_same_words(present) {
      flag.wording.has_same_words(first_ruled)
        and any other in case.flags { not other.wording.has_same_words(first_ruled) }
    }
  }
}

pub fn Case.flagged_texts(self) -> List<Wording> {
  claim result == without_repeats(@flags.map(flag => flag.wording))
  claim every text: Wording { result.has(text) == @has_flag_on(text) }

  var texts = List<Wording>()
  for i, flag in @flags {
    invariant texts == without_repeats(@flags.map(it => it.wording)[..i])

    if not texts.has(flag.wording) { texts.push(flag.wording) }
  }

  texts
}

spec fn without_repeats(texts: [Wording]) -> [Wording] {
  last = texts.last() else return []
  earlier = without_repeats(texts[..texts.size - 1])
  if earlier.has(last) { earlier } else { earlier + [last] }
}

pub fn Case.clears(self, wording: Wording) -> Bool {
  @outcome_on(wording) is :rejected and @has_flag_on(wording)
}

pub fn Case.has_upheld_flag(self) -> Bool {
  @flags.any(flag => @outcome_on(flag.wording) is :upheld)
}

pub fn Case.upholds_flag_on(self, wording: Wording) -> Bool {
  @flags.any(flag => @outcome_on(flag.wording) is :upheld and flag.wording.has_same_words(wording))
}

// This takes no notice of titles.
pub fn Case.clears_body(self, body: Str) -> Bool {
  @flags.any(flag => @outcome_on(flag.wording) is :rejected and flag.wording.body == body)
}

// Whether this has all of `earlier`'s flags and rulings, just as they were.
pub fn Case.continues(self, earlier: Case) -> Bool {
  begins_with(@flags, earlier.flags) and begins_with(@rulings, earlier.rulings)
}

fn begins_with<T: Equal>(items: [T], start: [T]) -> Bool {
  start.size <= items.size and every i in 0..start.size { items[i] == start[i] }
}

// A case, and whether its post is swept.
pub data CaseStatus { case: Case, is_swept: Bool }

pub fn CaseStatus.is_waiting(self) -> Bool { @case.is_waiting() and not @is_swept }

// A sweep upholds the flags that no ruling has settled.
pub fn CaseStatus.outcome_on(self, flagged: Wording) -> FlagOutcome {
  if @is_swept and @case.is_waiting() { :upheld } else { @case.outcome_on(flagged) }
}

// Works out a member's record from the cases that they flagged in. No tally is saved, so a reversal
// has none to put right.
pub fn record_from(cases: [CaseStatus], member_id: Str) -> Record {
  claim result.upheld == cases.count(case => case.has_outcome_for(member_id, :upheld))
  claim result.rejected == cases.count(case => case.has_outcome_for(member_id, :rejected))

  Record {
    upheld: cases.count(case => case.has_outcome_for(member_id, :upheld)),
    rejected: cases.count(case => case.has_outcome_for(member_id, :rejected)),
  }
}

pub fn CaseStatus.has_outcome_for(self, member_id: Str, outcome: FlagOutcome) -> Bool {
  claim every flag in @case.flags {
    if flag.flagger_id == member_id {
      if @is_swept and @case.rulings.is_empty() {
        result == (outcome is :upheld)
      } else {
        result == (@case.outcome_on(flag.wording) == outcome)
      }
    }
  }

  @case.flags.any(flag => flag.flagger_id == member_id and @outcome_on(flag.wording) == outcome)
}

// Take two histories of a member's cases. In one, any number of rulings were made and reversed, and
// in the other, each case went its final way from the start. The member's record is the same. A
// rule in rules/cases.stet says that a kept edit rejects flags on the same texts either way.
pub proof fn reversals_leave_no_trace(
  reversed: [CaseStatus],
  direct: [CaseStatus],
  member_id: Str,
) {
  require reversed.size == direct.size
  require every i in 0..direct.size {
    direct[i].is_swept == reversed[i].is_swept
      and direct[i].case.flags == reversed[i].case.flags
      and direct[i].case.rulings.size <= 1
      and direct[i].case.verdict() == reversed[i].case.verdict()
      and direct[i].case.rulings.last()?.kept_texts == reversed[i].case.rulings.last()?.kept_texts
  }

  claim record_from(reversed, member_id) == record_from(direct, member_id)
}
