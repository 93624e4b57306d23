// Random histories are played against the server and against a plain model of NOTES.md. The server
// works everything out from its cases, so the model keeps tallies instead, and shares no code.
import calls { Edit, Seen }
import random
import server/scenarios { TestClient, kill, start }
import ../share/terms { FlagOutcome, Standing, Verdict }
import ../share/weights { Record }
import ./account { joined, signed_in }
import ./flags
import ./main { Lags, play, race }
import ./moderation { file_on, reverse_to, rule_on }
import ./people { invited }
import ./post { Wording }
import ./posts { delete_by, new_body, seen_by, version }
import ./required_text { Body }
import ./shown_post { PostVersion }
import ./suspensions { lift_by, suspend_by }
import ./sweeps { restore_by, sweep_by }
import ./topics { Search, started }

const flagger_count = 5

// Each is followed by the same words, spaced in another way.
const bodies: List<Body> = [
  "Too red.", "Too\nred.", "Too green.", " Too green. ", "Too blue.", "Too \t blue.",
]

fn same_words(body: Int, other: Int) -> Bool { body / 2 == other / 2 }

type ModelFlag { flagger: Int, body: Int, outcome: FlagOutcome = :waiting }

type ModelCase {
  flags: List<ModelFlag> = [],
  weight: Int = 0,
  is_repaired: Bool = false,
  verdict: Verdict? = none,
  first_ruled_body: Int? = none,
}

type ModelPost {
  is_reply: Bool = false,
  body: Int = 0,
  edit_count: Int = 0,
  cases: List<ModelCase> = [],
  is_deleted: Bool = false,
  sweep: Int? = none,
}

type Tally { upheld: Int = 0, ruled: Int = 0 }

fn ModelPost.wording(self, body: Int) -> Wording {
  Wording { title: if @is_reply { none } else { "Slugs" }, body: bodies[body] }
}

fn ModelPost.bodies_with(self, outcome: FlagOutcome) -> List<Int> {
  @cases.flat_map(it => it.flags).filter(it => it.outcome == outcome).map(it => it.body)
}

fn ModelPost.is_cleared(self) -> Bool { @bodies_with(:rejected).has(@body) }

fn ModelPost.may_say(self, body: Int) -> Bool {
  if body == @body or @bodies_with(:rejected).has(body) { return true }
  not @bodies_with(:upheld).any(it => same_words(it, body))
}

fn ModelPost.has_open_case(self) -> Bool {
  @cases.last() is some(last) and last.verdict is none and not last.is_repaired
}

fn ModelPost.has_removal(self) -> Bool {
  @sweep is not none or @cases.any(it => it.verdict == :remove)
}

fn ModelPost.standing(self) -> Standing {
  if @is_deleted { return :deleted }
  if @has_removal() { return :removed }
  is_heavy = @has_open_case() and @cases[@cases.size - 1].weight >= 150
  if is_heavy and not @is_cleared() { :hidden } else { :visible }
}

// This and `rule` return whether the step is allowed.
fn ModelPost.flag(edit self, flagger: Int, tally: Tally) -> Bool {
  if @standing() is not :visible or @is_cleared() { return false }
  if not @has_open_case() { @cases.push(ModelCase {}) }
  edit open = @cases[@cases.size - 1]
  if open.flags.any(it => it.flagger == flagger) { return false }
  open.flags.push(ModelFlag { flagger, body: @body })
  open.weight += 100 * (tally.upheld + 1) / (tally.ruled + 2)
  true
}

// This and `repair` return the reply's status, so that a 500 from a broken rule isn't taken for a
// refusal.
fn ModelPost.revise(edit self, body: Int) -> Int {
  if @standing() is not :visible or @cases.any(it => it.is_repaired and it.verdict is none) {
    return 403
  }

  if not @may_say(body) { return 400 }
  if body == @body { return 200 }
  if @edit_count == 10 { return 403 }  // No history lasts a minute.
  @edit_count += 1
  @body = body
  200
}

fn ModelPost.repair(edit self, body: Int) -> Int {
  if @standing() is not :hidden or @cases.any(it => it.is_repaired) { return 403 }
  if same_words(body, @body) or not @may_say(body) { return 400 }
  @cases[@cases.size - 1].is_repaired = true
  @body = body
  200
}

fn ModelPost.rule(edit self, index: Int, verdict: Verdict, edit tallies: List<Tally>) -> Bool {
  edit ruled = @cases[index]
  if @sweep is not none and ruled.verdict is none { return false }
  first_body = ruled.first_ruled_body else @body
  is_on_first = ruled.flags.map(it => same_words(it.body, first_body))
  loses = if is_on_first.has(false) { is_on_first } else { is_on_first.map(_ => false) }
  can_keep = not @is_deleted
    and every i, flag in ruled.flags { loses[i] or not same_words(flag.body, @body) }
  if ruled.verdict == verdict or (verdict is :keep_edit and not can_keep) { return false }

  ruled.first_ruled_body = first_body
  for i, edit flag in ruled.flags {
    edit tally = tallies[flag.flagger]
    if flag.outcome is :waiting { tally.ruled += 1 }
    if flag.outcome is :upheld { tally.upheld -= 1 }
    is_rejected = verdict is :clear or (verdict is :keep_edit and loses[i])
    flag.outcome = if is_rejected { :rejected } else { :upheld }
    if not is_rejected { tally.upheld += 1 }
  }

  ruled.verdict = verdict
  true
}

// Sweeps the post, or with none restores it.
fn ModelPost.set_sweep(edit self, sweep: Int?, edit tallies: List<Tally>) {
  @sweep = sweep
  change = if sweep is none { -1 } else { 1 }
  for edit case in @cases {
    if case.verdict is not none { continue }
    for edit flag in case.flags {
      flag.outcome = if sweep is none { :waiting } else { :upheld }
      tallies[flag.flagger].upheld += change
      tallies[flag.flagger].ruled += change
    }
  }
}

type Cast {
  author: TestClient,
  moderator: TestClient,
  flaggers: List<TestClient>,
  is_author_suspended: Bool = false,
}

type Step = revise | repair | rule | flag

// What a history's steps and verdicts are drawn from.
type Mix { steps: List<Step>, verdicts: List<Verdict> }

const mostly_flags = Mix {
  steps: [:revise, :repair, :repair, :rule, :rule, :flag, :flag, :flag, :flag, :flag],
  verdicts: [:remove, :keep_edit, :clear],
}

// This gives an author many more chances to try putting a text back.
const many_kept_edits = Mix {
  steps: [:revise, :revise, :revise, :repair, :repair, :rule, :rule, :flag, :flag, :flag],
  verdicts: [:keep_edit, :keep_edit, :keep_edit, :keep_edit, :clear],
}

fn take_step(
  cast: Cast,
  mix: Mix,
  id: Int,
  edit model: ModelPost,
  edit tallies: List<Tally>,
  pick: fn(Int) -> Int,
) {
  (was, body) = (model.wording(model.body), pick(bodies.size))
  change = Edit.of(was, model.wording(body))
  match mix.steps[pick(mix.steps.size)] {
    :revise => {
      call = Server.posts.revise(id, change)
      status = if cast.is_author_suspended { 403 } else { model.revise(body) }
      expect cast.author.post_call(call).status() == status
    }
    :repair => {
      call = Server.posts.repair(id, change)
      expect cast.author.post_call(call).status() == model.repair(body)
    }
    :rule if not model.cases.is_empty() =>
      rule_at_random(cast, mix, id, edit model, edit tallies, pick)
    else => {
      (flagger, call) = (
        pick(flagger_count),
        Server.flags.raise(Seen.of(PostVersion { id, wording: was }), :spam, ""),
      )
      status = if model.flag(flagger, tallies[flagger]) { 200 } else { 403 }
      expect cast.flaggers[flagger].post_call(call).status() == status
    }
  }
}

fn rule_at_random(
  cast: Cast,
  mix: Mix,
  id: Int,
  edit model: ModelPost,
  edit tallies: List<Tally>,
  pick: fn(Int) -> Int,
) {
  (index, verdict) = (pick(model.cases.size), mix.verdicts[pick(mix.verdicts.size)])
  warning = file_on(cast.moderator, id, index + 1).rejected_by_keeping
  is_refused = if model.cases[index].verdict is none {
    rule_on(cast.moderator, id, verdict, number: index + 1) fails _
  } else {
    reverse_to(cast.moderator, id, verdict, number: index + 1) fails _
  }

  expect is_refused != model.rule(index, verdict, edit tallies)
  if verdict is :keep_edit {
    rejected = model.cases[index].flags.count(it => it.outcome is :rejected)
    expect warning == if is_refused { 0 } else { rejected }
  }
}

// A member reads the topic, and tries to reply.
fn compare(member: TestClient, id: Int, model: ModelPost) {
  thread = member.send(Server.topics.thread(id, 1))
  expect thread.posts[0].standing == model.standing()
  expect thread.posts[0].is_cleared == (model.standing() is :visible and model.is_cleared())

  // Whatever has been ruled and reversed, upheld words are never left in view uncleared.
  if thread.posts[0].wording is not none and not thread.posts[0].is_cleared {
    expect not model.bodies_with(:upheld).any(it => same_words(it, model.body))
  }

  expect thread.takes_replies != model.has_removal()
  status = if model.has_removal() { 403 } else { 200 }
  expect member.post_call(Server.topics.reply(id, "Hello?")).status() == status
}

test "the forum agrees with a plain model, through any history and a restart" with scenarios {
  set_time_limit(5m)
  mix = each(mostly_flags, many_kept_edits)
  var rng = random.new(each(1..=4))
  play(() => {
    flaggers = List.filled_by(flagger_count, i => joined("member-{i}"))
    cast = Cast { author: joined("ann"), moderator: signed_in("admin"), flaggers }
    var tallies = List.filled(flagger_count, Tally {}), waiting = List<(Int, Int, Int)>()
    var outcomes = List.filled(flagger_count, List<FlagOutcome>())
    for round in 1..=8 {
      // One alone would run out of replies for the day.
      reader = cast.flaggers[round % flagger_count]
      id = started(cast.author, body: bodies[0])
      var model = ModelPost {}
      for _ in 0..30 {
        take_step(cast, mix, id, edit model, edit tallies, count => rng.below(count))
        compare(reader, id, model)
      }

      // Deleting comes last, since only rulings can follow it.
      if rng.below(2) == 0 {
        delete_by(cast.author, id)
        model.is_deleted = true
        compare(reader, id, model)
        for _ in 0..4 {
          rule_at_random(cast, mix, id, edit model, edit tallies, count => rng.below(count))
          compare(reader, id, model)
        }
      }

      for i, case in model.cases {
        if case.verdict is none { waiting.push((case.weight, id, i + 1)) }
        for flag in case.flags { outcomes[flag.flagger].push(flag.outcome) }
      }
    }

    kill()
    start([])
    queue = cast.moderator.send(Server.moderation.queue())
    waiting.sort_by(((weight, _, _)) => -weight)
    expect queue.total == waiting.size
    expect queue.heaviest.map(it => (Int(it.weight), it.post_id, it.number))
      == waiting.map(((weight, id, number)) => (weight - weight % 50, id, number))

    // Only the flaggers are shown exact weights.
    listed = cast.flaggers.flat_map(member => member.send(Server.flags.mine()).flags)
    for (weight, id, number) in waiting {
      in_case = listed.filter(it => it.place.post_id == id and it.case_number == number)
      expect in_case.sum(it => it.weight) == weight
    }

    for i, tally in tallies {
      expect cast.flaggers[i].send(Server.flags.mine()).flags.map(it => it.outcome) == outcomes[i]
      expect moderation.record_of(cast.flaggers[i])
        == Record { upheld: tally.upheld, rejected: tally.ruled - tally.upheld }
    }
  })
}

// ## Suspensions and sweeps
// One author has several topics at once, and a moderator also suspends, sweeps and restores.

type Flood {
  author_id: Text,
  ids: List<Int>,
  posts: List<ModelPost>,
  tallies: List<Tally>,
  step_count: Int = 0,
}

fn Flood.sweep(edit self, cast: Cast) {
  var taken = 0, cases = 0
  for edit post in @posts {
    is_left_out = post.is_deleted or post.has_removal() or post.is_cleared()
    if is_left_out or not cast.is_author_suspended { continue }
    post.set_sweep(@step_count, edit @tallies)
    taken += 1
    cases += post.cases.count(it => it.verdict is none)
  }

  if taken == 0 {
    expect sweep_by(cast.moderator, @author_id) fails e and e.kind is :invalid
  } else {
    expect sweep_by(cast.moderator, @author_id) == (taken, cases)
    @step_count += 1
  }
}

// Restores the post at `index`, or all that its sweep holds.
fn Flood.restore(edit self, cast: Cast, index: Int, is_whole: Bool) {
  number = @posts[index].sweep else return
  restore_by(cast.moderator, @author_id, if is_whole { none } else { @ids[index] }, number)
  @step_count += 1
  for i, edit post in @posts {
    if i == index or (is_whole and post.sweep == number) { post.set_sweep(none, edit @tallies) }
  }
}

fn Flood.compare_all(self, cast: Cast) {
  var waiting = List<(Int, Int, Int)>()
  for i, post in @posts {
    expect seen_by(cast.moderator, @ids[i]).standing == post.standing()
    for j, case in post.cases {
      if case.verdict is none and post.sweep is none {
        waiting.push((case.weight - case.weight % 50, @ids[i], j + 1))
      }
    }
  }

  queued = cast.moderator.send(Server.moderation.queue()).heaviest
  expect queued.map(it => (Int(it.weight), it.post_id, it.number)).sorted() == waiting.sorted()
  expect cast.flaggers.map(member => moderation.record_of(member))
    == @tallies.map(it => Record { upheld: it.upheld, rejected: it.ruled - it.upheld })
}

test "suspensions, sweeps and restorings agree with the model, among all the other steps"
    with scenarios {
  set_time_limit(5m)
  mix = each(mostly_flags, many_kept_edits)
  var rng = random.new(each(1..=4))
  play(() => {
    ((author, author_id), flaggers) =
      (invited("ann"), List.filled_by(flagger_count, i => joined("member-{i}")))
    var cast = Cast { author, moderator: signed_in("admin"), flaggers }
    var flood = Flood {
      author_id,
      ids: List.filled_by(4, _ => started(cast.author, body: bodies[0])),
      posts: List.filled(4, ModelPost {}),
      tallies: List.filled(flagger_count, Tally {}),
    }

    for turn in 0..200 {
      index = rng.below(4)
      id = flood.ids[index]
      match rng.below(20) {
        0 => {
          if cast.is_author_suspended {
            lift_by(cast.moderator, flood.author_id)
          } else {
            suspend_by(cast.moderator, flood.author_id)
          }

          cast.is_author_suspended = not cast.is_author_suspended
          flood.step_count += 1
        }
        1 | 2 => flood.sweep(cast)
        3..=6 => flood.restore(cast, index, is_whole: rng.below(2) == 0)

        // Nothing but a ruling or a restoring can follow a deletion, so it comes late.
        _ if flood.posts[index].is_deleted => continue
        7 if turn > 120 => {
          delete_by(cast.author, id)
          flood.posts[index].is_deleted = true
        }
        else => take_step(
          cast,
          mix,
          id,
          edit flood.posts[index],
          edit flood.tallies,
          count => rng.below(count),
        )
      }

      compare(cast.flaggers[turn % flagger_count], id, flood.posts[index])
      flood.compare_all(cast)
    }
  })
}

// ## Quotes
// A member keeps quoting one post, whatever else happens to it, and doesn't always read it first.
// Their first few replies are flagged, repaired and ruled on too.

type ModelQuote {
  reply_id: Int,
  body: Int,
  reply: ModelPost = ModelPost { is_reply: true },
  early_case_count: Int = 0,  // how many cases the reply had when the quoted post was deleted
}

fn ModelPost.quote_status(self, body: Int) -> Int {
  if @standing() is not :visible { return 403 }
  if body == @body { 200 } else { 400 }
}

fn ModelPost.is_in_trouble(self) -> Bool {
  @cases.any(it => it.is_repaired and it.verdict is none) or not @bodies_with(:upheld).is_empty()
}

fn ModelPost.shows_quote(self, quote: ModelQuote) -> Bool {
  if @standing() is not :visible { return false }
  if quote.body == @body or @bodies_with(:rejected).has(quote.body) { return true }
  not @is_in_trouble() and not quote.reply.is_in_trouble()
}

fn compare_quotes(cast: Cast, writer: TestClient, id: Int, model: ModelPost, quotes: [ModelQuote]) {
  for (reader, name) in [
    (copy cast.flaggers[0], "other"),
    (copy cast.author, "ann"),
    (copy writer, "wes"),
  ] {
    shown = reader.send(Server.topics.thread(id, 1)).quotes
    readable = quotes.filter(it => name == "wes" or it.reply.standing() is :visible)
    expect shown.keys() == readable.map(it => it.reply_id)
    for expected in readable {
      quote = shown.get(expected.reply_id)?.quote else panic("it's listed")
      is_shown = if name == "ann" { not model.is_deleted } else { model.shows_quote(expected) }
      expect quote.author == "ann" and quote.post_id == id
      expect quote.words == if is_shown { some(Text(bodies[expected.body])) } else { none }
      expect quote.is_edited_since == (is_shown and expected.body != model.body)
    }
  }
}

fn compare_cases(moderator: TestClient, model: ModelPost, quotes: [ModelQuote]) {
  for ModelQuote { reply_id, body, reply, early_case_count } in quotes {
    was_flagged = model.cases.any(case => case.flags.any(it => it.body == body))
    for number in 1..=reply.cases.size {
      is_shown = not model.is_deleted or number <= early_case_count or was_flagged
      expect moderator.send(Server.moderation.case_page(reply_id, number)).quote?.quote.words
        == if is_shown { some(Text(bodies[body])) } else { none }
    }
  }
}

test "quotes agree with the model, through any history of the quoted post and its replies"
    with scenarios {
  set_time_limit(5m)
  mix = each(mostly_flags, many_kept_edits)
  var rng = random.new(each(1..=3))
  play(() => {
    flaggers = List.filled_by(flagger_count, i => joined("member-{i}"))
    cast = Cast { author: joined("ann"), moderator: signed_in("admin"), flaggers }
    writers_cast = Cast { ..cast, author: joined("wes") }
    writer = writers_cast.author
    var tallies = List.filled(flagger_count, Tally {})
    for _ in 0..6 {
      id = started(cast.author, body: bodies[0])
      var model = ModelPost {}, quotes = List<ModelQuote>()

      // Stopping at 29 leaves every reply on the first page.
      for turn in 0..40 {
        if turn < 29 {
          body = if rng.below(3) == 0 { rng.below(bodies.size) } else { model.body }
          read = PostVersion { id, wording: model.wording(body) }
          status = writer.post_call(Server.topics.reply(id, bodies[0], read)).status()
          expect status == model.quote_status(body)
          if status == 200 {
            quotes.push(ModelQuote { reply_id: id + quotes.size + 1, body })
          }

          take_step(cast, mix, id, edit model, edit tallies, count => rng.below(count))
        } else if turn == 29 {
          compare_cases(cast.moderator, model, quotes)
          delete_by(cast.author, id)
          model.is_deleted = true
          for edit quote in quotes { quote.early_case_count = quote.reply.cases.size }
        }

        if edit quotes.get(rng.below(3)) is some(quote) {
          take_step(
            writers_cast,
            mix,
            quote.reply_id,
            edit quote.reply,
            edit tallies,
            count => rng.below(count),
          )
        }

        compare_quotes(cast, writer, id, model, quotes)
      }

      compare_cases(cast.moderator, model, quotes)
    }
  })
}

// ## The list of topics
// Two members fill more than a page with topics and replies, and any post may then go out of view.

type ModelEntry {
  topic_id: Int,
  author: Int,
  written_at: Moment,
  is_deleted: Bool = false,
  is_swept: Bool = false,
  is_flagged: Bool = false,  // by enough members to hide it
  verdict: Verdict? = none,
}

fn ModelEntry.counts(self) -> Bool { not @is_deleted and not @is_swept and @verdict != :remove }

fn ModelEntry.is_visible(self) -> Bool { @counts() and (not @is_flagged or @verdict == :clear) }

// Each topic's id, its number of replies and its time. A post's id is one more than its position.
fn model_list(entries: [ModelEntry], reader: Int, is_search: Bool) -> List<(Int, Int, Moment)> {
  var rows = List<(Int, Int, Moment)>()
  for i, entry in reverse entries {
    id = entry.topic_id
    if rows.any(row => row.0 == id) or (i + 1 != id and not entry.counts()) { continue }
    first = entries[id - 1]
    reply_count = entries[id..].count(it => it.topic_id == id and it.counts())
    is_readable = first.is_visible() or (first.author == reader and not first.is_deleted)
    if is_search and not is_readable { continue }
    if reply_count > 0 or (is_readable and not first.is_swept) {
      rows.push((id, reply_count, entry.written_at))
    }
  }

  rows
}

fn compare_list(reader: TestClient, search: Search, expected: [(Int, Int, Moment)]) {
  var rows = List<(Int, Int, Moment)>(), before: Text? = none
  loop {
    page = reader.send(Server.topics.list(none, search, before))
    rows += page.topics.map(it => (it.id, it.reply_count, it.active_at))
    expect page.topics.size == 25 or page.next is none
    expect (page.next is none) == (rows.size >= expected.size)
    before = page.next else break
  }

  expect rows == expected
}

test "the list of topics agrees with the model, whatever becomes of their posts" with scenarios {
  set_time_limit(5m)
  var rng = random.new(each(1..=4))
  play(() => {
    (authors, mo) = ([invited("ann"), invited("sam")], signed_in("admin"))
    var entries = List<ModelEntry>(), step_count = 0, sweep: Int? = none
    for turn in 0..240 {
      (author, index) = (rng.below(2), rng.below(max(entries.size, 1)))
      match if turn < 30 { 0 } else { rng.below(20) } {
        0..=9 => {
          writer = authors[author].0
          topic_id = if turn < 30 or rng.below(5) == 0 {
            started(writer, body: bodies[0])
          } else {
            id = entries[index].topic_id
            if entries[id - 1].is_swept or entries[id - 1].verdict == :remove { continue }
            writer.send(Server.topics.reply(id, bodies[0])).topic_id
          }

          shown = writer.send(Server.posts.mine(none)).posts
            .first_where(it => it.post.id == entries.size + 1)
          written_at = shown?.post.written_at else panic("it's their newest")
          entries.push(ModelEntry { topic_id, author, written_at })
        }
        10 => if sweep is some(number) {
          restore_by(mo, authors[1].1, sweep_number: number)
          (sweep, step_count) = (none, step_count + 1)
          for edit entry in entries { entry.is_swept = false }
        } else {
          suspend_by(mo, authors[1].1)
          _ = sweep_by(mo, authors[1].1)
          lift_by(mo, authors[1].1)
          (sweep, step_count) = (step_count + 1, step_count + 3)
          for edit entry in entries {
            entry.is_swept = entry.author == 1 and entry.counts() and entry.verdict is none
          }
        }
        else => {
          edit entry = entries[index]
          id = index + 1
          wording = ModelPost { is_reply: entry.topic_id != id }.wording(0)
          seen = Seen.of(PostVersion { id, wording })
          if entry.is_deleted or entry.is_swept { continue }
          if rng.below(4) == 0 {
            authors[entry.author].0.send(Server.posts.delete(seen))
            entry.is_deleted = true
          } else if not entry.is_flagged {
            for i in 0..3 {
              joined("member-{turn}-{i}").send(Server.flags.raise(seen, :spam, ""))
            }

            entry.is_flagged = true
          }

          if entry.is_flagged and rng.below(3) > 0 {
            verdict: Verdict = if entry.verdict == :remove { :clear } else { :remove }
            if entry.verdict is none {
              rule_on(mo, id, verdict)
            } else {
              reverse_to(mo, id, verdict)
            }

            entry.verdict = verdict
          }
        }
      }

      is_search = rng.below(4) == 0
      compare_list(
        authors[author].0,
        if is_search { "red" } else { "" },
        model_list(entries, author, is_search),
      )
    }
  })
}

// ## Races
// Everyone acts at once, from screens that show a post with two of the three flags that hide it.

type Act = flag | other_flag | revise | repair | delete | remove | clear
type Acts = List<Act> where 2 <= it.size <= 5

type Forum { post: ModelPost, tallies: List<Tally> }

// What can be read once the race is over.
type Ending { standing: Standing, body: Body?, queued_weights: List<Int>, records: List<Record> }

// Returns whether the act is allowed, given that its screen may be out of date.
fn Forum.apply(edit self, act: Act) -> Bool {
  if @post.body != 0 or @post.is_deleted { return false }
  is_case_unchanged = @post.cases[0].flags.size == 2 and @post.cases[0].verdict is none
  match act {
    :flag => @post.flag(2, @tallies[2])
    :other_flag => @post.flag(3, @tallies[3])
    :revise => @post.revise(2) == 200
    :repair => @post.repair(4) == 200
    :remove => is_case_unchanged and @post.rule(0, :remove, edit @tallies)
    :clear => is_case_unchanged and @post.rule(0, :clear, edit @tallies)
    :delete => {
      @post.is_deleted = true
      true
    }
  }
}

fn Forum.ending(self) -> Ending {
  Ending {
    standing: @post.standing(),
    body: if @post.is_deleted { none } else { bodies[@post.body] },
    queued_weights: @post.cases.filter(it => it.verdict is none).map(it => it.weight),
    records: @tallies.map(it => Record { upheld: it.upheld, rejected: it.ruled - it.upheld }),
  }
}

// Whether taking the acts one at a time, in some order, allows the same ones and ends the same way.
fn Forum.explains(self, outcomes: [(Act, Bool)], ending: Ending) -> Bool {
  if outcomes.is_empty() { return @ending() == ending }
  for i, (act, worked) in outcomes {
    var next = copy self
    if next.apply(act) == worked and next.explains(outcomes[..i] + outcomes[i + 1..], ending) {
      return true
    }
  }

  false
}

test "whatever people do at once, the model gives the same results in some order" (
  acts: Acts,
  lags: Lags,
) with scenarios {
  play(() => {
    (ann, mo, crowd) =
      (joined("ann"), signed_in("admin"), List.filled_by(4, i => joined("member-{i}")))
    flags.all_flag(crowd[..2], started(ann, body: bodies[0]))
    var model = Forum { post: ModelPost {}, tallies: List.filled(4, Tally {}) }
    for flagger in 0..2 { expect model.post.flag(flagger, Tally {}) }

    (post, case) = (version(ann, 1), Seen.of(file_on(mo, 1).version))
    (revision, repair) = (new_body(ann, 1, bodies[2]), new_body(ann, 1, bodies[4]))
    statuses = race(acts.size, lags, i => match acts[i] {
      :flag => crowd[2].post_call(Server.flags.raise(post, :spam, ""))
      :other_flag => crowd[3].post_call(Server.flags.raise(post, :spam, ""))
      :revise => ann.post_call(Server.posts.revise(1, revision))
      :repair => ann.post_call(Server.posts.repair(1, repair))
      :delete => ann.post_call(Server.posts.delete(post))
      :remove => mo.post_call(Server.moderation.rule(case, :remove, ""))
      :clear => mo.post_call(Server.moderation.rule(case, :clear, ""))
    })

    shown = seen_by(ann, 1)
    ending = Ending {
      standing: shown.standing,
      body: shown.wording?.body,
      queued_weights: mo.send(Server.moderation.queue()).heaviest.map(it => it.weight),
      records: crowd.map(member => moderation.record_of(member)),
    }

    expect statuses.all(status => status < 500)
    expect model.explains(List.filled_by(acts.size, i => (acts[i], statuses[i] == 200)), ending)
  })
}
