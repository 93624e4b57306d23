// Random histories are played against the server and against a plain model of NOTES.md. The server
// works everything out from its cases, so the model keeps tallies instead, and shares no code.
import random
import server/scenarios { TestClient, kill, start }
import ../share/terms { Standing, Verdict }
import ../share/weights { Record }
import ./account { joined, signed_in }
import ./flags
import ./main { play }
import ./moderation { reverse_to, rule_on }
import ./post { Body }
import ./posts { repair_to, revise_to, version }
import ./topics { started }

const flagger_count = 5
const bodies: List<Body> = ["Red.", "Green.", "Blue."]

type ModelCase {
  flaggers: List<Int> = [],
  bodies: List<Int> = [],
  weight: Int = 0,
  is_repaired: Bool = false,
  verdict: Verdict? = none,
}

type ModelPost { body: Int = 0, cases: List<ModelCase> = [], is_deleted: Bool = false }
type Tally { upheld: Int = 0, ruled: Int = 0 }

fn ModelPost.is_cleared(self) -> Bool {
  @cases.any(it => it.verdict == :clear and it.bodies.has(@body))
}

fn ModelPost.has_open_case(self) -> Bool {
  @cases.last() is some(last) and last.verdict is none and not last.is_repaired
}

fn ModelPost.has_removal(self) -> Bool { @cases.any(it => it.verdict == :remove) }

fn ModelPost.standing(self) -> Standing {
  if @is_deleted { return :deleted }
  if @has_removal() { return :removed }
  is_heavy = @has_open_case() and @cases[@cases.size - 1].weight >= 150
  if is_heavy and not @is_cleared() { :hidden } else { :visible }
}

// This and the next three return whether the step is allowed.
fn ModelPost.flag(edit self, flagger: Int, tally: Tally) -> Bool {
  if @standing() is not :visible or @is_cleared() { return false }
  if not @has_open_case() { @cases.push(ModelCase {}) }
  edit open = @cases[@cases.size - 1]
  if open.flaggers.has(flagger) { return false }
  open.flaggers.push(flagger)
  open.bodies.push(@body)
  open.weight += 100 * (tally.upheld + 1) / (tally.ruled + 2)
  true
}

fn ModelPost.revise(edit self, body: Int) -> Bool {
  if @standing() is not :visible or @cases.any(it => it.is_repaired and it.verdict is none) {
    return false
  }

  @body = body
  true
}

fn ModelPost.repair(edit self, body: Int) -> Bool {
  if @standing() is not :hidden or body == @body or @cases.any(it => it.is_repaired) {
    return false
  }

  @cases[@cases.size - 1].is_repaired = true
  @body = body
  true
}

fn ModelPost.rule(edit self, index: Int, verdict: Verdict, edit tallies: List<Tally>) -> Bool {
  edit ruled = @cases[index]
  has_edit = not @is_deleted and not ruled.bodies.has(@body)
  if ruled.verdict == verdict or (verdict is :keep_edit and not has_edit) { return false }

  for flagger in ruled.flaggers {
    if ruled.verdict is none { tallies[flagger].ruled += 1 }
    if ruled.verdict is some(:remove | :keep_edit) { tallies[flagger].upheld -= 1 }
    if verdict is not :clear { tallies[flagger].upheld += 1 }
  }

  ruled.verdict = verdict
  true
}

type Cast { author: TestClient, moderator: TestClient, flaggers: List<TestClient> }

fn take_step(
  cast: Cast,
  id: Int,
  edit model: ModelPost,
  edit tallies: List<Tally>,
  pick: fn(Int) -> Int,
) {
  body = pick(bodies.size)
  match pick(10) {
    0 => expect (revise_to(cast.author, id, bodies[body]) fails _) != model.revise(body)
    1..=2 => expect (repair_to(cast.author, id, bodies[body]) fails _) != model.repair(body)
    3..=4 if not model.cases.is_empty() => rule_at_random(cast, id, edit model, edit tallies, pick)
    else => {
      (flagger, call) =
        (pick(flagger_count), Server.flags.raise(version(cast.author, id), :spam, ""))
      status = if model.flag(flagger, tallies[flagger]) { 200 } else { 403 }
      expect cast.flaggers[flagger].post_call(call).status() == status
    }
  }
}

fn rule_at_random(
  cast: Cast,
  id: Int,
  edit model: ModelPost,
  edit tallies: List<Tally>,
  pick: fn(Int) -> Int,
) {
  (index, verdict) = (pick(model.cases.size), Verdict.all[pick(3)])
  is_refused = if model.cases[index].verdict is none {
    rule_on(cast.moderator, id, verdict, number: index + 1) fails _
  } else {
    reverse_to(cast.moderator, id, verdict, number: index + 1) fails _
  }

  expect is_refused != model.rule(index, verdict, edit tallies)
}

// A member reads the topic, and tries to reply.
fn compare(member: TestClient, id: Int, model: ModelPost) {
  thread = member.send(Server.topics.thread(id, 1))
  expect thread.posts[0].standing == model.standing()
  expect thread.takes_replies != model.has_removal()
  expect (member.send(Server.topics.reply(id, "Hello?")) fails _) == model.has_removal()
}

test "the forum agrees with a plain model, through any history and a restart" with scenarios {
  set_time_limit(5m)
  var rng = random.new(each(1..=4))
  play(() => {
    flaggers = List.filled_by(flagger_count, i => joined("member-{i}"))
    cast = Cast { author: joined("ann"), moderator: signed_in("admin"), flaggers }
    var tallies = List.filled(flagger_count, Tally {}), waiting_weights = List<Int>()
    for _ in 1..=8 {
      id = started(cast.author, body: bodies[0])
      var model = ModelPost {}
      for _ in 0..30 {
        take_step(cast, id, edit model, edit tallies, count => rng.below(count))
        compare(cast.flaggers[0], id, model)
      }

      // Deleting comes last, since only rulings can follow it.
      if rng.below(2) == 0 {
        cast.author.send(Server.posts.delete(version(cast.author, id)))
        model.is_deleted = true
        compare(cast.flaggers[0], id, model)
        for _ in 0..4 {
          rule_at_random(cast, id, edit model, edit tallies, count => rng.below(count))
          compare(cast.flaggers[0], id, model)
        }
      }

      waiting_weights += model.cases.filter(it => it.verdict is none).map(it => it.weight)
    }

    kill()
    start([])
    queue = cast.moderator.send(Server.moderation.queue())
    expect queue.heaviest.map(it => it.weight) == waiting_weights.sorted().reversed()
    for i, tally in tallies {
      expect moderation.record_of(cast.flaggers[i])
        == Record { upheld: tally.upheld, rejected: tally.ruled - tally.upheld }
    }
  })
}
