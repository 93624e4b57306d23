// The dialogs in which a moderator takes a step about a member.
import calls { Seen }
import widgets/dialog
import ../../share/measures { Span, Term }
import ../../src/required_text { StepNote }
import ../../src/state { SuspensionVersion, SweepPlan }
import ../../src/suspensions
import ../../src/sweeps

pub view SuspendDialog(id: Str, name: Str, is_suspended: Bool, on.close) {
  var term = Term.day

  <StepDialog
    title="Suspend {name}"
    accept="Suspend member"
    hint="They'll read this, so don't quote a flagger's note."
    on.send={await Server.suspensions.suspend(id, @term, value)}
    on.close={on.close()}
  >
    <p>
      "They won't be able to post, edit or flag."
      if is_suspended { " This replaces the suspension that's in force." }
    </p>
    <label>
      "How long"
      <select value={edit @term}>
        for choice in Term.all { <option value={choice.name}>{choice.label}</option> }
      </select>
    </label>
  </StepDialog>
}

pub view LiftDialog(seen: Seen<SuspensionVersion>, name: Str, on.close) {
  <StepDialog
    title="Lift {name}'s suspension"
    accept="Lift it"
    hint="Only moderators will read this."
    on.send={await Server.suspensions.lift(seen, value)}
    on.close={on.close()}
  >
    <p>"They'll be able to post, edit and flag at once."</p>
  </StepDialog>
}

pub view SweepDialog(id: Str, name: Str, on.close) {
  var span = Span.day
  live plan = Server.sweeps.plan(id, @span)

  fn sweep(note: StepNote) {
    told = @plan else return

    // allow(unchecked-edit): members go on flagging a flood, so its counts change as they watch.
    await Server.sweeps.sweep(Seen.of(told), note)
  }

  <StepDialog
    title="Sweep {name}'s posts"
    accept="Sweep them away"
    hint="They'll read this on each post, so don't mention any flags."
    is_ready={@plan is some(plan) and plan.post_count > 0}
    on.send={await sweep(value)}
    on.close={on.close()}
  >
    <p>"This removes their posts, apart from any that are cleared. It can be undone."</p>
    <label>
      "How far back"
      <select value={edit @span}>
        for choice in Span.all { <option value={choice.name}>{choice.label}</option> }
      </select>
    </label>
    <p class="notice is-warning" role="status">
      if @plan is some(plan) { "{forecast(plan)}" } else { "Counting…" }
    </p>
  </StepDialog>
}

fn forecast(plan: SweepPlan) -> Text {
  if plan.post_count == 0 { return "There's nothing to sweep." }
  posts = plan.post_count.with_noun("post", "posts")
  cases = plan.case_count.with_noun("waiting case", "waiting cases")
  "This takes {posts} and {cases}."
}

// With no `post_id`, this restores all that the sweep still holds.
pub view RestoreButton(id: Str, sweep_number: Int, post_id: Int?, label: Str) {
  var is_restoring = false

  <button class="small" on.click={@is_restoring = true}>{label}</button>
  if @is_restoring {
    <StepDialog
      title={label}
      accept="Restore"
      hint="Only moderators will read this."
      on.send={await Server.sweeps.restore(id, sweep_number, post_id, value)}
      on.close={@is_restoring = false}
    >
      <p>
        "What's restored is as if the sweep had left it out, and its waiting cases go back in the queue."
      </p>
    </StepDialog>
  }
}

view StepDialog(
  title: Str,
  accept: Str,
  hint: Str,
  is_ready: Bool = true,
  children: view(),
  on.send: StepNote,
  on.close,
) {
  fn send(note: StepNote) {
    await on.send(note)
    await on.close()
  }

  <dialog.Dialog aria-label={title} on.close={on.close()}>
    <form class="step-form" data-never-store="" on.submit={await send(form)}>
      <h2>{title}</h2>
      children()
      <label>
        "Note" <textarea name="note" aria-label="Note" required></textarea> <small>{hint}</small>
      </label>
      <footer>
        <button type="button" on.click={on.close()}>"Cancel"</button>
        <button class="primary" disabled={not is_ready}>{accept}</button>
      </footer>
    </form>
  </dialog.Dialog>
}
