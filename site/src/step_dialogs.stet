// The dialogs in which a moderator takes a step about a member.
import calls { Seen }
import widgets/dialog
import ../../share/measures { Term }
import ../../src/history { StepNote }
import ../../src/state { SuspensionVersion }
import ../../src/suspensions

pub view SuspendDialog(id: Str, name: Str, is_suspended: Bool, on.close) {
  var term = Term.day

  <StepDialog
    title="Suspend {name}"
    accept="Suspend member"
    hint="They'll read this, so don't quote a flagger's note."
    on.send={await Server.suspensions.suspend(id, @term, value)}
    on.close={on.close()}
  >
    <p>
      "They won't be able to post, edit or flag."
      if is_suspended { " This replaces the suspension that's in force." }
    </p>
    <label>
      "How long"
      <select value={edit @term}>
        for choice in Term.all { <option value={choice.name}>{choice.label}</option> }
      </select>
    </label>
  </StepDialog>
}

pub view LiftDialog(seen: Seen<SuspensionVersion>, name: Str, on.close) {
  <StepDialog
    title="Lift {name}'s suspension"
    accept="Lift it"
    hint="Only moderators will read this."
    on.send={await Server.suspensions.lift(seen, value)}
    on.close={on.close()}
  >
    <p>"They'll be able to post, edit and flag at once."</p>
  </StepDialog>
}

view StepDialog(title: Str, accept: Str, hint: Str, children: view(), on.send: StepNote, on.close) {
  fn send(note: StepNote) {
    await on.send(note)
    await on.close()
  }

  <dialog.Dialog aria-label={title} on.close={on.close()}>
    <form class="step-form" data-never-store="" on.submit={await send(form)}>
      <h2>{title}</h2>
      children()
      <label>
        "Note" <textarea name="note" aria-label="Note" required></textarea> <small>{hint}</small>
      </label>
      <footer>
        <button type="button" on.click={on.close()}>"Cancel"</button>
        <button class="primary">{accept}</button>
      </footer>
    </form>
  </dialog.Dialog>
}
