import calls { Seen }
import widgets/dialog
import widgets/toasts
import ../../share/terms { Reason }
import ../../share/weights { hiding_weight }
import ../../src/flags
import ../../src/overview
import ../../src/shown_post { PostVersion }

pub view FlagDialog(seen: Seen<PostVersion>, author: Str, on.close) {
  live me = Server.overview.mine()

  <dialog.Dialog aria-label="Flag this post" on.close={on.close()}>
    <form
      key={seen.value.id}
      data-never-store=""
      on.submit={
        await Server.flags.raise(seen, form)
        toasts.show("Thank you. A moderator will review your flag.", kind: :success)
        on.close()
      }
    >
      <hgroup>
        <h2>"Flag this post"</h2>
        <p>"Neither {author} nor the moderators will be shown who flagged it."</p>
      </hgroup>
      <fieldset name="reason" class="choices">
        <legend>"What's wrong with it?"</legend>
        for reason in Reason.all {
          <label>
            <input
              type="radio"
              name="reason"
              value={reason.name}
              aria-label={reason.label}
              required
            />
            <span>{reason.label} <small>{reason.rule}</small></span>
          </label>
        }
      </fieldset>
      <label>
        "Note for the moderators (optional)"
        <input
          name="note"
          aria-label="Note for the moderators (optional)"
          aria-describedby="note-warning"
          autocomplete="off"
        />
        <small id="note-warning">"Don't sign it. Moderators write posts too."</small>
      </label>
      <p class="muted">
        if @me?.record is some(record) {
          "Your flag weighs {record.weight()}, and it takes {hiding_weight} to hide a post. "
        }
        "A flag can't be taken back."
      </p>
      <footer>
        <button type="button" on.click={on.close()}>"Cancel"</button>
        <button class="primary">"Send flag"</button>
      </footer>
    </form>
  </dialog.Dialog>
}
