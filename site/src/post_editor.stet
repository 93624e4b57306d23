// The form in which authors edit or repair their posts.
import editing { Draft }
import ../../src/post { Wording }
import ../../src/posts
import ./layout { Field }

pub view PostEditor(id: Int, wording: Wording, is_repair: Bool, on.close) {
  var draft = Draft.of(wording)

  <form
    edits={edit @draft}
    key={id}
    on.submit={
      if is_repair {
        await Server.posts.repair(id, form)
      } else {
        await Server.posts.revise(id, form)
      }
      on.close()
    }
  >
    if wording.title is not none { <Field label="Title" value={edit @draft.title} required/> }
    <label>"Your post" <textarea value={edit @draft.body} required autofocus></textarea></label>
    if is_repair {
      <label><input type="checkbox" required/> "I understand that this is my only repair"</label>
    }
    <footer>
      <button type="button" on.click={on.close()}>"Cancel"</button>
      <button class="primary">
        if is_repair { "Post repair" } else { "Save" }
      </button>
    </footer>
  </form>
}
