// The form in which authors change their posts.
import editing { Draft }
import ../../src/post { Wording }
import ../../src/posts
import ./layout { Field }

pub view PostEditor(id: Int, wording: Wording, on.close) {
  var draft = Draft.of(wording)

  <form
    edits={edit @draft}
    key={id}
    on.submit={
      await Server.posts.revise(id, form)
      on.close()
    }
  >
    if wording.title is not none { <Field label="Title" value={edit @draft.title} required/> }
    <label>"Your post" <textarea value={edit @draft.body} required autofocus></textarea></label>
    <footer>
      <button type="button" on.click={on.close()}>"Cancel"</button>
      <button class="primary">"Save"</button>
    </footer>
  </form>
}
