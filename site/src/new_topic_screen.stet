import router
import ../../share/boards { Board }
import ../../src/suspensions
import ../../src/topics
import ./layout { Field }
import ./shell { Shell }

view NewTopicScreen() at "/new" in Shell {
  live suspension = await Server.suspensions.mine()

  <title>"New topic"</title>
  <main class="flow reading">
    <h1>"New topic"</h1>
    if @suspension is none {
      <NewTopicForm/>
    } else {
      <p class="empty">"You can start a topic once your suspension ends."</p>
    }
  </main>
}

view NewTopicForm() {
  <form
    class="card"
    on.submit={
      id = await Server.topics.start(form)
      router.replace("/topics/{id}")
    }
  >
    <Field label="Title" name="title" required autofocus/>
    <label>
      "Board"
      <select name="board" value="general">
        for board in Board.all { <option value={board.name}>{board.label}</option> }
      </select>
    </label>
    <label>"Your post" <textarea name="body" class="tall" required></textarea></label>
    <footer>
      <button type="button" on.click={router.push("/")}>"Cancel"</button>
      <button class="primary">"Post topic"</button>
    </footer>
  </form>
}
