// One topic, with a page of its posts.
import router
import extra/data_table/pagination { Pagination }
import ../../src/suspensions
import ../../src/topics
import ./parts { link_to }
import ./post_card { PostCard }
import ./shell { Shell }

view ThreadScreen(id: Int, page: Int = 1) at "/topics/{id}" in Shell {
  live thread = await Server.topics.thread(id, page)
  live suspension = await Server.suspensions.mine()

  <title>{@thread.title}</title>
  <main class="flow reading">
    <hgroup>
      <p><a href="/?board={@thread.board.name}">{@thread.board.label}</a></p>
      <h1>{@thread.title}</h1>
    </hgroup>
    <div class="stack">
      for post in @thread.posts {
        <PostCard
          post={post}
          is_suspended={@suspension is not none}
          quote={@thread.quotes.get(post.id)}
        />
      }
    </div>
    if @thread.page_count > 1 {
      <Pagination
        page={@thread.page}
        page_count={@thread.page_count}
        on.change={router.push("/topics/{id}?page={value}")}
      />
    }
    if not @thread.takes_replies {
      <p class="empty">"A moderator has removed this topic, so it takes no more replies."</p>
    } else if @suspension is not none {
      <p class="empty">"You can reply once your suspension ends."</p>
    } else {
      <ReplyForm topic_id={id}/>
    }
  </main>
}

view ReplyForm(topic_id: Int) {
  <form
    class="reply-form"
    on.submit={
      place = await Server.topics.reply(topic_id, form)
      form.reset()
      router.replace(link_to(place))
    }
  >
    <label>"Your reply" <textarea name="body" required></textarea></label>
    <footer><button class="primary">"Post reply"</button></footer>
  </form>
}
