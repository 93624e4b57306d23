// One topic, with a page of its posts.
import router
import extra/data_table/pagination { Pagination }
import ../../share/quoting { opening }
import ../../src/shown_post { PostVersion }
import ../../src/suspensions
import ../../src/topics
import ./parts { link_to }
import ./post_card { PostCard }
import ./shell { Shell }

// The post as it was when the writer chose it. They're refused if it has changed since.
data ChosenQuote { author: Text, version: PostVersion }

view ThreadScreen(id: Int, page: Int = 1) at "/topics/{id}" in Shell {
  live thread = await Server.topics.thread(id, page)
  live suspension = await Server.suspensions.mine()
  var chosen: ChosenQuote? = none

  <title>{@thread.title}</title>
  <main class="flow reading">
    <hgroup>
      <p><a href="/?board={@thread.board.name}">{@thread.board.label}</a></p>
      <h1>{@thread.title}</h1>
    </hgroup>
    <div class="stack">
      for post in @thread.posts {
        <PostCard
          post={post}
          is_suspended={@suspension is not none}
          quote={@thread.quotes.get(post.id)}
          can_reply={@thread.takes_replies and @suspension is none}
          on.quote={
            @chosen = ChosenQuote {
              author: post.author,
              version: PostVersion { id: post.id, wording: value },
            }
            Window.focus("reply")
          }
        />
      }
    </div>
    if @thread.page_count > 1 {
      <Pagination
        page={@thread.page}
        page_count={@thread.page_count}
        on.change={router.push("/topics/{id}?page={value}")}
      />
    }
    if not @thread.takes_replies {
      <p class="empty">"A moderator has removed this topic, so it takes no more replies."</p>
    } else if @suspension is not none {
      <p class="empty">"You can reply once your suspension ends."</p>
    } else {
      <ReplyForm topic_id={id} chosen={edit @chosen}/>
    }
  </main>
}

view ReplyForm(topic_id: Int, edit chosen: ChosenQuote?) {
  <form
    class="reply-form"
    on.submit={
      place = await Server.topics.reply(topic_id, form, quoted: @chosen?.version)
      form.reset()
      @chosen = none
      router.replace(link_to(place))
    }
  >
    if @chosen is some(chosen) {
      <figure class="quote">
        <figcaption class="byline">
          "Quoting {chosen.author}"
          <button
            type="button"
            class="ghost small end"
            on.click={
              @chosen = none
              Window.focus("reply")
            }
          >
            "Drop quote"
          </button>
        </figcaption>
        <blockquote>{opening(chosen.version.wording.body)}</blockquote>
      </figure>
    }
    <label>"Your reply" <textarea id="reply" name="body" required></textarea></label>
    <footer><button class="primary">"Post reply"</button></footer>
  </form>
}
