// A member's own posts, beginning with any that have been hidden or ruled on since they looked.
import ../../src/posts { OwnPost }
import ../../src/suspensions
import ./parts { link_to }
import ./post_card { PostCard }
import ./shell { Shell }

view MyPostsScreen(before: Text? = none) at "/my-posts" in Shell {
  live mine = await Server.posts.mine(before)
  live suspension = await Server.suspensions.mine()

  <title>"My posts"</title>
  <main class="flow reading">
    <h1>"My posts"</h1>
    if @mine.posts.is_empty() { <p class="empty">"What you post will be listed here."</p> }
    for own in @mine.posts key own.post.id {
      <OwnPostRow own={own} is_suspended={@suspension is not none}/>
    }
    <div class="row">
      if before is not none { <a href="/my-posts">"Newest posts"</a> }
      if @mine.next is some(next) {
        <a href="/my-posts?before={next}" class="end">"Older posts"</a>
      }
    </div>
  </main>
}

view OwnPostRow(own: OwnPost, is_suspended: Bool) {
  <div class="own-post">
    <div class="row">
      if own.unread_news is not none { <span class="badge primary">"New"</span> }
      <p>
        if own.post.id == own.post.topic_id { "You started " } else { "You replied to " }
        <a href={link_to(own.place)}>{own.place.topic_title}</a>
      </p>
      if own.unread_news is some(news_count) {
        <button class="small end" on.click={await Server.posts.mark_read(own.post.id, news_count)}>
          "Mark as read"
        </button>
      }
    </div>
    <PostCard post={own.post} is_suspended={is_suspended}/>
  </div>
}
