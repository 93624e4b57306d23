// One member's page, for moderators.
import icons { Icon }
import ../../src/member_page { PlacedPost }
import ./parts { Ago, StandingBadge, link_to, member_link }
import ./shell { Shell }

view MemberScreen(id: Text, before: Text? = none) at "/people/{id}" in Shell {
  live member = await Server.member_page.read(id, before)

  <title>{@member.name}</title>
  <main class="flow reading">
    <header>
      <hgroup><p><a href="/people">"People"</a></p><h1>{@member.name}</h1></hgroup>
    </header>
    <section class="stack">
      <h2>"Posts"</h2>
      if @member.posts.is_empty() { <p class="empty">"They haven't posted anything."</p> }
      for placed in @member.posts key placed.post.id { <MemberPostCard placed={placed}/> }
      <div class="row">
        if before is not none { <a href={member_link(id)}>"Newest posts"</a> }
        if @member.next is some(next) {
          <a href="/people/{id}?before={next}" class="end">"Older posts"</a>
        }
      </div>
    </section>
  </main>
}

view MemberPostCard(placed: PlacedPost) {
  live post = placed.post

  <article class="card post" class.withheld={@post.wording is none}>
    <header class="byline">
      <StandingBadge standing={@post.standing} is_repaired={false}/>
      <span>
        if @post.id == placed.place.topic_id { "Started " } else { "Replied to " }
        <a href={link_to(placed.place)}>{@post.wording?.title else placed.place.topic_title}</a>
      </span>
      <Ago moment={@post.written_at}/>
    </header>
    if @post.wording is some(wording) {
      <p class="words">{wording.body}</p>
    } else {
      <p class="absence"><Icon name={icons.eye_off}/>"Deleted by its author."</p>
    }
  </article>
}
