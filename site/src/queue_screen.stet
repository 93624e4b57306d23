// The moderators' queue, which stays beside whichever case is open.
import icons { Icon }
import router
import ../../share/weights { rough_label }
import ../../src/moderation { QueuedCase }
import ./parts { StandingBadge, case_link }
import ./shell { Shell }

pub view QueueLayout(children: view()) in Shell {
  live queue = await Server.moderation.queue()

  <main class="desk">
    <section class="queue" aria-label="Queue">
      <header>
        <h1>"Queue"</h1>
        <p class="muted">"{@queue.total.with_noun("case", "cases")} waiting, heaviest first"</p>
      </header>
      <ol>
        for case in @queue.heaviest key "{case.post_id}/{case.number}" { <QueueRow case={case}/> }
      </ol>
      if @queue.total > @queue.heaviest.size {
        <p class="muted">"The rest will be listed as these are ruled on."</p>
      }
    </section>
    children()
  </main>
}

view QueueRow(case: QueuedCase) {
  live is_open = router.segments() == ["cases", "{case.post_id}", "{case.number}"]

  <li>
    <a href={case_link(case.post_id, case.number)} aria-current={if @is_open { "page" }}>
      <span class="weight" class.is-hiding={case.standing is :hidden} data-tip="Weight">
        {rough_label(case.weight)}
      </span>
      <span class="gist">{case.excerpt}</span>
      <span class="byline">
        <StandingBadge standing={case.standing} is_repaired={case.is_repaired}/>
        "{case.author} · {case.reasons.map(reason => Text(reason.label)).join(", ")}"
      </span>
    </a>
  </li>
}

view QueueScreen() at "/queue" in QueueLayout {
  live queue = await Server.moderation.queue()

  <title>"Queue"</title>
  if @queue.heaviest.first() is some(first) {
    <div class="empty wide-only">
      <Icon name={icons.scale}/>
      <p>"Each ruling settles a post, and changes what its flaggers' next flags will weigh."</p>
      <a class="button primary" href={case_link(first.post_id, first.number)}>
        "Open the heaviest case"
      </a>
    </div>
  } else {
    <div class="empty">
      <Icon name={icons.coffee}/><p>"There's nothing to review. Thank you."</p>
    </div>
  }
}
