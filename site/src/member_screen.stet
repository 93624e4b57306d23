// One member's page, for moderators.
import calls
import icons { Icon }
import locale
import ../../src/member_page { MemberStatus, PlacedPost }
import ../../src/state { SuspensionVersion }
import ./parts { Ago, StandingBadge, link_to, member_link }
import ./shell { Shell }
import ./step_dialogs { LiftDialog, RestoreButton, SuspendDialog, SweepDialog }
import ./step_table { StepTable }

view MemberScreen(id: Text, before: Text? = none) at "/people/{id}" in Shell {
  live member = await Server.member_page.read(id, before)
  live status = await Server.member_page.status(id)

  <title>{@member.name}</title>
  <main class="flow reading">
    <header>
      <hgroup>
        <h1>{@member.name}</h1>
        <p class="byline">
          {@status.role.name}
          if @status.is_disabled { <span class="badge danger">"Disabled"</span> }
          if @status.suspension is some(suspension) {
            <span class="badge warning">
              "Suspended until {locale.date_time(suspension.ends_at)}"
            </span>
          }
        </p>
      </hgroup>
      <StepButtons id={id} name={@member.name} status={@status}/>
    </header>
    <section class="stack">
      <h2>"History"</h2><StepTable member_id={id} steps={@member.steps}/>
    </section>
    <section class="stack">
      <h2>"Posts"</h2>
      if @member.posts.is_empty() { <p class="empty">"They haven't posted anything."</p> }
      for placed in @member.posts key placed.post.id {
        <MemberPostCard member_id={id} placed={placed}/>
      }
      <div class="row">
        if before is not none { <a href={member_link(id)}>"Newest posts"</a> }
        if @member.next is some(next) {
          <a href="/people/{id}?before={next}" class="end">"Older posts"</a>
        }
      </div>
    </section>
  </main>
}

view StepButtons(id: Str, name: Str, status: MemberStatus) {
  live is_sweepable =
    status.role is :member and (status.is_disabled or status.suspension is not none)
  var is_suspending = false
  var is_sweeping = false

  <div class="row">
    if status.suspension is some(suspension) {
      <LiftButton version={SuspensionVersion { member_id: id, suspension }} name={name}/>
    }
    if status.role is :member {
      <button on.click={@is_suspending = true}>"Suspend"</button>
    }
    if @is_sweepable {
      <button class="danger" on.click={@is_sweeping = true}>"Sweep"</button>
    }
  </div>
  if @is_sweeping {
    <SweepDialog id={id} name={name} on.close={@is_sweeping = false}/>
  }
  if @is_suspending {
    <SuspendDialog
      id={id}
      name={name}
      is_suspended={status.suspension is not none}
      on.close={@is_suspending = false}
    />
  }
}

view LiftButton(version: SuspensionVersion, name: Str) {
  live decision = calls.deciding_on(version)
  var is_lifting = false

  <button on.click={@is_lifting = true}>"Lift suspension"</button>
  if @is_lifting {
    <LiftDialog seen={@decision.seen} name={name} on.close={@is_lifting = false}/>
  }
}

view MemberPostCard(member_id: Str, placed: PlacedPost) {
  live post = placed.post

  <article id="post-{@post.id}" class="card post" class.withheld={@post.wording is none}>
    <header class="byline">
      <StandingBadge standing={@post.standing} is_repaired={false}/>
      if @post.sweep_number is not none { <span class="badge">"Swept"</span> }
      <span>
        if @post.id == placed.place.topic_id { "Started " } else { "Replied to " }
        <a href={link_to(placed.place)}>{@post.wording?.title else placed.place.topic_title}</a>
      </span>
      <Ago moment={@post.written_at}/>
    </header>
    if @post.wording is some(wording) {
      <p class="words">{wording.body}</p>
    } else {
      <p class="absence"><Icon name={icons.eye_off}/>"Deleted by its author."</p>
    }
    if @post.sweep_number is some(number) {
      <div class="post-actions">
        <RestoreButton
          id={member_id}
          sweep_number={number}
          post_id={@post.id}
          label="Restore this post"
        />
      </div>
    }
  </article>
}
