// The frame around every screen that needs an account.
import avatar { Avatar }
import icons { Icon }
import locale
import router
import widgets/dialog
import widgets/menus
import widgets/toasts
import widgets/tooltips
import ../../src/history { Suspension }
import ../../src/overview
import ../../src/suspensions
import ./layout { Layout }

pub view Shell(children: view()) in Layout {
  live me = await Server.overview.mine()
  live suspension = await Server.suspensions.mine()

  task live { await Server.follow_changes() }

  <div class="shell">
    <header>
      <a class="brand" href="/"><Icon name={icons.scale}/>"Commons"</a>
      <nav>
        <NavLink href="/" sections={["", "topics", "new"]}>
          <Icon name={icons.messages_square}/>"Forum"
        </NavLink>
        <NavLink href="/my-posts" sections={["my-posts"]}>
          <Icon name={icons.notebook_pen}/>"My posts"<Count count={@me.unread_count}/>
        </NavLink>
        <NavLink href="/my-flags" sections={["my-flags"]}>
          <Icon name={icons.flag}/>"My flags"
        </NavLink>
        if @me.queue_size is some(queue_size) {
          <NavLink href="/queue" sections={["queue", "cases"]}>
            <Icon name={icons.inbox}/>"Queue"<Count count={queue_size}/>
          </NavLink>
          <NavLink href="/rulings" sections={["rulings"]}>
            <Icon name={icons.gavel}/>"Rulings"
          </NavLink>
        }
      </nav>
      <div class="row">
        <AccountMenu name={@me.name} is_moderator={@me.queue_size is not none}/>
      </div>
    </header>
    if @suspension is some(suspension) { <SuspensionNotice suspension={suspension}/> }
    children()
  </div>
  <dialog.ConfirmDialog/>
  <toasts.ToastList/>
  <tooltips.Tooltips/>
}

view SuspensionNotice(suspension: Suspension) {
  <div class="notice is-warning suspension" role="status">
    <strong>"You're suspended until {locale.date_time(suspension.ends_at)}"</strong>
    <p>"A moderator wrote: " <q>{suspension.note}</q></p>
    <p>
      "You can't post, edit or flag. You can still read, delete your posts, and repair a hidden one."
    </p>
  </div>
}

// The link is marked as current while the address begins with one of `sections`.
view NavLink(sections: List<Text>, children: view(), ...a) {
  live is_current = sections.has(router.segments().first() else "")

  <a aria-current={if @is_current { "page" }} ...>
    children()
  </a>
}

view Count(count: Int) {
  if count > 0 { <span class="nav-count">{count}</span> }
}

view AccountMenu(name: Str, is_moderator: Bool) {
  <menus.Menu aria-label="Account menu" class="ghost">
    view label() {
      <Avatar name={name}/>
      <span class="wide-only own-name">{name}</span>
    }
    <menus.MenuLink href="/account">"Your account"</menus.MenuLink>
    <menus.MenuLink href="/guide">"How flagging works"</menus.MenuLink>
    if is_moderator { <menus.MenuLink href="/people">"People"</menus.MenuLink> }
    <menus.MenuItem on.click={Server.sign_out("/")}>"Sign out"</menus.MenuItem>
  </menus.Menu>
}
