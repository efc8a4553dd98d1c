// The frame around the staff's screens. A visitor's query is refused, so they get the sign-in form.
import avatar { Avatar }
import icons { Icon }
import router
import widgets/dialog
import widgets/menus
import widgets/toasts
import ../../src/account
import ./layout { Layout }

pub view Shell(children: view()) in Layout {
  live me = await Server.account.me()

  task live { await Server.follow_changes() }

  <div class="shell">
    <header>
      <a class="brand" href="/review"><Icon name={icons.book_open}/>"Who's Missing"</a>
      <nav>
        <a href="/review" aria-current={current("review")}><Icon name={icons.inbox}/>"Review"</a>
        <a href="/spreads" aria-current={current("spreads")}>
          <Icon name={icons.layout_grid}/>"Spreads"
        </a>
        <a href="/roster" aria-current={current("roster")}><Icon name={icons.users}/>"Roster"</a>
        if @me.is_adviser {
          <a href="/staff" aria-current={current("staff")}><Icon name={icons.id_card}/>"Staff"</a>
          <a href="/settings" aria-current={current("settings")}>
            <Icon name={icons.settings}/>"Settings"
          </a>
        }
      </nav>
      <menus.Menu class="ghost end" aria-label="Account menu">
        view label() {
          <Avatar name={@me.name}/> <span class="wide-only">{@me.name}</span>
        }
        <menus.MenuLink href="/">"See the public form"</menus.MenuLink>
        <menus.MenuLink href="/account">"Change password"</menus.MenuLink>
        <menus.MenuItem on.click={Server.sign_out("/")}>"Sign out"</menus.MenuItem>
      </menus.Menu>
    </header>
    children()
  </div>
  <dialog.ConfirmDialog/>
  <toasts.ToastList/>
}

fn current(section: Str) -> Literal? {
  if router.segments().first() == section { "page" } else { none }
}
