// What the screens share.
import avatar { Avatar }
import icons { Icon }
import router
import widgets/dialog
import widgets/menus
import widgets/toasts
import widgets/tooltips
import ../../src/account
import ../../src/votes
import ./sign_in { SignInAgain }
import ./vote_stages

// Goes around every screen, including a visitor's.
pub view Layout(children: view()) {
  <title>"Votes That Fade"</title>
  if Server.session_ended { <SignInAgain/> }

  // An invisible screen keeps its typing and its scroll position.
  <div class.signed-out={Server.session_ended}>children()</div>
  <dialog.ConfirmDialog/>
  <toasts.ToastList/>
  <tooltips.Tooltips delay={50ms}/>

  // The last title wins, and the screen's may be private.
  if Server.session_ended { <title>"Sign in again"</title> }
}

// Goes around the screens that need an account.
pub view Shell(children: view()) in Layout {
  live name = await Server.account.my_name()
  live is_staff = await Server.account.is_staff()
  live my_votes = await Server.votes.mine()

  task live { await Server.follow_changes() }

  <div class="shell">
    <header>
      <a class="brand" href="/"><Icon name={icons.flame}/>"Votes That Fade"</a>
      <Navigation is_staff={@is_staff} fading_count={vote_stages.fading_count(@my_votes)}/>
      <div class="row"><AccountMenu name={@name}/></div>
    </header>
    children()
  </div>
}

view Navigation(is_staff: Bool, fading_count: Int) {
  live section = router.segments().first() else ""

  <nav>
    <a href="/" aria-current={if @section == "" { "page" }}>
      <Icon name={icons.list_ordered}/>"Board"
    </a>
    <a href="/votes" aria-current={if @section == "votes" { "page" }}>
      <Icon name={icons.hourglass}/>"Your votes"
      if fading_count > 0 {
        <span class="badge primary" role="img" aria-label="{fading_count} fading">
          {fading_count}
        </span>
      }
    </a>
    if is_staff {
      <a href="/people" aria-current={if @section == "people" { "page" }}>
        <Icon name={icons.users}/>"People"
      </a>
    }
  </nav>
}

view AccountMenu(name: Str) {
  <menus.Menu class="ghost" aria-label="Account menu">
    view label() {
      <Avatar name={name}/><span class="wide-only account-name">{name}</span>
    }
    <menus.MenuLink href="/account">"Your account"</menus.MenuLink>
    <menus.MenuItem on.click={Server.sign_out("/")}>"Sign out"</menus.MenuItem>
  </menus.Menu>
}

// Goes around a form for someone who is signed in.
pub view NarrowShell(children: view()) in Shell { <main class="flow narrow">children()</main> }

// Goes around a form for a visitor.
pub view VisitorPage(children: view()) in Layout { <main class="flow narrow">children()</main> }

// An input and its label. If what's typed is refused, Stet puts the reason after the label, inside
// the div.
pub view Field(label: Str, ...input) {<div><label>{label} <input .../></label></div>}
