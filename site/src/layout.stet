// What the screens share.
import avatar { Avatar }
import drafts
import icons { Icon }
import router
import extra/data_table
import widgets/dialog
import widgets/toasts
import ../../share/terms { max_team_size }
import ../../src/account
import ./run_choices
import ./sign_in { SignInAgain }

// Goes around every screen.
pub view Layout(children: view()) {
  <title>"Credit for the Deal"</title>
  if Server.session_ended { <SignInAgain/> }

  // An invisible screen keeps its typing and its scroll position.
  <div class.signed-out={Server.session_ended}>children()</div>

  // The last title wins, and the screen's may be private.
  if Server.session_ended { <title>"Sign in again"</title> }
}

// Goes around the screens that need no account.
pub view Lobby(children: view()) in Layout { <Masthead>children()</Masthead> }

pub view Masthead(children: view()) {
  <div class="lobby">
    <header class="masthead">
      <Icon name={icons.plane_takeoff}/>
      <strong>"Credit for the Deal"</strong>
      <p class="muted">"The people who did the deal decide how its bonus is shared."</p>
    </header>
    <main class="flow narrow">children()</main>
  </div>
}

// Goes around the screens that need an account.
pub view Shell(children: view()) in Layout {
  live my_id = await Server.account.my_id()
  live name = await Server.account.my_name()
  live is_head = await Server.account.is_head()
  live is_payroll = await Server.account.is_payroll()
  live section = router.segments().first() else "deals"

  task live { await Server.follow_changes() }

  fn sign_out() {
    run_choices.forget(@my_id)
    Server.sign_out("/")
  }

  <div class="shell">
    <header>
      <a class="brand" href="/"><Icon name={icons.plane_takeoff}/>"Credit for the Deal"</a>
      <nav>
        <a href="/" aria-current={if @section is "deals" | "runs" { "page" }}>
          if @is_payroll {
            <Icon name={icons.banknote}/>"Payroll"
          } else {
            <Icon name={icons.handshake}/>"Deals"
          }
        </a>
        if @is_head {
          <a href="/pairs" aria-current={if @section == "pairs" { "page" }}>
            <Icon name={icons.arrow_left_right}/>"Pairs"
          </a>
          <a href="/people" aria-current={if @section == "people" { "page" }}>
            <Icon name={icons.users}/>"People"
          </a>
        }
      </nav>
      <div class="row">
        <a class="button ghost" href="/account" aria-label="Your account">
          <Avatar name={@name}/><span class="wide-only">{@name}</span>
        </a>
        <button class="ghost" aria-label="Sign out" on.click={sign_out()}>
          <Icon name={icons.log_out}/><span class="wide-only">"Sign out"</span>
        </button>
      </div>
    </header>
    <main class="flow"><drafts.UnsavedDrafts/>children()</main>
  </div>
  <dialog.ConfirmDialog/>
  <toasts.ToastList/>
}

// An input and its label. If what's typed is refused, Stet puts the reason after the label, inside
// the div.
pub view Field(label: Str, ...input) {<div><label>{label} <input .../></label></div>}

// Someone's initials and name, with an optional line under it.
pub view Named(name: Str, detail: Str = "") {
  <span class="named">
    <Avatar name={name}/>
    <span>
      <span class="name">{name}</span>
      if not detail.is_empty() { <small class="muted">{detail}</small> }
    </span>
  </span>
}

// Has a table show all of a team on one page.
pub const whole_team: data_table.Query = data_table.Query { page_size: max_team_size }
