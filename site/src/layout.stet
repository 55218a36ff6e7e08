// What the screens share.
import avatar { Avatar }
import icons { Icon }
import router
import widgets/dialog
import widgets/toasts
import ../../src/account
import ./sign_in { SignInAgain }

// Goes around every screen.
pub view Layout(children: view()) {
  <title>"Accounting for the Grant"</title>
  if Server.session_ended { <SignInAgain/> }

  // An invisible screen keeps its typing and its scroll position.
  <div class.signed-out={Server.session_ended}>children()</div>
  <dialog.ConfirmDialog/>
  <toasts.ToastList/>

  // The last title wins, and the screen's may be private.
  if Server.session_ended { <title>"Sign in again"</title> }
}

// Goes around the screens for choosing a password.
pub view DoorLayout(children: view()) in Layout { <main><Door>children()</Door></main> }

// A narrow column under the app's name.
pub view Door(children: view()) {
  <div class="stack door">
    <Brand href="/"/>
    children()
  </div>
}

// Goes around the screens that need an account.
pub view DeskLayout(children: view()) in Layout {
  live name = await Server.account.my_name()
  live may_review = await Server.account.may_review()
  live path = router.segments()
  live is_receipts = @path.get(1) == "receipts"

  task live { await Server.follow_changes() }

  <div class="shell">
    <header>
      <Brand href="/desk"/>
      <nav>
        <a href="/desk" aria-current={if @path.first() == "desk" and not @is_receipts { "page" }}>
          <Icon name={icons.library_big}/>
          "Grants"
        </a>
        <a href="/desk/receipts" aria-current={if @is_receipts { "page" }}>
          <Icon name={icons.receipt_text}/>
          "Shared receipts"
        </a>
        if @may_review {
          <a href="/people" aria-current={if @path.first() == "people" { "page" }}>
            <Icon name={icons.users}/>
            "People"
          </a>
        }
      </nav>
      <div class="row">
        <a class="account-link" href="/account" aria-label="Your account, {@name}">
          <Avatar name={@name}/>
          <span class="wide-only">{@name}</span>
        </a>
        <button class="ghost" on.click={Server.sign_out("/desk")}>"Sign out"</button>
      </div>
    </header>
    <main class="flow">children()</main>
  </div>
}

pub view Brand(href: Href) {
  <a class="brand" href={href}><Icon name={icons.book_open_check}/>"Accounting for the Grant"</a>
}

// An input and its label. If what's typed is refused, Stet puts the reason after the label, inside
// the div.
pub view Field(label: Str, ...input) {<div><label>{label} <input .../></label></div>}

// The sign is drawn beside the input, so that nobody types it.
pub view MoneyField(label: Str, ...input) {
  <div>
    <label>
      {label}
      <span class="input">
        <span aria-hidden="true">"$"</span>
        <input inputmode="decimal" autocomplete="off" required .../>
      </span>
    </label>
  </div>
}

// A question, an answer, a reason or a note.
pub view WordsField(label: Str, ...textarea) {
  <div><label>{label} <textarea name="words" rows="2" .../></label></div>
}
