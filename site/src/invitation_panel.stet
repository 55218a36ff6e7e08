// Inviting more lines at the desk, and the invitation that's open.
import calls
import icons { Icon }
import locale
import widgets/dialog
import ../../share/sender { Sender }
import ../../src/grant { Invitation }
import ../../src/more_lines
import ../../src/review { Account }
import ./layout { Field, WordsField }

pub view InvitationPanel(book: Account, may_review: Bool) {
  var is_inviting = false

  contact = book.contact else return

  if book.invitation is some(invitation) {
    <OpenInvitation id={book.id} invitation={invitation} contact={contact} may_review={may_review}/>
  } else if may_review and book.balance.closing is none {
    <div class="row invite-lines">
      <button class="small" on.click={@is_inviting = true}>
        <Icon name={icons.list_plus}/>"Invite more lines…"
      </button>
    </div>
  }
  if @is_inviting {
    <InviteDialog id={book.id} contact={contact} on.close={@is_inviting = false}/>
  }
}

view InviteDialog(id: Int, contact: Sender, on.close) {
  <dialog.AlertDialog aria-label="Invite more lines" on.close={on.close()}>
    <hgroup>
      <h2>"Invite more lines"</h2>
      <p>"The grantee can add to the report. The lines that they've sent stay as they are."</p>
    </hgroup>
    <form
      key={id}
      on.submit={
        await Server.more_lines.invite(id, form)
        on.close()
      }
    >
      <WordsField label="Your message. The grantee will see this." required autofocus/>
      <Field label="Due" name="due" type="date" required/>
      <WhomToTell contact={contact}/>
      <footer>
        <button type="button" on.click={on.close()}>"Cancel"</button>
        <button class="primary">"Invite them"</button>
      </footer>
    </form>
  </dialog.AlertDialog>
}

view OpenInvitation(id: Int, invitation: Invitation, contact: Sender, may_review: Bool) {
  live decision = calls.deciding_on(invitation)
  var today = locale.local_date(Clock.now())

  action withdraw() {
    skip if running

    detail = "Any lines that the grantee hasn't sent are kept, in case you invite them again."
    if await dialog.confirm("Withdraw this invitation?", detail, accept: "Withdraw it") {
      await Server.more_lines.withdraw(id, @decision.seen)
    }
  }

  <div class="card stack invitation">
    <div class="row">
      <h2>"More lines are invited, by {locale.date(invitation.due)}"</h2>
      if @today is some(today) and invitation.due < today {
        <span class="badge danger">"Overdue"</span>
      }
    </div>
    <p class="written">{invitation.message}</p>
    <WhomToTell contact={contact}/>
    if may_review {
      <div><button class="small" on.click={withdraw()}>"Withdraw the invitation"</button></div>
    }
  </div>
}

pub view WhomToTell(contact: Sender) {
  <small class="muted whom-to-tell">
    "No mail is sent, so ask {contact.name} to open the report: {contact.contact}"
  </small>
}
