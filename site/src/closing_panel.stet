// The foot of a grant's account, where it's closed.
import calls { Seen }
import icons { Icon }
import locale
import widgets/dialog
import ../../share/money { dollars }
import ../../src/closings { Balance }
import ../../src/grant { Closing }
import ../../src/margin { Overrun }
import ../../src/review { Account }
import ./invitation_panel { WhomToTell }
import ./margin_notes { ClaimLink }

pub view ClosingPanel(book: Account, may_review: Bool, is_admin: Bool) {
  <div class="card stack closing">
    if book.balance.closing is some(closing) {
      <Closed book={book} closing={closing} may_review={may_review} is_admin={is_admin}/>
    } else {
      <StillOpen book={book} may_review={may_review}/>
    }
  </div>
}

view StillOpen(book: Account, may_review: Bool) {
  live to_review = book.lines.count(reviewed => reviewed.line.status is :waiting)
  live queried = book.lines.count(reviewed => reviewed.line.status is :queried)
  live in_doubt = book.lines.count(reviewed => reviewed.margin.may_be_paid_twice)
  live over_cost = book.lines.count(reviewed => reviewed.margin.overrun is not none)

  action close(balance: Balance) {
    skip if running

    if await dialog.confirm("Close this grant?", equation(balance), accept: "Close it") {
      // allow(unchecked-edit): these are the very figures that the question spelled out.
      await Server.closings.close(book.id, Seen.of(balance))
    }
  }

  <h2>"Closing"</h2>
  if @to_review + @queried + @in_doubt + @over_cost > 0 or book.invitation is not none {
    for reviewed in book.lines {
      if reviewed.margin.overrun is some(overrun) {
        <OverrunNote grant_id={book.id} number={reviewed.number} overrun={overrun}/>
      }
    }
    if @over_cost > 0 {
      <small class="muted">"Accept less, or have the lower cost corrected or disallowed."</small>
    }
    if @in_doubt > 0 {
      <p>
        "{@in_doubt.with_noun("accepted line", "accepted lines")} may have been paid twice. Answer the margin first."
      </p>
    }
    if @to_review > 0 {
      <p>"{@to_review.with_noun("line is", "lines are")} still to review."</p>
    }
    if @queried > 0 {
      <p>"{@queried.with_noun("line is", "lines are")} waiting for the grantee's answer."</p>
    }
    if @queried > 0 and book.contact is some(contact) { <WhomToTell contact={contact}/> }
    if book.invitation is not none {
      <p>
        "More lines have been invited, so it can't be closed until the grantee replies or the invitation is withdrawn."
      </p>
    }
  } else if book.balance.is_sent {
    <p>"Every line is decided. {equation(book.balance)}"</p>
    if may_review {
      <button class="primary" on.click={close(book.balance)}>
        <Icon name={icons.stamp}/>"Close the grant"
      </button>
    }
  } else {
    <p>"If no report is coming, closing the grant asks for the whole award back."</p>
    if may_review {
      <button on.click={close(book.balance)}>"Close without a report"</button>
    }
  }
}

view OverrunNote(grant_id: Int, number: Int, overrun: Overrun) {
  <p>
    "Line {number} holds this up. Its receipt has {dollars(overrun.accepted)} accepted against it, but "
    <ClaimLink claim={overrun.lowest} own_grant={grant_id}/>
    " gives the cost as {dollars(overrun.lowest.expense.cost)}."
  </p>
}

view Closed(book: Account, closing: Closing, may_review: Bool, is_admin: Bool) {
  live decision = calls.deciding_on(book.balance)

  action reopen() {
    skip if running

    detail = "Its lines can then be decided again, and the sum to be returned may change."
    if await dialog.confirm("Reopen this grant?", detail, accept: "Reopen it") {
      await Server.closings.reopen(book.id, @decision.seen)
    }
  }

  <h2>"Closed on {locale.moment_date(closing.at, :long)}"</h2>
  <p>{equation(book.balance)}</p>
  if closing.is_repaid { <p class="status success">"The money has come back."</p> }
  <div class="row">
    if may_review and closing.is_repaid {
      <button
        class="ghost"
        on.click={await Server.closings.set_repaid(book.id, @decision.seen, false)}
      >
        "Mark as not returned"
      </button>
    } else if may_review and closing.to_return > 0 {
      <button on.click={await Server.closings.set_repaid(book.id, @decision.seen, true)}>
        "Mark as returned"
      </button>
    }
    if is_admin and not closing.is_repaid {
      <button class="ghost" on.click={reopen()}>"Reopen"</button>
    }
  </div>
}

fn equation(balance: Balance) -> Text {
  to_return = balance.closing?.to_return else (balance.award - balance.accepted)
  "{dollars(balance.accepted)} accepted and {dollars(to_return)} to be returned make up the award of {dollars(balance.award)}."
}
