// A grant, from its award to its closing.
import calls
import time
import ../share/expense { Words }
import ../share/money { Money, dollars }
import ../share/sender { Sender }
import ../share/terms { Terms }
import ./line { Line }

pub data Submission { sender: Sender, at: Moment }

// A reviewer's request for more lines. Its number tells it from another that reads the same.
pub data Invitation { number: Int, message: Words, due: time.Date }

// Who answered an invitation, with new lines or with none.
pub data FollowUp { invitation: Int, sender: Sender }

pub data Closing { to_return: Money, at: Moment, is_repaid: Bool = false }

pub fn Closing.owed(self) -> Money {
  if @is_repaid { 0 } else { @to_return }
}

// No Grant can exist, in memory or in the store, whose figures don't balance, or that has an
// invitation open while it's unsent or closed.
pub data Grant {
  terms: Terms,
  awarded_at: Moment,
  last_line: Int = 0,  // the number of the latest line, which may since have been removed
  submission: Submission? = none,
  accepted: Money = 0,  // the total of its accepted lines
  closing: Closing? = none,
  last_invitation: Int = 0,        // the number of the latest, which may have ended
  invitation: Invitation? = none,  // the one that's open
  follow_up: FollowUp? = none,     // the latest
}
  where accepted <= terms.award
    and (if closing is some(closed) { accepted + closed.to_return == terms.award } else { true })
    and (invitation is none or (submission is not none and closing is none))

pub fn Grant.is_sent(self) -> Bool { @submission is not none }
pub fn Grant.is_closed(self) -> Bool { @closing is not none }

pub fn Grant.latest_sender(self) -> Sender? {
  if @follow_up is some(later) { later.sender } else { @submission?.sender }
}

// How much of the award is left for one of its lines, whose own share doesn't count against it.
pub fn Grant.left_for(self, line: Line) -> Money { @terms.award - @accepted + line.accepted() }

pub fn Grant.check_is_open(self) {
  if @is_closed() {
    fail calls.invalid("This grant has been closed, so it can't be changed.")
  }
}

pub fn Grant.check_is_draft(self) {
  @check_is_open()
  if @is_sent() {
    fail calls.invalid("This report has been sent, so only a line that's queried can be changed.")
  }
}

// Whether its unsent lines can be added to, changed or removed.
pub fn Grant.check_takes_lines(self) {
  claim succeeds == (@closing is none and (@submission is none or @invitation is not none))

  @check_is_open()
  if @is_sent() and @invitation is none {
    fail calls.invalid(
      "This report has been sent, so only a line that's queried can be changed. If you've left something out, ask the foundation."
    )
  }
}

pub fn Grant.amended(self, terms: Terms) -> Grant {
  claim succeeds == (@closing is none and @accepted <= terms.award)

  @check_is_open()
  if terms.award < @accepted {
    fail calls.invalid(
      "The award can't be less than the {dollars(@accepted)} that's been accepted."
    )
  }

  Grant { ..self, terms }
}

// `change` is negative if an acceptance is taken back.
pub fn Grant.with_more_accepted(self, change: Money) -> Grant {
  claim succeeds == (@closing is none and @accepted + change <= @terms.award)

  @check_is_open()
  left = @terms.award - @accepted
  if change > left {
    fail calls.invalid("That's more than the award has left, which is {dollars(left)}.")
  }

  Grant { ..self, accepted: @accepted + change }
}

pub fn Grant.invited(self, message: Words, due: time.Date) -> Grant {
  claim succeeds == (@submission is not none and @closing is none and @invitation is none)

  @check_is_open()
  if not @is_sent() {
    fail calls.invalid("This report hasn't been sent, so the grantee can still add to it.")
  }

  if @invitation is not none { fail calls.invalid("More lines have already been invited.") }

  number = @last_invitation + 1
  Grant { ..self, last_invitation: number, invitation: Invitation { number, message, due } }
}

pub fn Grant.open_invitation(self) -> Invitation {
  invitation = @invitation
    else fail calls.invalid("The invitation to add lines has ended.").with_code("no_invitation")
  invitation
}

pub fn Grant.closed(self, now: Moment) -> Grant {
  claim succeeds == (@closing is none and @invitation is none)
  claim if succeeds {
    result.closing is some(closing)
      and result.accepted == @accepted
      and result.terms == @terms
      and @accepted + closing.to_return == @terms.award
  }

  @check_is_open()
  if @invitation is not none {
    fail calls.invalid(
      "More lines have been invited. Wait for them, or withdraw the invitation, before closing."
    ).with_code("open_invitation")
  }

  Grant { ..self, closing: Closing { to_return: @terms.award - @accepted, at: now } }
}

pub fn Grant.with_repayment(self, is_repaid: Bool) -> Grant {
  closing = @closing else fail calls.invalid("This grant isn't closed, so nothing is owed yet.")
  if closing.to_return == 0 {
    fail calls.invalid("There's nothing to return on this grant.")
  }

  Grant { ..self, closing: Closing { ..closing, is_repaid } }
}

pub fn Grant.reopened(self) -> Grant {
  claim succeeds == (@closing is some(closing) and not closing.is_repaid)

  if not @is_closed() { fail calls.invalid("This grant is already open.") }

  // Closing again would ask for the same money a second time.
  if @closing?.is_repaid == true {
    fail calls.invalid(
      "The money has been marked as returned. Take that back before you reopen it."
    )
  }

  Grant { ..self, closing: none }
}
