// What the tests in rules/ share. Those break each rule on purpose. The mutations never do, so
// nothing else would notice if one were weakened.
import time
import ../share/money { Amount }
import ../share/sender { Sender }
import ./line { Status, expense_of }

// Returns the rule that the edit breaks, or "" if there's none. A grantee's rank is an auditor's.
pub fn broken_rule(before: State, role: Role, make_edit: fn(edit State)) -> Text {
  var after = copy before, tx = saved_state.fake_tx("ann", Moment.epoch(), role.rank())
  make_edit(edit after)
  saved_state.run_rules(before, after, edit tx)
  if tx.broken_rule is some(rule) { "{rule.text()}" } else { "" }
}

// The same as `broken_rule`, for a change that's made with a code.
pub fn broken_with_code(before: State, role: Role, code: Str, make_edit: fn(edit State)) -> Text {
  broken_rule(before, role, book => {
    _ = book.use_code(code)
    make_edit(edit book)
  })
}

// ## Books to start from

pub fn terms_for(award: Amount) -> Terms {
  report_due = time.Date.of(2027, 4, 30) else panic("that's a date")
  Terms { grantee: "Choir", purpose: "Concert", award, report_due }
}

// A choir has sent one line for $60 of a $100 receipt, against an award of $500.
pub fn book_with_line(status: Status) -> State {
  var book = State {}
  submission = Submission { sender: Sender { name: "Di", contact: "555-0100" }, at: Moment.epoch() }
  book.grants.put(1, Grant { terms: terms_for(500), awarded_at: Moment.epoch(), submission })
  book.grant_codes.put(1, Private(reviewers, Text("CHOIR")))
  book.put_line(choir_line(status))
  book
}

pub fn invited_book(status: Status) -> State {
  var book = book_with_line(status)
  invite(edit book)
  book
}

pub fn choir_line(status: Status, number: Int = 1, claimed: Amount = 60) -> Line {
  Line { grant_id: 1, number, expense: expense_of("Hall", "7", 100, claimed), status }
}

pub fn next_step(line: Line, status: Status) -> Line {
  Line { ..line, status, revision: line.revision + 1 }
}

// The same line, one step later.
pub fn next_choir_line(status: Status, claimed: Amount = 60) -> Line {
  next_step(choir_line(:draft, claimed: claimed), status)
}

// ## Edits that skip the mutations

pub fn close(edit book: State) {
  book.grants.put(1, book.find_grant(1).closed(Moment.epoch()))
}

pub fn invite(edit book: State) {
  grant = book.find_grant(1)
  book.grants.put(1, grant.invited("Anything else?", grant.terms.report_due))
}

pub fn end_invitation(edit book: State) {
  book.grants.put(1, Grant { ..book.find_grant(1), invitation: none })
}

pub fn answer_invitation(edit book: State) {
  follow_up = FollowUp { invitation: 1, sender: Sender { name: "Eve", contact: "555-0199" } }
  book.grants.put(1, Grant { ..book.find_grant(1), invitation: none, follow_up })
}
