// These tests break each rule on purpose. The mutations never do, so nothing else would notice if
// one were weakened.
import time
import ../share/money { Amount }
import ../share/sender { Sender }
import ./line { Status, expense_of }

fn terms_for(award: Amount) -> Terms {
  report_due = time.Date.of(2027, 4, 30) else panic("that's a date")
  Terms { grantee: "Choir", purpose: "Concert", award, report_due }
}

// Returns the rule that the edit breaks, or "" if there's none. A grantee's rank is an auditor's.
fn broken_rule(before: State, role: Role, make_edit: fn(edit State)) -> Text {
  var after = copy before, tx = saved_state.fake_tx("ann", Moment.epoch(), role.rank())
  make_edit(edit after)
  saved_state.run_rules(before, after, edit tx)
  if tx.broken_rule is some(rule) { "{rule.text()}" } else { "" }
}

// A choir has sent one line for $60 of a $100 receipt, against an award of $500.
fn book_with_line(status: Status) -> State {
  var book = State {}
  submission = Submission { sender: Sender { name: "Di", contact: "555-0100" }, at: Moment.epoch() }
  book.grants.put(1, Grant { terms: terms_for(500), awarded_at: Moment.epoch(), submission })
  book.grant_codes.put(1, Private(reviewers, Text("CHOIR")))
  book.put_line(choir_line(status))
  book
}

// The same as `broken_rule`, for a change that's made with a code.
fn broken_with_code(before: State, role: Role, code: Str, make_edit: fn(edit State)) -> Text {
  broken_rule(before, role, book => {
    _ = book.use_code(code)
    make_edit(edit book)
  })
}

fn choir_line(status: Status, number: Int = 1, claimed: Amount = 60) -> Line {
  Line { grant_id: 1, number, expense: expense_of("Hall", "7", 100, claimed), status }
}

// The same line, one step later.
fn next_choir_line(status: Status, claimed: Amount = 60) -> Line {
  Line { ..choir_line(status, claimed: claimed), revision: 2 }
}

// Saves a line and its totals, without asking whether there's room for it.
fn force_line(edit book: State, line: Line) {
  filed = Line { ..line, receipt: book.receipt_for(line.expense) }
  book.add_to_grant(filed.grant_id, filed.accepted() - book.take_out(filed.grant_id, filed.number))
  book.add_to_receipt(filed.receipt, filed.accepted())
  book.lines.put(filed.key(), filed)
}

test "only a reviewer can set someone else's name" {
  expect broken_rule(State {}, :auditor, book => book.names.put("ann", "Ann")) == ""
  expect broken_rule(State {}, :reviewer, book => book.names.put("bo", "Bo")) == ""
  expect broken_rule(State {}, :auditor, book => book.names.put("bo", "Bo")) != ""
}

test "only a reviewer makes or changes an award" {
  grant = Grant { terms: terms_for(500), awarded_at: Moment.epoch() }
  expect broken_rule(State {}, :reviewer, book => book.grants.put(1, grant)) == ""
  expect broken_rule(State {}, :auditor, book => book.grants.put(1, grant))
    == "only a reviewer makes or changes an award"
}

test "only a reviewer issues a code" {
  code = Private(reviewers, Text("7KQM"))
  expect broken_rule(State {}, :reviewer, book => book.grant_codes.put(1, code)) == ""
  expect broken_rule(State {}, :auditor, book => book.grant_codes.put(1, code))
    == "only a reviewer issues a code"
}

test "once a report is sent, only a queried line can be changed" {
  rule = "once a report is sent, only a queried line can be changed"
  corrected = next_choir_line(:waiting, claimed: 50)
  queried = book_with_line(:queried)
  expect broken_with_code(queried, :auditor, "CHOIR", book => book.put_line(corrected)) == ""

  sent = book_with_line(each(:draft, :waiting, :accepted(60), :disallowed, :withdrawn))
  expect broken_rule(sent, :admin, book => book.put_line(corrected)) == rule
  expect broken_rule(sent, :admin, book => book.put_line(choir_line(:waiting, number: 2))) == rule
  expect broken_rule(sent, :admin, book => book.lines.remove((1, 1))) == rule

  unsent = Grant { ..sent.find_grant(1), submission: none }
  expect broken_rule(sent, :admin, book => book.grants.put(1, unsent)) == rule
}

test "a line is a draft until its report is sent, and never after" {
  rule = "a line is a draft until its report is sent, and never after"
  expect broken_with_code(book_with_line(:queried), :auditor, "CHOIR", book => {
    book.put_line(next_choir_line(:draft))
  }) == rule

  var unsent = book_with_line(:draft)
  sent = unsent.find_grant(1)
  unsent.grants.put(1, Grant { ..sent, submission: none })
  expect broken_rule(unsent, :admin, book => book.put_line(next_choir_line(:waiting))) == rule
  expect broken_rule(unsent, :admin, book => book.grants.put(1, sent))
    == "a report is sent with all its lines"
  expect broken_rule(unsent, :admin, book => {
    book.put_line(next_choir_line(:waiting))
    book.grants.put(1, sent)
  }) == ""
}

test "a line's revision goes up whenever it changes" {
  waiting = book_with_line(:waiting)
  changed = each(choir_line(:disallowed), Line { ..choir_line(:waiting), reason: "Late" })
  expect broken_rule(waiting, :admin, book => book.put_line(changed))
    == "a line's revision goes up whenever it changes"
  expect broken_rule(waiting, :admin, book => book.put_line(Line { ..changed, revision: 2 })) == ""
}

test "a line's questions and answers are only added to" {
  var before = book_with_line(:waiting)
  queried = before.find_line(1, 1).decided(:query, "Why?", Moment.epoch())
  before.put_line(queried)
  var answered = queried.answered(queried.expense, "Because", Moment.epoch())
  expect broken_with_code(before, :auditor, "CHOIR", book => book.put_line(answered)) == ""

  if each(true, false) {
    answered.messages.clear()
  } else {
    answered.messages[0].words = "Well done"
  }

  expect broken_with_code(before, :auditor, "CHOIR", book => book.put_line(answered))
    == "a line's questions and answers are only added to"
}

type ReportEdit = add_line | change_line | remove_line | change_grant | write_in_daybook

fn edit_pantry_report(edit book: State, kind: ReportEdit) {
  draft = book.find_line(2, 1)
  match kind {
    :add_line => book.put_line(Line { ..draft, number: 2 })
    :change_line => book.put_line(draft.redrafted(expense_of("Casino", "9", 5, 5)))
    :remove_line => book.lines.remove((2, 1))
    :change_grant => book.grants.put(2, Grant { ..book.find_grant(2), last_line: 9 })
    :write_in_daybook => book.record(2, none, Moment.epoch(), :sent)
  }
}

const own_report_rule =
  "a code changes only its own report, and without one only a reviewer changes any"

test "a code changes only its own report, whoever is signed in" {
  var before = book_with_line(:queried)
  before.grants.put(2, Grant { terms: terms_for(900), awarded_at: Moment.epoch() })
  before.grant_codes.put(2, Private(reviewers, Text("PANTRY")))
  before.put_line(Line { grant_id: 2, number: 1, expense: expense_of("Shop", "1", 5, 5) })
  (role, kind) = (each(Role.auditor, :admin), each(ReportEdit.all))
  expect broken_with_code(before, role, "PANTRY", book => edit_pantry_report(edit book, kind)) == ""
  expect broken_with_code(before, role, "CHOIR", book => edit_pantry_report(edit book, kind))
    == own_report_rule
  expect broken_with_code(before, role, "PANTRY", book => book.put_line(choir_line(:waiting)))
    == own_report_rule

  // The code that the last change used is no help to this one.
  _ = before.use_code("PANTRY")
  expect broken_rule(before, :auditor, book => edit_pantry_report(edit book, kind))
    == own_report_rule
}

test "a code doesn't change a total, or the next grant's number" {
  before = book_with_line(:queried)
  expect broken_with_code(before, :auditor, "CHOIR", book => book.receipt_totals.put("a", 0))
    == own_report_rule
  expect broken_with_code(before, :auditor, "CHOIR", book => { book.last_grant_id += 1 })
    == own_report_rule
}

test "only a reviewer decides a line" {
  decided = next_choir_line(each(:accepted(60), :disallowed, :queried))
  waiting = book_with_line(:waiting)
  expect broken_rule(waiting, :reviewer, book => book.put_line(decided)) == ""
  expect broken_rule(waiting, :auditor, book => book.put_line(decided))
    == "only a reviewer decides a line"
  expect broken_rule(
    book_with_line(:disallowed),
    :auditor,
    book => book.put_line(choir_line(:waiting)),
  ) == "only a reviewer decides a line"
}

test "the totals are the sums of the accepted lines" {
  accepted = book_with_line(:accepted(60))
  expect broken_rule(accepted, :admin, book => book.receipt_totals.clear())
    == "a receipt's total is the sum of its accepted lines"
  expect broken_rule(accepted, :admin, book => {
    _ = book.grants.update(1, it => { it.accepted = 0 })
  }) == "a grant's total is the sum of its accepted lines"
}

test "the amounts accepted against one receipt never exceed its cost" {
  // The second line gives a cost that's the same, higher or lower than the first's $100.
  (cost, room): (Amount, Amount) = each((100, 40), (300, 40), (90, 30))
  second = Line {
    grant_id: 1,
    number: 2,
    expense: expense_of("Hall", "7", cost, 60),
    status: :waiting,
  }

  var before = book_with_line(:accepted(60))
  before.put_line(second)

  expect broken_rule(before, :admin, book => force_line(edit book, Line {
    ..second,
    revision: 2,
    status: :accepted(room),
  })) == ""

  expect broken_rule(before, :admin, book => force_line(edit book, Line {
    ..second,
    revision: 2,
    status: :accepted(room + 0.01),
  })) == "the amounts accepted against one receipt never exceed its cost"
}

test "only a reviewer matches receipts" {
  rule = "only a reviewer matches receipts"
  expect broken_rule(State {}, :reviewer, book => book.links.put("a", "b")) == ""
  expect broken_rule(State {}, :auditor, book => book.links.put("a", "b")) == rule
  expect broken_rule(State {}, :auditor, book => book.told_apart.put(("a", "b"), true)) == rule
}

test "lines that match are filed under one receipt" {
  (rule, waiting) = ("lines that match are filed under one receipt", book_with_line(:waiting))
  misfiled = Line { ..choir_line(:waiting), receipt: "elsewhere" }
  expect broken_rule(waiting, :admin, book => book.lines.put((1, 1), misfiled)) == rule

  wording = Wording.of(misfiled.expense).key()
  expect broken_rule(waiting, :admin, book => book.links.put(wording, "elsewhere")) == rule
}

test "a line isn't accepted while it has a near match that nobody has ruled on" {
  rule = "a line isn't accepted while it has a near match that nobody has ruled on"

  // One is found by its number, and the other by its cost and how its supplier's name begins.
  (mine, theirs) = (
    expense_of("Hale", "2041", 100, 60),
    each(expense_of("Hale Printers", "INV-2041", 75, 5), expense_of("Hale", "2014", 100, 5)),
  )
  status = each(Status.waiting, :queried, :accepted(5), :disallowed, :withdrawn, :draft)
  (line, other) = (
    Line { grant_id: 1, number: 1, expense: mine, status: each(:waiting, :accepted(10)) },
    Line { grant_id: 2, number: 1, expense: theirs, status },
  )

  var before = book_with_line(:waiting)
  before.grants.put(2, Grant { terms: terms_for(900), awarded_at: Moment.epoch() })
  for saved in [line, other] { before.put_line(saved) }

  accepted = Line { ..line, status: :accepted(60), revision: 2 }
  is_compared = status is :waiting | :queried | :accepted(_)
  expect broken_rule(before, :admin, book => book.put_line(accepted))
    == if is_compared { rule } else { "" }

  before.told_apart.put(pair_key(other, line), true)
  expect broken_rule(before, :admin, book => book.put_line(accepted)) == ""
}

test "a release doesn't start on a line that's misfiled, or saved under another's key" {
  (rule, saved) = ("lines that match are filed under one receipt", book_with_line(:draft))
  line = saved.find_line(1, 1)
  expect broken_rule(State {}, :admin, book => book.lines.put((1, 1), line)) == ""
  expect broken_rule(State {}, :admin, book => book.lines.put((1, 2), line)) == rule
  expect broken_rule(State {}, :admin, book => book.lines.put((1, 1), line.unfiled())) == rule
}

fn close(edit book: State) {
  book.grants.put(1, book.find_grant(1).closed(Moment.epoch()))
}

test "only a reviewer closes a grant, and only once its lines are decided" {
  decided = book_with_line(each(:accepted(60), :disallowed, :withdrawn))
  expect broken_rule(decided, :reviewer, book => close(edit book)) == ""
  expect broken_rule(decided, :auditor, book => close(edit book))
    == "only a reviewer closes a grant"
  expect broken_rule(book_with_line(each(:waiting, :queried)), :admin, book => close(edit book))
    == "a grant isn't closed while a line is undecided"
}

test "a grant isn't closed while a receipt may have been paid twice" {
  status = each(Status.accepted(5), :waiting, :queried, :disallowed)
  other = Line { grant_id: 2, number: 1, expense: expense_of("Hall rental", "7", 100, 5), status }
  var before = book_with_line(:accepted(60))
  before.grants.put(2, Grant { terms: terms_for(900), awarded_at: Moment.epoch() })
  before.put_line(other)

  rule = "a grant isn't closed while a receipt may have been paid twice"
  expect broken_rule(before, :admin, book => close(edit book))
    == if status is :accepted(_) { rule } else { "" }

  before.told_apart.put(pair_key(other, before.find_line(1, 1)), true)
  expect broken_rule(before, :admin, book => close(edit book)) == ""
}

test "a grant isn't closed while one of its receipts has more accepted than its cost" {
  status = each(Status.waiting, :queried, :disallowed, :withdrawn, :draft)
  (own_status, cost): (Status, Amount) = (each(:accepted(60), :disallowed), each(59.99, 60))
  var before = book_with_line(own_status)
  before.grants.put(2, Grant { terms: terms_for(900), awarded_at: Moment.epoch() })
  before.put_line(Line {
    grant_id: 2,
    number: 1,
    expense: expense_of("Hall", "7", cost, 5),
    status,
  })

  rule = "a grant isn't closed while one of its receipts has more accepted than its cost"
  is_over = own_status is :accepted(_) and status is :waiting | :queried and cost < 60
  expect broken_rule(before, :admin, book => close(edit book)) == if is_over { rule } else { "" }
}

test "only an admin reopens a grant, and until then its award and lines don't change" {
  var closed = book_with_line(:disallowed)
  close(edit closed)
  reopened = closed.find_grant(1).reopened()
  expect broken_rule(closed, :admin, book => book.grants.put(1, reopened)) == ""
  expect broken_rule(closed, :reviewer, book => book.grants.put(1, reopened))
    == "only an admin reopens a grant"

  rule = "a closed grant's award and lines don't change"
  raised = reopened.amended(terms_for(600)).closed(Moment.epoch())
  expect broken_rule(closed, :admin, book => book.grants.put(1, raised)) == rule
  expect broken_rule(closed, :admin, book => book.put_line(next_choir_line(:waiting))) == rule
}

test "a grant isn't reopened while its money is marked as returned" {
  var before = book_with_line(:disallowed)
  open = before.find_grant(1)
  before.grants.put(1, open.closed(Moment.epoch()).with_repayment(true))
  expect broken_rule(before, :admin, book => book.grants.put(1, open))
    == "a grant isn't reopened while its money is marked as returned"
}

test "nothing in a daybook is edited or removed" {
  var before = book_with_line(:waiting)
  before.record(1, "ann", Moment.epoch(), :sent)
  expect broken_rule(before, :admin, book => book.record(1, "ann", Moment.epoch(), :reopened)) == ""
  expect broken_rule(before, :admin, book => book.daybook.remove((1, 0)))
    == "nothing in a daybook is edited or removed"
}
