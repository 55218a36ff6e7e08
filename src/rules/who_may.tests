import ../line { expense_of }
import ../state {
  book_with_line, broken_rule, broken_with_code, choir_line, close, end_invitation, invite,
  invited_book, next_choir_line, terms_for,
}

test "only a reviewer can set someone else's name" {
  expect broken_rule(State {}, :auditor, book => book.names.put("ann", "Ann")) == ""
  expect broken_rule(State {}, :reviewer, book => book.names.put("bo", "Bo")) == ""
  expect broken_rule(State {}, :auditor, book => book.names.put("bo", "Bo")) != ""
}

test "only a reviewer makes or changes an award" {
  grant = Grant { terms: terms_for(500), awarded_at: Moment.epoch() }
  expect broken_rule(State {}, :reviewer, book => book.grants.put(1, grant)) == ""
  expect broken_rule(State {}, :auditor, book => book.grants.put(1, grant))
    == "only a reviewer makes or changes an award"
}

test "only a reviewer issues a code" {
  code = Private(reviewers, Text("7KQM"))
  expect broken_rule(State {}, :reviewer, book => book.grant_codes.put(1, code)) == ""
  expect broken_rule(State {}, :auditor, book => book.grant_codes.put(1, code))
    == "only a reviewer issues a code"
}

test "only a reviewer decides a line" {
  decided = next_choir_line(each(:accepted(60), :disallowed, :queried))
  waiting = book_with_line(:waiting)
  expect broken_rule(waiting, :reviewer, book => book.put_line(decided)) == ""
  expect broken_rule(waiting, :auditor, book => book.put_line(decided))
    == "only a reviewer decides a line"
  expect broken_rule(
    book_with_line(:disallowed),
    :auditor,
    book => book.put_line(choir_line(:waiting)),
  ) == "only a reviewer decides a line"
}

test "only a reviewer matches receipts" {
  rule = "only a reviewer matches receipts"
  expect broken_rule(State {}, :reviewer, book => book.links.put("a", "b")) == ""
  expect broken_rule(State {}, :auditor, book => book.links.put("a", "b")) == rule
  expect broken_rule(State {}, :auditor, book => book.told_apart.put(("a", "b"), true)) == rule
}

test "only a reviewer closes a grant" {
  decided = book_with_line(each(:accepted(60), :disallowed, :withdrawn))
  expect broken_rule(decided, :reviewer, book => close(edit book)) == ""
  expect broken_rule(decided, :auditor, book => close(edit book))
    == "only a reviewer closes a grant"
}

test "only a reviewer invites more lines, or withdraws an invitation" {
  rule = "only a reviewer invites more lines, or withdraws an invitation"
  (sent, invited) = (book_with_line(:waiting), invited_book(:waiting))
  expect broken_rule(sent, :reviewer, book => invite(edit book)) == ""
  expect broken_rule(invited, :reviewer, book => end_invitation(edit book)) == ""
  expect broken_with_code(sent, :auditor, "CHOIR", book => invite(edit book)) == rule
  expect broken_with_code(invited, :auditor, "CHOIR", book => end_invitation(edit book)) == rule
}

test "only an admin reopens a grant" {
  var closed = book_with_line(:disallowed)
  close(edit closed)
  reopened = closed.find_grant(1).reopened()
  expect broken_rule(closed, :admin, book => book.grants.put(1, reopened)) == ""
  expect broken_rule(closed, :reviewer, book => book.grants.put(1, reopened))
    == "only an admin reopens a grant"
}

// ## What a code may change

type ReportEdit = add_line | change_line | remove_line | change_grant | write_in_daybook

fn edit_pantry_report(edit book: State, kind: ReportEdit) {
  draft = book.find_line(2, 1)
  match kind {
    :add_line => book.put_line(Line { ..draft, number: 2 })
    :change_line => book.put_line(draft.redrafted(expense_of("Casino", "9", 5, 5)))
    :remove_line => book.lines.remove((2, 1))
    :change_grant => book.grants.put(2, Grant { ..book.find_grant(2), last_line: 9 })
    :write_in_daybook => book.record(2, none, Moment.epoch(), :sent)
  }
}

const own_report_rule =
  "a code changes only its own report, and without one only a reviewer changes any"

test "a code changes only its own report, whoever is signed in" {
  var before = book_with_line(:queried)
  before.grants.put(2, Grant { terms: terms_for(900), awarded_at: Moment.epoch() })
  before.grant_codes.put(2, Private(reviewers, Text("PANTRY")))
  before.put_line(Line { grant_id: 2, number: 1, expense: expense_of("Shop", "1", 5, 5) })
  (role, kind) = (each(Role.auditor, :admin), each(ReportEdit.all))
  expect broken_with_code(before, role, "PANTRY", book => edit_pantry_report(edit book, kind)) == ""
  expect broken_with_code(before, role, "CHOIR", book => edit_pantry_report(edit book, kind))
    == own_report_rule
  expect broken_with_code(before, role, "PANTRY", book => book.put_line(choir_line(:waiting)))
    == own_report_rule

  // The code that the last change used is no help to this one.
  _ = before.use_code("PANTRY")
  expect broken_rule(before, :auditor, book => edit_pantry_report(edit book, kind))
    == own_report_rule
}

test "a code doesn't change a total, or the next grant's number" {
  before = book_with_line(:queried)
  expect broken_with_code(before, :auditor, "CHOIR", book => book.receipt_totals.put("a", 0))
    == own_report_rule
  expect broken_with_code(before, :auditor, "CHOIR", book => { book.last_grant_id += 1 })
    == own_report_rule
}
