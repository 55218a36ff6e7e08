import ../line { Status }
import ../state {
  answer_invitation, book_with_line, broken_rule, broken_with_code, choir_line, end_invitation,
  invited_book, next_choir_line,
}

const sent_lines_rule =
  "once a report is sent, only a queried line or an invited draft can be changed"

test "once a report is sent, only a queried line can be changed" {
  rule = sent_lines_rule
  corrected = next_choir_line(:waiting, claimed: 50)
  queried = book_with_line(:queried)
  expect broken_with_code(queried, :auditor, "CHOIR", book => book.put_line(corrected)) == ""

  sent = book_with_line(each(:draft, :waiting, :accepted(60), :disallowed, :withdrawn))
  expect broken_rule(sent, :admin, book => book.put_line(corrected)) == rule
  expect broken_rule(sent, :admin, book => book.put_line(choir_line(:waiting, number: 2))) == rule
  expect broken_rule(sent, :admin, book => book.lines.remove((1, 1))) == rule

  unsent = Grant { ..sent.find_grant(1), submission: none }
  expect broken_rule(sent, :admin, book => book.grants.put(1, unsent)) == rule
}

test "a sent report's drafts are added, changed or removed only under an invitation" {
  (is_invited, change) = (each(true, false), each(0..3))
  before = if is_invited { invited_book(:draft) } else { book_with_line(:draft) }
  expect broken_with_code(before, :auditor, "CHOIR", book => match change {
    0 => book.put_line(choir_line(:draft, number: 2))
    1 => book.put_line(next_choir_line(:draft, claimed: 50))
    else => book.lines.remove((1, 1))
  }) == if is_invited { "" } else { sent_lines_rule }
}

test "an invitation never lets an earlier line change" {
  status = each(Status.waiting, :accepted(50), :disallowed, :withdrawn)
  invited = invited_book(status)
  expect broken_rule(invited, :admin, book => book.put_line(next_choir_line(status, claimed: 50)))
    == sent_lines_rule
  expect broken_rule(invited, :admin, book => book.lines.remove((1, 1))) == sent_lines_rule
}

test "a line is a draft until its report is sent, and never after" {
  rule = "a line is a draft until its report is sent, and never after"
  expect broken_with_code(book_with_line(:queried), :auditor, "CHOIR", book => {
    book.put_line(next_choir_line(:draft))
  }) == rule

  var unsent = book_with_line(:draft)
  sent = unsent.find_grant(1)
  unsent.grants.put(1, Grant { ..sent, submission: none })
  expect broken_rule(unsent, :admin, book => book.put_line(next_choir_line(:waiting))) == rule
  expect broken_rule(unsent, :admin, book => book.grants.put(1, sent))
    == "a report is sent with all its lines"
  expect broken_rule(unsent, :admin, book => {
    book.put_line(next_choir_line(:waiting))
    book.grants.put(1, sent)
  }) == ""
}

test "new lines are sent together, and only a withdrawal leaves one unsent" {
  invited = invited_book(:draft)
  expect broken_rule(invited, :admin, book => end_invitation(edit book)) == ""
  expect broken_with_code(invited, :auditor, "CHOIR", book => answer_invitation(edit book))
    == "a report is sent with all its lines"
}
