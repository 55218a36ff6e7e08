import ../state {
  answer_invitation, book_with_line, broken_rule, broken_with_code, end_invitation, invite,
  invited_book, next_choir_line,
}

fn sent_under(invitation: Int) -> Line {
  Line { ..next_choir_line(:waiting), added: Addition { invitation, at: Moment.epoch() } }
}

test "a line joins a sent report only in answer to its open invitation" {
  rule = "a line joins a sent report only in answer to its open invitation"
  invited = invited_book(:draft)
  (line, broken): (Line, Str) =
    each((sent_under(1), ""), (sent_under(2), rule), (next_choir_line(:waiting), rule))
  expect broken_with_code(invited, :auditor, "CHOIR", book => {
    book.put_line(line)
    answer_invitation(edit book)
  }) == broken

  is_withdrawn = each(true, false)
  expect broken_rule(invited, :admin, book => {
    book.put_line(sent_under(1))
    if is_withdrawn { end_invitation(edit book) }
  }) == rule

  // A line that came with the report can't be marked as a later one.
  expect broken_rule(invited_book(:queried), :admin, book => book.put_line(sent_under(1))) == rule
  var unsent = book_with_line(:draft)
  sent = unsent.find_grant(1)
  unsent.grants.put(1, Grant { ..sent, submission: none })
  expect broken_rule(unsent, :admin, book => {
    book.put_line(sent_under(1))
    book.grants.put(1, sent)
  }) == rule
}

test "making or ending an invitation changes no earlier line" {
  step = each(0..3)
  before = if step == 0 { book_with_line(:queried) } else { invited_book(:queried) }
  expect broken_rule(before, :admin, book => {
    book.put_line(next_choir_line(:waiting))
    match step {
      0 => invite(edit book)
      1 => end_invitation(edit book)
      else => answer_invitation(edit book)
    }
  }) == "making or ending an invitation changes no earlier line"
}

test "invitations are made one at a time, on a sent report, each under a new number" {
  rule = "invitations are made one at a time, on a sent report, each under a new number"
  var before = invited_book(:waiting)
  first = before.find_grant(1)
  ended = Grant { ..first, invitation: none }
  second = ended.invited("And now?", first.terms.report_due)
  (was, now) = each(
    (first, second),
    (ended, first),
    (ended, Grant { ..ended, last_invitation: 0 }),
    (ended, Grant { ..second, last_invitation: 1 }),
    (Grant { ..ended, submission: none }, second),
  )

  before.grants.put(1, was)
  expect broken_rule(before, :admin, book => book.grants.put(1, now)) == rule
}
