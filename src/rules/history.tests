import ../state { book_with_line, broken_rule, broken_with_code, choir_line, next_step }

test "a line's revision goes up whenever it changes" {
  waiting = book_with_line(:waiting)
  changed = each(choir_line(:disallowed), Line { ..choir_line(:waiting), reason: "Late" })
  expect broken_rule(waiting, :admin, book => book.put_line(changed))
    == "a line's revision goes up whenever it changes"
  expect broken_rule(waiting, :admin, book => book.put_line(next_step(changed, changed.status)))
    == ""
}

test "a line's questions and answers are only added to" {
  var before = book_with_line(:waiting)
  queried = before.find_line(1, 1).decided(:query, "Why?", Moment.epoch())
  before.put_line(queried)
  var answered = queried.answered(queried.expense, "Because", Moment.epoch())
  expect broken_with_code(before, :auditor, "CHOIR", book => book.put_line(answered)) == ""

  if each(true, false) {
    answered.messages.clear()
  } else {
    answered.messages[0].words = "Well done"
  }

  expect broken_with_code(before, :auditor, "CHOIR", book => book.put_line(answered))
    == "a line's questions and answers are only added to"
}

test "nothing in a daybook is edited or removed" {
  var before = book_with_line(:waiting)
  before.record(1, "ann", Moment.epoch(), :sent)
  expect broken_rule(before, :admin, book => book.record(1, "ann", Moment.epoch(), :reopened)) == ""
  expect broken_rule(before, :admin, book => book.daybook.remove((1, 0)))
    == "nothing in a daybook is edited or removed"
}
