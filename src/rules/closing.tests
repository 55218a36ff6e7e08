import ../../share/money { Amount }
import ../line { Status, expense_of }
import ../state {
  book_with_line, broken_rule, close, end_invitation, invited_book, next_choir_line, terms_for,
}

test "a grant isn't closed while a line is undecided" {
  expect broken_rule(book_with_line(each(:waiting, :queried)), :admin, book => close(edit book))
    == "a grant isn't closed while a line is undecided"
}

test "a grant isn't closed while an invitation is open" {
  rule = "a grant isn't closed while an invitation is open"
  var before = invited_book(:disallowed)
  invited = before.find_grant(1)
  expect broken_rule(before, :admin, book => {
    end_invitation(edit book)
    close(edit book)
  }) == rule

  before = book_with_line(:disallowed)
  close(edit before)
  expect broken_rule(before, :admin, book => book.grants.put(1, invited)) == rule
}

test "a grant isn't closed while a receipt may have been paid twice" {
  status = each(Status.accepted(5), :waiting, :queried, :disallowed)
  other = Line { grant_id: 2, number: 1, expense: expense_of("Hall rental", "7", 100, 5), status }
  var before = book_with_line(:accepted(60))
  before.grants.put(2, Grant { terms: terms_for(900), awarded_at: Moment.epoch() })
  before.put_line(other)

  rule = "a grant isn't closed while a receipt may have been paid twice"
  expect broken_rule(before, :admin, book => close(edit book))
    == if status is :accepted(_) { rule } else { "" }

  before.told_apart.put(pair_key(other, before.find_line(1, 1)), true)
  expect broken_rule(before, :admin, book => close(edit book)) == ""
}

test "a grant isn't closed while one of its receipts has more accepted than its cost" {
  status = each(Status.waiting, :queried, :disallowed, :withdrawn, :draft)
  (own_status, cost): (Status, Amount) = (each(:accepted(60), :disallowed), each(59.99, 60))
  var before = book_with_line(own_status)
  before.grants.put(2, Grant { terms: terms_for(900), awarded_at: Moment.epoch() })
  before.put_line(Line {
    grant_id: 2,
    number: 1,
    expense: expense_of("Hall", "7", cost, 5),
    status,
  })

  rule = "a grant isn't closed while one of its receipts has more accepted than its cost"
  is_over = own_status is :accepted(_) and status is :waiting | :queried and cost < 60
  expect broken_rule(before, :admin, book => close(edit book)) == if is_over { rule } else { "" }
}

test "a closed grant's award and lines don't change" {
  var closed = book_with_line(:disallowed)
  close(edit closed)
  rule = "a closed grant's award and lines don't change"
  raised = closed.find_grant(1).reopened().amended(terms_for(600)).closed(Moment.epoch())
  expect broken_rule(closed, :admin, book => book.grants.put(1, raised)) == rule
  expect broken_rule(closed, :admin, book => book.put_line(next_choir_line(:waiting))) == rule
}

test "a grant isn't reopened while its money is marked as returned" {
  var before = book_with_line(:disallowed)
  open = before.find_grant(1)
  before.grants.put(1, open.closed(Moment.epoch()).with_repayment(true))
  expect broken_rule(before, :admin, book => book.grants.put(1, open))
    == "a grant isn't reopened while its money is marked as returned"
}
