import ../../share/money { Amount }
import ../line { Status, expense_of }
import ../state { book_with_line, broken_rule, next_choir_line, next_step }

test "the totals are the sums of the accepted lines" {
  accepted = book_with_line(:accepted(60))
  expect broken_rule(accepted, :admin, book => book.receipt_totals.clear())
    == "a receipt's total is the sum of its accepted lines"
  expect broken_rule(accepted, :admin, book => {
    _ = book.grants.update(1, it => { it.accepted = 0 })
  }) == "a grant's total is the sum of its accepted lines"
}

// Saves a line and its totals, without asking whether there's room for it.
fn force_line(edit book: State, line: Line) {
  filed = Line { ..line, receipt: book.receipt_for(line.expense) }
  book.add_to_grant(filed.grant_id, filed.accepted() - book.take_out(filed.grant_id, filed.number))
  book.add_to_receipt(filed.receipt, filed.accepted())
  book.lines.put(filed.key(), filed)
}

test "the amounts accepted against one receipt never exceed its cost" {
  // The second line gives a cost that's the same, higher or lower than the first's $100.
  (cost, room): (Amount, Amount) = each((100, 40), (300, 40), (90, 30))
  second = Line {
    grant_id: 1,
    number: 2,
    expense: expense_of("Hall", "7", cost, 60),
    status: :waiting,
  }

  var before = book_with_line(:accepted(60))
  before.put_line(second)

  expect broken_rule(
    before,
    :admin,
    book => force_line(edit book, next_step(second, :accepted(room))),
  ) == ""

  expect broken_rule(
    before,
    :admin,
    book => force_line(edit book, next_step(second, :accepted(room + 0.01))),
  ) == "the amounts accepted against one receipt never exceed its cost"
}

test "no acceptance takes a receipt over the cost that an undecided line gives" {
  status = each(Status.waiting, :queried, :disallowed, :withdrawn, :draft)
  var before = book_with_line(:waiting)
  before.put_line(Line { grant_id: 1, number: 2, expense: expense_of("Hall", "7", 50, 5), status })

  rule = "no acceptance takes a receipt over the cost that an undecided line gives"
  expect broken_rule(before, :admin, book => force_line(edit book, next_choir_line(:accepted(50))))
    == ""
  expect broken_rule(
    before,
    :admin,
    book => force_line(edit book, next_choir_line(:accepted(50.01))),
  ) == if status is :waiting | :queried { rule } else { "" }
}

test "no ruling or upgrade takes a receipt over its cost" {
  (cost, is_upgrade): (Amount, Bool) = (each(59.99, 60), each(false, true))
  other = Line {
    grant_id: 1,
    number: 2,
    expense: expense_of("Rooms", "9", cost, 5),
    status: :waiting,
  }

  var before = book_with_line(:accepted(60))
  before.put_line(other)

  expect broken_rule(before, :admin, book => {
    book.has_dated_keys = is_upgrade
    book.links.put(wording_key(other.expense), book.find_line(1, 1).receipt)
    book.put_line(other)
  }) == if cost < 60 { "no ruling or upgrade takes a receipt over its cost" } else { "" }
}
