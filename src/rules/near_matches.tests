import ../line { Status, expense_of }
import ../state { book_with_line, broken_rule, next_step, terms_for }

test "a line isn't accepted while it has a near match that nobody has ruled on" {
  rule = "a line isn't accepted while it has a near match that nobody has ruled on"

  // One is found by its number, and the other by its cost and how its supplier's name begins.
  (mine, theirs) = (
    expense_of("Hale", "2041", 100, 60),
    each(expense_of("Hale Printers", "INV-2041", 75, 5), expense_of("Hale", "2014", 100, 5)),
  )
  status = each(Status.waiting, :queried, :accepted(5), :disallowed, :withdrawn, :draft)
  (line, other) = (
    Line { grant_id: 1, number: 1, expense: mine, status: each(:waiting, :accepted(10)) },
    Line { grant_id: 2, number: 1, expense: theirs, status },
  )

  var before = book_with_line(:waiting)
  before.grants.put(2, Grant { terms: terms_for(900), awarded_at: Moment.epoch() })
  for saved in [line, other] { before.put_line(saved) }

  accepted = next_step(line, :accepted(60))
  is_compared = status is :waiting | :queried | :accepted(_)
  expect broken_rule(before, :admin, book => book.put_line(accepted))
    == if is_compared { rule } else { "" }

  before.told_apart.put(pair_key(other, line), true)
  expect broken_rule(before, :admin, book => book.put_line(accepted)) == ""
}
