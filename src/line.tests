const noon = Moment.epoch()

pub fn expense_of(supplier: Str, number: Str, cost: Amount, claimed: Amount) -> Expense {
  Expense { supplier, receipt_number: number, cost, claimed }
}

fn line_that_is(status: Status) -> Line {
  Line { grant_id: 1, number: 1, expense: expense_of("Hall", "7", 100, 60), status }
}

test "a line is accepted in whole or in part, but never for more than it claims" {
  waiting = line_that_is(:waiting)
  expect waiting.decided(:accept(60), "", noon).accepted() == 60
  expect waiting.decided(:accept(59.99), "Less the tip", noon).reason == "Less the tip"
  expect waiting.decided(:accept(60.01), "", noon) fails e
    and e.message == "This line only claims $60.00."
}

test "a new decision replaces the old one and its reason" {
  disallowed = line_that_is(:accepted(60)).decided(:disallow, "Not in the budget", noon)
  expect disallowed.accepted() == 0
  reconsidered = disallowed.decided(:reconsider, "", noon)
  expect reconsidered.status is :waiting
    and reconsidered.reason == ""
    and reconsidered.revision == 3
}

test "a query needs a question" {
  expect line_that_is(:waiting).decided(:query, " ", noon) fails _
}

test "a draft can't be decided, and a withdrawn line can only be queried" {
  decision = each(Decision.accept(1), :disallow, :reconsider)
  expect line_that_is(each(:draft, :withdrawn)).decided(decision, "", noon) fails _
  expect line_that_is(:withdrawn).decided(:query, "Did you mean to?", noon).status is :queried
}

test "an answer keeps what the line had said, if it corrects that" {
  queried = line_that_is(:waiting).decided(:query, "Is this right?", noon)
  expect queried.answered(queried.expense, "Yes", noon).messages[1].replaced is none

  corrected = queried.answered(expense_of("Hall", "7", 100, 40), "It was $40", noon)
  expect corrected.status is :waiting and corrected.claimed() == 40
  expect corrected.messages.map(message => message.words) == ["Is this right?", "It was $40"]
  expect corrected.messages[1].replaced?.claimed == 60
}

test "a withdrawn line claims nothing" {
  withdrawn = line_that_is(:queried).answered(none, "Our mistake", noon)
  expect withdrawn.status is :withdrawn and withdrawn.claimed() == 0
}
