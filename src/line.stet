// One line of a report, and the steps that it goes through. Nothing here knows of any other line.
import calls
import ../share/expense { Expense, Reason, Words }
import ../share/money { Amount, Money, dollars }

pub type Status = draft | waiting | queried | accepted(Amount) | disallowed | withdrawn

pub type Speaker = foundation | grantee

// A question or an answer. If an answer came with a correction, `replaced` is what the line had
// said.
pub data Message { speaker: Speaker, words: Words, at: Moment, replaced: Expense? = none }

// The invitation under which a line joined a sent report, and when it was sent.
pub data Addition { invitation: Int, at: Moment }

pub data Line {
  grant_id: Int,
  number: Int,
  expense: Expense,
  receipt: Text = "",  // the same for all the lines that claim one receipt, and set as it's saved
  status: Status = :draft,
  reason: Reason = "",  // what the grantee is told about the decision
  messages: List<Message> = [],
  revision: Int = 1,        // goes up at each step, so that a screen that's behind can be told
  added: Addition? = none,  // none for a draft, and for a line that came with the report
} where if status is :accepted(amount) { amount <= expense.claimed } else { true }

pub type Decision = accept(Amount) | disallow | query | reconsider

pub fn Line.key(self) -> (Int, Int) { (@grant_id, @number) }

// Where a line is filed tells of a reviewer's ruling on other people's claims.
pub fn Line.unfiled(self) -> Line { Line { ..self, receipt: "" } }

// Which line a reviewer was looking at, and at which step.
pub data SeenLine { grant_id: Int, number: Int, revision: Int }

pub fn Line.seen(self) -> SeenLine {
  SeenLine { grant_id: @grant_id, number: @number, revision: @revision }
}

pub fn Line.is_accepted(self) -> Bool { @status is :accepted(_) }

pub fn Line.accepted(self) -> Money {
  // The rules and the code both count on this, so only this claim would notice a mistake in it.
  claim if @status is :accepted(amount) { result == amount } else { result == 0 }

  if @status is :accepted(amount) { amount } else { 0 }
}

// What the grantee is still asking to have counted.
pub fn Line.claimed(self) -> Money {
  if @status is :withdrawn { 0 } else { @expense.claimed }
}

pub fn Line.is_undecided(self) -> Bool { @status is :waiting | :queried }

// Whether it has been accepted, or still might be.
pub fn Line.is_standing(self) -> Bool { @is_accepted() or @is_undecided() }

// ## The desk's steps

// `words` is a query's question, or else the reason that the grantee is given.
pub fn Line.decided(self, decision: Decision, words: Reason, now: Moment) -> Line {
  claim if succeeds { result.key() == @key() and result.expense == @expense }
  claim if succeeds {
    result.accepted() == (if decision is :accept(amount) { amount } else { 0 })
  }

  if @status is :draft { fail calls.not_found() }
  if @status is :withdrawn and decision is not :query {
    fail calls.invalid("The grantee has withdrawn this line. A query would reopen it for them.")
  }

  match decision {
    :accept(amount) => {
      if amount > @expense.claimed {
        fail calls.invalid("This line only claims {dollars(@expense.claimed)}.")
      }

      @moved_to(:accepted(amount), words)
    }
    :disallow => @moved_to(:disallowed, words)
    :reconsider => @moved_to(:waiting, "")
    :query => {
      question = Words.of(words) else fail calls.invalid("Write the question that you want to ask.")
      var queried = @moved_to(:queried, "")
      queried.messages.push(Message { speaker: :foundation, words: question, at: now })
      queried
    }
  }
}

// ## The grantee's steps

pub fn Line.redrafted(self, expense: Expense) -> Line {
  claim succeeds == (@status is :draft)

  @check_is_draft()
  Line { ..self, expense, revision: @revision + 1 }
}

pub fn Line.check_is_draft(self) {
  if @status is not :draft {
    fail calls.invalid("This line has been sent, so it can be changed only if it's queried.")
  }
}

pub fn Line.sent(self, added: Addition?) -> Line {
  @check_is_draft()
  Line { ..@moved_to(:waiting, ""), added }
}

// With no `expense`, the grantee withdraws the line.
pub fn Line.answered(self, expense: Expense?, words: Words, now: Moment) -> Line {
  claim succeeds == (@status is :queried)
  claim if succeeds {
    result.accepted() == 0 and result.expense == (expense else @expense)
  }

  if @status is not :queried {
    fail calls.invalid("There's no open question about this line, so it can't be changed.")
  }

  var next = @moved_to(if expense is none { :withdrawn } else { :waiting }, "")
  var answer = Message { speaker: :grantee, words, at: now }
  if expense is some(corrected) and corrected != @expense {
    answer.replaced = @expense
    next.expense = corrected
  }

  next.messages.push(answer)
  next
}

fn Line.moved_to(self, status: Status, reason: Reason) -> Line {
  Line { ..self, status, reason, revision: @revision + 1 }
}
