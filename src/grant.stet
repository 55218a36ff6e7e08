// A grant, from its award to its closing.
import calls
import ../share/money { Money }
import ../share/sender { Sender }
import ../share/terms { Terms }

pub data Submission { sender: Sender, at: Moment }

pub data Grant {
  terms: Terms,
  awarded_at: Moment,
  last_line: Int = 0,  // the number of the latest line, which may since have been removed
  submission: Submission? = none,
  accepted: Money = 0,  // the total of its accepted lines
} where accepted <= terms.award

pub fn Grant.is_sent(self) -> Bool { @submission is not none }

pub fn Grant.check_is_draft(self) {
  if @is_sent() {
    fail calls.invalid("This report has been sent, so only a line that's queried can be changed.")
  }
}
