// A grant's daybook has the staff's notes, and a record of who did what. No grantee sees it.
import time
import zone
import ../share/expense { Words }
import ../share/money { Money, dollars }
import ../share/sender { Sender }
import ../share/terms { Terms }
import ./line { Status }

pub type Event =
  | awarded(Money)
  | amended(Terms, Terms)  // from and to
  | code_replaced
  | sent
  | line_became(Int, Status)
  | matched(Int, Int, Int)  // this report's line, and then the other's grant and line
  | told_apart(Int, Int, Int)
  | match_undone(Int)
  | closed(Money)  // the sum to be returned
  | repaid(Bool)
  | reopened
  | note(Int?, Words)  // on a line, or on the whole grant
  | invited(Words, time.Date)
  | invitation_withdrawn
  | sent_more(Sender, Int)  // how many lines

// `staff_id` is none for what the grantee did.
pub data Entry { staff_id: Text?, at: Moment, event: Event }

// The line that it's a note on, if it's one.
pub fn Entry.noted_line(self) -> Int? {
  if @event is :note(line, _) { line } else { none }
}

pub fn Entry.text(self) -> Text {
  match @event {
    :awarded(award) => "Entered an award of {dollars(award)}"
    :amended(was, now) => "Amended the award, from {summary(was)}, to {summary(now)}"
    :code_replaced => "Replaced the code"
    :sent => "Sent the report"
    :line_became(number, :waiting) if @staff_id is none => "Answered about line {number}"
    :line_became(number, :waiting | :draft) => "Put line {number} back for review"
    :line_became(number, :accepted(amount)) => "Accepted {dollars(amount)} on line {number}"
    :line_became(number, :disallowed) => "Disallowed line {number}"
    :line_became(number, :queried) => "Queried line {number}"
    :line_became(number, :withdrawn) => "Withdrew line {number}"
    :matched(number, grant, other) => "Matched line {number} with line {other} of grant no. {grant}"
    :told_apart(number, grant, other) =>
      "Told line {number} apart from line {other} of grant no. {grant}"
    :match_undone(number) => "Took back a ruling on line {number}'s receipt"
    :closed(to_return) => "Closed the grant, with {dollars(to_return)} to be returned"
    :repaid(true) => "Marked the money as returned"
    :repaid(false) => "Marked the money as not returned"
    :reopened => "Reopened the grant"
    :note(_, words) => words
    :invited(message, due) => "Invited more lines, due {written(due)}: “{message}”"
    :invitation_withdrawn => "Withdrew the invitation to add lines"
    :sent_more(sender, 0) => "Sent no more lines, from {sender.name}, {sender.contact}"
    :sent_more(sender, count) =>
      "Sent {count.with_noun("more line", "more lines")}, from {sender.name}, {sender.contact}"
  }
}

fn summary(terms: Terms) -> Text {
  "{dollars(terms.award)} to {terms.grantee} for “{terms.purpose}”, due {written(terms.report_due)}"
}

// As the page's `locale.date` writes it.
fn written(day: time.Date) -> Text { zone.format("%b %-d, %-Y", day.start_of_day()) }
