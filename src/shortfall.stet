// Why a line was accepted for less than it claims, when there was no more room.
//
// The grantee reads this, so it's worked out from their own report alone. Other reports, and a
// reviewer's rulings, can only leave a line less room than it seems to have there. So if an amount
// that's accepted fills that room, the report's own figures are the true ones. If it doesn't,
// nothing is said, just as when the reviewer chooses to accept less.
import ../share/expense { Reason }
import ../share/money { Amount, Money, dollars }
import ./grant { Grant }
import ./line { Line }
import ./receipt
import ./wording { Wording }

// What the award had left, or the receipt's cost and what other lines had accepted against it.
pub type Shortfall = award(left: Money) | receipt(cost: Money, accepted: Money)

// `grant` and `report` are the line's own, as they are before `amount` is accepted on it.
pub fn of(amount: Amount, line: Line, grant: Grant, report: [Line]) -> Shortfall? {
  left = grant.left_for(line)
  if amount == left { return :award(left) }

  (cost, accepted) = receipt.cost_and_accepted(line, worded_like(line, report))
  if amount == cost - accepted { :receipt(cost, accepted) } else { none }
}

fn worded_like(line: Line, report: [Line]) -> List<Line> {
  wording = Wording.of(line.expense)
  report.filter(other => Wording.of(other.expense) == wording)
}

pub fn Shortfall.reason(self) -> Reason {
  match self {
    :award(left) => "Only {dollars(left)} of the award was left."
    :receipt(cost, accepted) if accepted == 0 => "This receipt's cost is given as {dollars(cost)}."
    :receipt(cost, accepted) => "This receipt's cost is given as {dollars(cost)}, and {dollars(accepted)} of it had already been accepted."
  }
}

// Proves the argument at the top of this file. `unseen` are the receipt's other lines, which may be
// any at all. Nothing calls this.
pub fn is_true_of_the_whole_receipt(
  amount: Amount,
  line: Line,
  grant: Grant,
  report: [Line],
  unseen: [Line],
) -> Bool fails nothing {
  claim result

  (cost, accepted) = receipt.cost_and_accepted(line, worded_like(line, report) + unseen)
  (on_receipt, in_award) = (cost - accepted, grant.terms.award - grant.accepted + line.accepted())
  room = min(on_receipt, in_award)
  if amount > room { return true }
  match of(amount, line, grant, report) {
    some(:award(left)) => amount == room and left == in_award and in_award <= on_receipt
    some(:receipt(said_cost, said_accepted)) =>
      amount == room and (said_cost, said_accepted) == (cost, accepted) and on_receipt < in_award
    none => amount < room or (on_receipt < in_award and not unseen.is_empty())
  }
}
