// Adding up the lines that claim one receipt.
import ../share/money { Money }
import ./line { Line }

pub data Tally {
  cost: Money,  // the lowest that a standing line gives, which is the limit
  costs_differ: Bool,
  claimed: Money,  // by every line that hasn't been withdrawn
  accepted: Money,
  undecided: Money,
}

// `lines` are all the sent lines on one receipt.
pub fn tally(lines: [Line]) -> Tally {
  standing_costs = lines.filter(line => line.is_standing()).map(line => line.expense.cost)
  cost = standing_costs.min() else lines.map(line => line.expense.cost).min() else 0
  Tally {
    cost,
    costs_differ: standing_costs.any(other => other != cost),
    claimed: lines.sum(line => line.claimed()),
    accepted: lines.sum(line => line.accepted()),
    undecided: lines.filter(line => line.is_undecided()).sum(line => line.claimed()),
  }
}

// How far over its cost the receipt would be, if its undecided lines were all accepted in full.
pub fn Tally.excess(self) -> Money { max(@accepted + @undecided - @cost, 0) }

// The costs that would be a limit on a standing line, if their own lines weren't disallowed.
pub fn disallowed_costs(lines: [Line]) -> List<Money> {
  standing = lines.filter(line => line.is_standing())
  highest = standing.map(line => line.expense.cost).max() else return []
  lower = lines.filter(line => line.status is :disallowed and line.expense.cost < highest)
  Set.of(lower.map(line => Money(line.expense.cost))).into_list().sorted()
}

// How much of the receipt is left for one of its lines, whose own share doesn't count against it.
pub fn room_for(line: Line, lines: [Line]) -> Money {
  (cost, accepted) = cost_and_accepted(line, lines)
  max(cost - accepted, 0)
}

// The receipt's cost if `line` were to be accepted, and what its other lines have had accepted.
pub fn cost_and_accepted(line: Line, lines: [Line]) -> (Money, Money) {
  // A reason and its proof both count on this, so only these would notice a mistake in it.
  claim result.1 == lines.filter(other => other.key() != line.key()).sum(other => other.accepted())
  claim result.0 <= line.expense.cost and every other in lines {
    if other.key() != line.key() and other.status is :accepted(_) | :waiting | :queried {
      result.0 <= other.expense.cost
    }
  }

  claim result.0 == line.expense.cost or any other in lines {
    other.key() != line.key()
      and other.status is :accepted(_) | :waiting | :queried
      and result.0 == other.expense.cost
  }

  others = lines.filter(other => other.key() != line.key())
  costs = others.filter(other => other.is_standing()).map(other => other.expense.cost)
  cost = min(line.expense.cost, costs.min() else line.expense.cost)
  (cost, others.sum(other => other.accepted()))
}
