// What the desk writes in the margin beside a line.
import ../share/expense { Expense }
import ../share/money { Money }
import ./line { Line, Status }
import ./receipt { Tally }
import ./state { Desk, State }

// A line of any report, as it's mentioned in the margin.
pub data Claim { grant_id: Int, number: Int, grantee: Text, expense: Expense, status: Status }

// A receipt that's on more than one line. `claims` has them all.
pub data SharedReceipt { tally: Tally, excess: Money, claims: List<Claim> }

pub data Margin { shared: SharedReceipt? }

pub fn beside(db: State, desk: Desk, line: Line) -> Margin {
  Margin { shared: shared_receipt(db, desk, db.claims_on(desk, line.receipt)) }
}

pub fn shared_receipt(db: State, desk: Desk, lines: [Line]) -> SharedReceipt? {
  if lines.size < 2 { return none }
  tally = receipt.tally(lines)
  SharedReceipt {
    tally,
    excess: tally.excess(),
    claims: lines.map(line => claim_of(db, desk, line)),
  }
}

fn claim_of(db: State, desk: Desk, line: Line) -> Claim {
  Line { grant_id, number, expense, status, .. } = line
  Claim { grant_id, number, grantee: db.grant(desk, grant_id).terms.grantee, expense, status }
}
