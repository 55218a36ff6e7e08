// What the desk writes in the margin beside a line.
import ../share/expense { Expense }
import ../share/money { Money }
import ../share/terms { Terms }
import ./likeness { Likeness }
import ./line { Line, Status }
import ./matching { Comparison }
import ./receipt { Tally }
import ./state { Desk, NearMatch, State }
import ./wording { Wording }

// A line of any report, as it's mentioned in the margin.
pub data Claim {
  grant_id: Int,
  number: Int,
  grantee: Text,
  purpose: Text,
  expense: Expense,
  status: Status,
}

// A receipt that's on more than one line. `claims` has them all.
pub data SharedReceipt { tally: Tally, excess: Money, claims: List<Claim> }

// A line that may be on the same receipt.
pub data Lookalike { claim: Claim, likeness: Likeness, comparison: Comparison }

pub data Margin {
  shared: SharedReceipt?,
  is_linked: Bool,  // whether a reviewer has linked it to a line that's worded differently
  lookalikes: List<Lookalike>,
  has_open_match: Bool,  // which stops the line from being accepted
}

pub fn beside(db: State, desk: Desk, line: Line) -> Margin {
  (lines, wording) = (db.claims_on(desk, line.receipt), Wording.of(line.expense))
  near_matches = if line.is_standing() { db.near_matches(desk, line) } else { [] }
  Margin {
    shared: shared_receipt(db, desk, lines),
    is_linked: lines.any(other => Wording.of(other.expense) != wording),
    lookalikes: near_matches.map(near => lookalike_of(db, desk, line, near)),
    has_open_match: near_matches.any(near => not near.is_told_apart),
  }
}

// Whether the margin has a shared receipt or an open question.
pub fn is_flagged(db: State, desk: Desk, line: Line) -> Bool {
  db.claims_on(desk, line.receipt).size > 1
    or db.near_matches(desk, line).any(near => not near.is_told_apart)
}

pub fn shared_receipt(db: State, desk: Desk, lines: [Line]) -> SharedReceipt? {
  if lines.size < 2 { return none }
  tally = receipt.tally(lines)
  SharedReceipt {
    tally,
    excess: tally.excess(),
    claims: lines.map(line => claim_of(db, desk, line)),
  }
}

fn claim_of(db: State, desk: Desk, line: Line) -> Claim {
  Line { grant_id, number, expense, status, .. } = line
  Terms { grantee, purpose, .. } = db.grant(desk, grant_id).terms
  Claim { grant_id, number, grantee, purpose, expense, status }
}

fn lookalike_of(db: State, desk: Desk, line: Line, near: NearMatch) -> Lookalike {
  Lookalike {
    claim: claim_of(db, desk, near.other),
    likeness: near.likeness,
    comparison: Comparison {
      first: line.seen(),
      second: near.other.seen(),
      is_told_apart: near.is_told_apart,
    },
  }
}
