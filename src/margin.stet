// What the desk writes in the margin beside a line.
import ../share/expense { Expense }
import ../share/money { Money }
import ../share/terms { Terms }
import ./likeness { Likeness }
import ./line { Line, SeenLine, Status }
import ./receipt { Tally }
import ./state { Desk, Matcher, NearMatch, State }

// A line of any report, as it's mentioned in the margin.
pub data Claim {
  grant_id: Int,
  number: Int,
  grantee: Text,
  purpose: Text,
  expense: Expense,
  status: Status,
}

// A receipt that's on more than one line. `unlisted` counts the claims that there's no room for.
pub data SharedReceipt {
  tally: Tally,
  excess: Money,
  disallowed_costs: List<Money>,
  claims: List<Claim>,
  unlisted: Int = 0,
}

// Two lines as a reviewer saw them, and whether someone had ruled that they're different receipts.
pub data Comparison { first: SeenLine, second: SeenLine, is_told_apart: Bool }

// A line that may be on the same receipt. It's open until a reviewer rules on it.
pub data ShownNearMatch { claim: Claim, likeness: Likeness, comparison: Comparison }

// More is accepted against an accepted line's receipt than the cost that `lowest` gives.
pub data Overrun { accepted: Money, lowest: Claim }

pub data Margin {
  shared: SharedReceipt?,
  wordings: Int,  // how many its receipt has, which says what "Unmatch" does
  near_matches: List<ShownNearMatch>,
  has_open_near_match: Bool,  // which stops the line from being accepted
  may_be_paid_twice: Bool,    // which stops its grant from being closed
  overrun: Overrun?,          // which does too
}

// Without these limits, a report of 300 matching lines would have 90,000 notes. Rulings need none,
// since a reviewer makes each by hand, and one that wasn't shown couldn't be taken back.
const max_claims = 6
const max_open_near_matches = 3

pub fn beside(db: State, desk: Desk, edit matcher: Matcher, line: Line) -> Margin {
  claim if succeeds and result.shared is none {
    every other in db.claims_on(desk, line.receipt) { other.key() == line.key() }
  }

  lines = db.claims_on(desk, line.receipt)
  near_matches = if line.is_standing() { matcher.near_matches(db, line) } else { [] }

  // Other reports' claims come first.
  var others = lines
    .filter(other => other.key() != line.key())
    .sorted_by(other => other.grant_id == line.grant_id)
  var open = near_matches.filter(near => not near.is_told_apart)
  told_apart = near_matches.filter(near => near.is_told_apart)
  others.truncate(max_claims)
  open.truncate(max_open_near_matches)

  unlisted = lines.size - 1 - others.size
  Margin {
    shared: if others.is_empty() {
      none
    } else {
      SharedReceipt { ..shared_receipt(db, desk, lines, others), unlisted }
    },
    wordings: matcher.wording_count(db, desk, line.receipt),
    near_matches: (open + told_apart).map(near => shown_near_match(db, desk, line, near)),
    has_open_near_match: not open.is_empty(),
    may_be_paid_twice: matcher.may_be_paid_twice(db, line),
    overrun: if db.is_accepted_over_cost(desk, line) { overrun_of(db, desk, lines) } else { none },
  }
}

// Whether the margin has a shared receipt or an open near match, as the list of grants counts. This
// isn't the opposite of `review.is_clear`: a line with a note, or one told apart, is neither.
pub fn may_be_shared(db: State, desk: Desk, edit matcher: Matcher, line: Line) -> Bool {
  db.claims_on(desk, line.receipt).size > 1
    or matcher.near_matches(db, line).any(near => not near.is_told_apart)
}

// Adds up all of a receipt's `lines`, and names those that are `listed`.
pub fn shared_receipt(db: State, desk: Desk, lines: [Line], listed: [Line]) -> SharedReceipt {
  tally = receipt.tally(lines)
  SharedReceipt {
    tally,
    excess: tally.excess(),
    disallowed_costs: receipt.disallowed_costs(lines),
    claims: listed.map(line => claim_of(db, desk, line)),
  }
}

fn overrun_of(db: State, desk: Desk, lines: [Line]) -> Overrun {
  standing = lines.filter(line => line.is_standing())
  lowest = standing.min_by(line => line.expense.cost) else panic("an accepted line is standing")
  Overrun { accepted: lines.sum(line => line.accepted()), lowest: claim_of(db, desk, lowest) }
}

pub fn claim_of(db: State, desk: Desk, line: Line) -> Claim {
  Line { grant_id, number, expense, status, .. } = line
  Terms { grantee, purpose, .. } = db.grant(desk, grant_id).terms
  Claim { grant_id, number, grantee, purpose, expense, status }
}

fn shown_near_match(db: State, desk: Desk, line: Line, near: NearMatch) -> ShownNearMatch {
  ShownNearMatch {
    claim: claim_of(db, desk, db.sent_line(desk, near.other.grant_id, near.other.number)),
    likeness: near.likeness,
    comparison: Comparison {
      first: line.seen(),
      second: near.other,
      is_told_apart: near.is_told_apart,
    },
  }
}
