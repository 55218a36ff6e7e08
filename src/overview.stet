// The desk's lists: every grant, and every receipt that's claimed more than once.
import fields
import time
import server/backend { User }
import ../share/money { Money }
import ./grant { Grant }
import ./line { Line }
import ./margin
import ./margin { SharedReceipt }
import ./state { Desk, Matcher, State }

// These are in order of how much they need the desk's attention.
pub type Stage = to_review | ready_to_close | queried | invited | not_sent | money_owed | closed

pub data ListedGrant {
  id: Int,
  grantee: Text,
  purpose: Text,
  stage: Stage,
  report_due: time.Date,
  lines_due: time.Date?,  // the date on its open invitation
  award: Money,
  accepted: Money,
  owed: Money?,  // what's still to come back, once it's closed
  // its undecided lines that are or may be shared, and accepted ones that are in doubt
  flagged: Int,
}

pub ListedGrant is fields.Fields

export query grants(user: User, db: State) -> List<ListedGrant> {
  desk = state.desk(user)
  var matcher = desk.matcher()
  db.all_grants(desk).map(((id, grant)) => listed(db, desk, edit matcher, id, grant))
}

fn listed(db: State, desk: Desk, edit matcher: Matcher, id: Int, grant: Grant) -> ListedGrant {
  lines = if grant.is_closed() { [] } else { db.sent_lines(desk, id) }
  undecided = lines.filter(line => line.is_undecided())
  in_doubt =
    lines.count(line => db.is_accepted_over_cost(desk, line) or matcher.may_be_paid_twice(db, line))
  ListedGrant {
    id,
    grantee: grant.terms.grantee,
    purpose: grant.terms.purpose,
    stage: if in_doubt > 0 { :to_review } else { stage_of(grant, undecided) },
    report_due: grant.terms.report_due,
    lines_due: grant.invitation?.due,
    award: grant.terms.award,
    accepted: grant.accepted,
    owed: grant.closing.map(closing => closing.owed()),
    flagged: in_doubt + undecided.count(line => margin.may_be_shared(db, desk, edit matcher, line)),
  }
}

fn stage_of(grant: Grant, undecided: [Line]) -> Stage {
  if grant.closing is some(closing) {
    return if closing.owed() > 0 { :money_owed } else { :closed }
  }

  if not grant.is_sent() { return :not_sent }
  if undecided.any(line => line.status is :waiting) { return :to_review }
  if not undecided.is_empty() { return :queried }
  if grant.invitation is none { :ready_to_close } else { :invited }
}

// Those that are furthest over their cost come first.
export query shared_receipts(user: User, db: State) -> List<SharedReceipt> {
  desk = state.desk(user)
  var by_receipt = Map<Text, List<Line>>()
  for (id, _) in db.all_grants(desk) {
    for line in db.sent_lines(desk, id) { by_receipt.get_or_insert(line.receipt, []).push(line) }
  }

  shared = by_receipt.values()
    .filter(lines => lines.size > 1)
    .map(lines => margin.shared_receipt(db, desk, lines, lines))
  shared.sorted_by(found => (-found.excess, -found.tally.undecided))
}
