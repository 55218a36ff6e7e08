// One grant's account, as the desk sees it, and deciding its lines.
import calls { Seen }
import server/backend { Staff, Tx, User }
import ../share/expense { Reason }
import ../share/money { Money }
import ../share/sender { Sender }
import ../share/terms { Terms }
import ./closings { Balance, balance_of }
import ./grant { Grant, Invitation, Submission }
import ./line { Decision, Line, SeenLine }
import ./margin { Margin }
import ./notes { ShownEntry, shown_entries }
import ./receipt
import ./report { OwnLine, own_line }
import ./state { Desk, Matcher, State }

pub data ReviewedLine {
  key number: Int,
  seen: SeenLine,  // what a decision on it sends back
  line: OwnLine,
  room: Money,  // the most that can be accepted on it now
  margin: Margin,
  is_clear: Bool,  // whether it can be accepted together with others
}

pub data Account {
  id: Int,
  terms: Terms,
  submission: Submission?,
  contact: Sender?,  // the latest, which is none until the report is sent
  invitation: Invitation?,
  lines: List<ReviewedLine>,
  claimed: Money,
  balance: Balance,
  daybook: List<ShownEntry>,
}

export query account(user: User, db: State, id: Int) -> Account {
  desk = state.desk(user)
  (grant, lines) = (db.grant(desk, id), db.sent_lines(desk, id))
  noted = db.noted_lines(desk, id)
  var matcher = desk.matcher()
  Account {
    id,
    terms: grant.terms,
    submission: grant.submission,
    contact: grant.latest_sender(),
    invitation: grant.invitation,
    lines: lines.map(line => reviewed(db, desk, edit matcher, grant, noted, line)),
    claimed: lines.sum(line => line.claimed()),
    balance: balance_of(grant),
    daybook: shown_entries(db, db.daybook_of(desk, id)),
  }
}

fn reviewed(
  db: State,
  desk: Desk,
  edit matcher: Matcher,
  grant: Grant,
  noted: [Int],
  line: Line,
) -> ReviewedLine {
  on_receipt = receipt.room_for(line, db.claims_on(desk, line.receipt))
  beside = margin.beside(db, desk, edit matcher, line)
  ReviewedLine {
    number: line.number,
    seen: line.seen(),
    line: own_line(line),
    room: min(line.claimed(), min(on_receipt, grant.left_for(line))),
    margin: beside,
    is_clear: is_clear(line, beside, noted),
  }
}

// Whether a line can be accepted together with others. Anything at all in its margin or its past
// earns it a look of its own, so this asks more than that `margin.may_be_shared` is false.
fn is_clear(line: Line, beside: Margin, noted: [Int]) -> Bool {
  line.status is :waiting
    and line.messages.is_empty()
    and beside.shared is none
    and beside.near_matches.is_empty()
    and not noted.has(line.number)
}

export mutation decide(
  staff: Staff,
  edit db: State,
  edit tx: Tx,
  seen: Seen<SeenLine>,
  decision: Decision,
  words: Reason,
) {
  line = db.line_as_seen(state.staff_desk(staff), seen)
  db.decide(staff, line.grant_id, line.number, decision, words, tx.now)
}

// Accepts in full one of the lines that are being accepted together. Returns false, and leaves it,
// if it has changed or is no longer clear.
export mutation accept_if_clear(
  staff: Staff,
  edit db: State,
  edit tx: Tx,
  seen: Seen<SeenLine>,
) -> Bool {
  SeenLine { grant_id, number, .. } = seen.value
  desk = state.staff_desk(staff)
  line = db.sent_line(desk, grant_id, number)
  seen.check_unchanged(line.seen()) catch _ { return false }

  var matcher = desk.matcher()
  beside = margin.beside(db, desk, edit matcher, line)
  if not is_clear(line, beside, db.noted_lines(desk, grant_id)) { return false }
  db.decide(staff, grant_id, number, :accept(line.expense.claimed), "", tx.now)
  true
}
