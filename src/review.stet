// One grant's account, as the desk sees it, and deciding its lines.
import calls { Seen }
import server/backend { Staff, Tx, User }
import ../share/expense { Reason }
import ../share/money { Money }
import ../share/sender { Sender }
import ../share/terms { Terms }
import ./closings { Balance, balance_of }
import ./grant { Grant, Invitation, Submission }
import ./line { Decision, Line, SeenLine }
import ./margin { Margin }
import ./notes { ShownEntry, entries_for }
import ./receipt
import ./report { OwnLine, own_line }
import ./state { Desk, Matcher, State }

pub data ReviewedLine {
  key number: Int,
  line: OwnLine,
  room: Money,  // the most that can be accepted on it now
  margin: Margin,
}

pub data Account {
  id: Int,
  terms: Terms,
  submission: Submission?,
  contact: Sender?,  // the latest, which is none until the report is sent
  invitation: Invitation?,
  lines: List<ReviewedLine>,
  claimed: Money,
  balance: Balance,
  daybook: List<ShownEntry>,
}

export query account(user: User, db: State, id: Int) -> Account {
  desk = state.desk(user)
  (grant, lines) = (db.grant(desk, id), db.sent_lines(desk, id))
  var matcher = desk.matcher()
  Account {
    id,
    terms: grant.terms,
    submission: grant.submission,
    contact: grant.latest_sender(),
    invitation: grant.invitation,
    lines: lines.map(line => reviewed(db, desk, edit matcher, grant, line)),
    claimed: lines.sum(line => line.claimed()),
    balance: balance_of(grant),
    daybook: entries_for(db, desk, id),
  }
}

fn reviewed(
  db: State,
  desk: Desk,
  edit matcher: Matcher,
  grant: Grant,
  line: Line,
) -> ReviewedLine {
  on_receipt = receipt.room_for(line, db.claims_on(desk, line.receipt))
  ReviewedLine {
    number: line.number,
    line: own_line(line),
    room: min(line.claimed(), min(on_receipt, grant.left_for(line))),
    margin: margin.beside(db, desk, edit matcher, line),
  }
}

export mutation decide(
  staff: Staff,
  edit db: State,
  edit tx: Tx,
  seen: Seen<SeenLine>,
  decision: Decision,
  words: Reason,
) {
  SeenLine { grant_id, number, .. } = seen.value
  current = db.sent_line(state.desk(User.of_staff(staff)), grant_id, number)
  seen.check_unchanged(current.seen())
  db.decide(staff, grant_id, number, decision, words, tx.now)
}
