// A reviewer's rulings on whether two lines are one receipt.
import calls { Seen }
import server/backend { Staff, Tx, User }
import ./line { Line, SeenLine }
import ./margin { Claim }
import ./state { Desk, State }

// Two lines as a reviewer saw them, and whether someone had ruled that they're different receipts.
pub data Comparison { first: SeenLine, second: SeenLine, is_told_apart: Bool }

// ## Choosing a line by hand

pub data SentReport { id: Int, grantee: Text, purpose: Text }

// Gives the newest first.
export query sent_reports(staff: Staff, db: State) -> List<SentReport> {
  grants = db.all_grants(state.desk(User.of_staff(staff))).reversed()
  grants.filter(((_, grant)) => grant.is_sent()).map(((id, grant)) => SentReport {
    id,
    grantee: grant.terms.grantee,
    purpose: grant.terms.purpose,
  })
}

pub data Choice { claim: Claim, comparison: Comparison }

// The lines of `other_grant` that a line could be matched with, whether or not they look alike.
export query choices(
  staff: Staff,
  db: State,
  grant_id: Int,
  number: Int,
  other_grant: Int,
) -> List<Choice> {
  desk = state.desk(User.of_staff(staff))
  line = db.sent_line(desk, grant_id, number)
  others = db.sent_lines(desk, other_grant).filter(other => other.key() != line.key())
  others.map(other => Choice {
    claim: margin.claim_of(db, desk, other),
    comparison: comparison_of(db, desk, line, other),
  })
}

// ## Ruling

export mutation link(staff: Staff, edit db: State, edit tx: Tx, seen: Seen<Comparison>) {
  (first, second) = lines_compared(db, staff, seen)
  db.link(staff, first, second, tx.now)
}

export mutation set_told_apart(
  staff: Staff,
  edit db: State,
  edit tx: Tx,
  seen: Seen<Comparison>,
  is_apart: Bool,
) {
  (first, second) = lines_compared(db, staff, seen)
  db.set_told_apart(staff, first, second, is_apart, tx.now)
}

// Takes back a ruling that a line is on the same receipt as others that are worded differently.
export mutation unlink(staff: Staff, edit db: State, edit tx: Tx, seen: Seen<SeenLine>) {
  current = db.sent_line(state.desk(User.of_staff(staff)), seen.value.grant_id, seen.value.number)
  seen.check_unchanged(current.seen())
  db.unlink(staff, current, tx.new_id(), tx.now)
}

fn lines_compared(db: State, staff: Staff, seen: Seen<Comparison>) -> (Line, Line) {
  desk = state.desk(User.of_staff(staff))
  first = db.sent_line(desk, seen.value.first.grant_id, seen.value.first.number)
  second = db.sent_line(desk, seen.value.second.grant_id, seen.value.second.number)
  if first.receipt == second.receipt { fail calls.invalid("These already count as one receipt.") }

  seen.check_unchanged(comparison_of(db, desk, first, second))
  (first, second)
}

fn comparison_of(db: State, desk: Desk, first: Line, second: Line) -> Comparison {
  is_told_apart = db.are_told_apart(desk, first, second)
  Comparison { first: first.seen(), second: second.seen(), is_told_apart }
}
