// A reviewer's rulings on whether two lines are one receipt. An export's name is its address, so
// those that match and unmatch still say `link` and `unlink`.
import calls { Seen }
import server/backend { Staff, Tx }
import ../share/wordings { needs_choice }
import ./line { Line, SeenLine }
import ./margin { Claim, Comparison }
import ./state { Desk, State }

// ## Choosing a line by hand

pub data SentReport { id: Int, grantee: Text, purpose: Text }

// Gives the newest first.
export query sent_reports(staff: Staff, db: State) -> List<SentReport> {
  grants = db.all_grants(state.staff_desk(staff)).reversed()
  grants.filter(((_, grant)) => grant.is_sent()).map(((id, grant)) => SentReport {
    id,
    grantee: grant.terms.grantee,
    purpose: grant.terms.purpose,
  })
}

pub data Choice { claim: Claim, comparison: Comparison }

// The lines of `other_grant` that a line could be matched with, whether or not they look alike.
export query choices(
  staff: Staff,
  db: State,
  grant_id: Int,
  number: Int,
  other_grant: Int,
) -> List<Choice> {
  desk = state.staff_desk(staff)
  line = db.sent_line(desk, grant_id, number)
  others = db.sent_lines(desk, other_grant).filter(other => other.key() != line.key())
  others.map(other => Choice {
    claim: margin.claim_of(db, desk, other),
    comparison: comparison_of(db, desk, line, other),
  })
}

// ## Ruling

export mutation link(staff: Staff, edit db: State, edit tx: Tx, seen: Seen<Comparison>) {
  (first, second) = lines_compared(db, staff, seen)
  db.match_lines(staff, first, second, tx.now)
}

export mutation set_told_apart(
  staff: Staff,
  edit db: State,
  edit tx: Tx,
  seen: Seen<Comparison>,
  is_apart: Bool,
) {
  (first, second) = lines_compared(db, staff, seen)
  db.set_told_apart(staff, first, second, is_apart, tx.now)
}

fn lines_compared(db: State, staff: Staff, seen: Seen<Comparison>) -> (Line, Line) {
  desk = state.staff_desk(staff)
  first = db.sent_line(desk, seen.value.first.grant_id, seen.value.first.number)
  second = db.sent_line(desk, seen.value.second.grant_id, seen.value.second.number)
  if first.receipt == second.receipt { fail calls.invalid("These already count as one receipt.") }

  seen.check_unchanged(comparison_of(db, desk, first, second))
  (first, second)
}

fn comparison_of(db: State, desk: Desk, first: Line, second: Line) -> Comparison {
  is_told_apart = db.are_told_apart(desk, first, second)
  Comparison { first: first.seen(), second: second.seen(), is_told_apart }
}

// ## Unmatching

// Parts a receipt's two wordings.
export mutation unlink(staff: Staff, edit db: State, edit tx: Tx, seen: Seen<SeenLine>) {
  desk = state.staff_desk(staff)
  line = db.line_as_seen(desk, seen)
  if needs_choice(db.wording_count(desk, line.receipt)) {
    fail calls.invalid(
      "This receipt now has more than two wordings. Press “Unmatch” again, and choose which leaves."
    ).with_code("needs_choice")
  }

  db.unmatch(staff, line, tx.new_id(), tx.now)
}

// One of a receipt's wordings, as one of its lines has it. The `others` would leave with that line.
pub data Leaver { key line: SeenLine, claim: Claim, others: List<Claim> }

// Gives every wording on a line's receipt, by that line or its report wherever they have it.
export query leavers(staff: Staff, db: State, grant_id: Int, number: Int) -> List<Leaver> {
  desk = state.staff_desk(staff)
  own = db.sent_line(desk, grant_id, number)
  lines = db.claims_on(desk, own.receipt)
    .sorted_by(line => (line.grant_id != grant_id, line.key() != own.key()))
  state.by_wording(lines).map(alike => Leaver {
    line: alike[0].seen(),
    claim: margin.claim_of(db, desk, alike[0]),
    others: alike[1..].map(line => margin.claim_of(db, desk, line)),
  })
}

// Takes the wording that's `chosen` out of the receipt that the given line is on.
export mutation unlink_chosen(
  staff: Staff,
  edit db: State,
  edit tx: Tx,
  grant_id: Int,
  number: Int,
  chosen: Seen<SeenLine>,
) {
  desk = state.staff_desk(staff)
  line = db.line_as_seen(desk, chosen)

  // A line keeps its revision when it's refiled, and it may have been matched elsewhere since.
  if line.receipt != db.sent_line(desk, grant_id, number).receipt {
    fail calls.invalid("That line is no longer on this receipt.")
  }

  db.unmatch(staff, line, tx.new_id(), tx.now)
}
