// Proves that the desk's decisions are made on what the reviewer saw, and do what was asked. A rule
// can't see a request, so these call the mutations themselves. Nothing calls this code.
part of state

pub fn a_line_is_decided_as_seen(
  edit db: State,
  edit tx: saved_state.Tx,
  staff: Staff,
  seen: calls.Seen<SeenLine>,
  decision: Decision,
  words: Reason,
) -> Bool fails nothing {
  claim result

  key = (seen.value.grant_id, seen.value.number)
  before = db.lines.get(key)
  review.decide(staff, edit db, edit tx, seen, decision, words) catch _ { return true }
  (some(was), some(now)) = (before, db.lines.get(key)) else return false
  is_as_asked = match decision {
    :accept(amount) => now.status == :accepted(amount) and amount <= was.expense.claimed
    :disallow => now.status is :disallowed
    :query => now.status is :queried
    :reconsider => now.status is :waiting
  }

  was.revision == seen.value.revision and now.expense == was.expense and is_as_asked
}

pub fn a_grant_is_closed_as_seen(
  edit db: State,
  edit tx: saved_state.Tx,
  staff: Staff,
  id: Int,
  seen: calls.Seen<closings.Balance>,
) -> Bool fails nothing {
  claim result

  closings.close(staff, edit db, edit tx, id, seen) catch _ { return true }
  grant = db.grants.get(id) else return false
  closing = grant.closing else return false
  grant.terms.award == seen.value.award
    and grant.accepted == seen.value.accepted
    and closing.to_return >= 0
    and closing.to_return == seen.value.award - seen.value.accepted
    and not closing.is_repaid
}
