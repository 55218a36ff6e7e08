// Proves that a request, a reviewer's or a grantee's, goes by what they saw and does what they
// asked. A rule can't see a request, so these call the mutations themselves. Nothing calls this
// code.
part of state

// ## Deciding a line

pub fn a_line_is_decided_as_seen(
  edit db: State,
  edit tx: saved_state.Tx,
  staff: Staff,
  seen: calls.Seen<SeenLine>,
  decision: Decision,
  words: Reason,
) -> Bool fails nothing {
  claim result

  key = (seen.value.grant_id, seen.value.number)
  before = db.lines.get(key)
  review.decide(staff, edit db, edit tx, seen, decision, words) catch _ { return true }
  (some(was), some(now)) = (before, db.lines.get(key)) else return false
  is_as_asked = match decision {
    :accept(amount) => now.status == :accepted(amount) and amount <= was.expense.claimed
    :disallow => now.status is :disallowed
    :query => now.status is :queried
    :reconsider => now.status is :waiting
  }

  was.revision == seen.value.revision and now.expense == was.expense and is_as_asked
}

pub fn only_a_blank_reason_is_filled_in(
  edit db: State,
  edit tx: saved_state.Tx,
  staff: Staff,
  seen: calls.Seen<SeenLine>,
  decision: Decision,
  words: Reason,
) -> Bool fails nothing {
  claim result

  review.decide(staff, edit db, edit tx, seen, decision, words) catch _ { return true }
  line = db.lines.get((seen.value.grant_id, seen.value.number)) else return false
  match decision {
    :accept(amount) => line.reason == words or (words.is_blank() and amount < line.expense.claimed)
    :disallow => line.reason == words
    :query | :reconsider => line.reason == ""
  }
}

pub fn only_a_clear_line_is_accepted_together(
  edit db: State,
  edit tx: saved_state.Tx,
  staff: Staff,
  seen: calls.Seen<SeenLine>,
) -> ProofOnly<Bool> fails nothing {
  proved require db.is_all_filed()
  claim result

  before = copy db
  key = (seen.value.grant_id, seen.value.number)
  is_accepted = review.accept_if_clear(staff, edit db, edit tx, seen) catch _ {
    return proof_only(true)
  }

  if not is_accepted { return proof_only(identical(db, before)) }
  line = before.lines.get(key) else return proof_only(false)
  entries = before.daybook_of(staff_desk(staff), line.grant_id)
  proof_only(
    line.revision == seen.value.revision
      and db.lines.row(key)?.status == :accepted(line.expense.claimed)
      and every entry in entries {
        if entry.event is :note(about, _) { about != line.number }
      }
      and every other_key: (Int, Int) {
        if before.lines.row(other_key) is some(other) and other.receipt == line.receipt {
          other_key == key or other.status is :draft
        }
      }
  )
}

// ## Unmatching

pub fn only_the_chosen_wording_is_refiled(
  edit db: State,
  edit tx: saved_state.Tx,
  staff: Staff,
  grant_id: Int,
  number: Int,
  chosen: calls.Seen<SeenLine>,
) -> ProofOnly<Bool> fails nothing {
  proved require db.is_all_filed()
  claim result

  before = copy db
  matching.unlink_chosen(staff, edit db, edit tx, grant_id, number, chosen) catch _ {
    return proof_only(true)
  }

  leaver =
    before.lines.get((chosen.value.grant_id, chosen.value.number)) else return proof_only(false)
  proof_only(
    leaver.revision == chosen.value.revision
      and before.lines.row((grant_id, number))?.receipt == leaver.receipt
      and db.has_refiled_only(before, leaver)
  )
}

// ## Inviting more lines, and sending them

pub fn an_invitation_is_withdrawn_as_seen(
  edit db: State,
  edit tx: saved_state.Tx,
  staff: Staff,
  id: Int,
  seen: calls.Seen<Invitation>,
) -> ProofOnly<Bool> fails nothing {
  claim result

  before = copy db
  more_lines.withdraw(staff, edit db, edit tx, id, seen) catch _ { return proof_only(true) }
  proof_only(
    before.grants.row(id)?.invitation == seen.value
      and db.grants.row(id)?.invitation is none
      and identical(db.lines, before.lines)
  )
}

pub fn new_lines_are_sent_as_seen(
  edit db: State,
  edit tx: saved_state.Tx,
  user: User?,
  code: Text,
  seen: calls.Seen<report.NewLines>,
  sender: Sender,
) -> ProofOnly<Bool> fails nothing {
  claim result

  before = copy db
  report.send_more(user, edit db, edit tx, code, seen, sender) catch _ { return proof_only(true) }
  id = before.grant_with_code(code) else return proof_only(false)
  shown = before.own_lines(Pass { grant_id: id }).map(report.own_line)
  proof_only(
    before.grants.row(id)?.invitation == seen.value.invitation
      and seen.value.lines == shown.filter(line => line.status is :draft)
      and db.grants.row(id)?.invitation is none
      and every number: Int {
        if before.lines.row((id, number))?.status is some(:draft) {
          db.lines.row((id, number))?.status is some(:waiting)
        }
      }
  )
}

// ## Closing

pub fn a_grant_is_closed_as_seen(
  edit db: State,
  edit tx: saved_state.Tx,
  staff: Staff,
  id: Int,
  seen: calls.Seen<closings.Balance>,
) -> Bool fails nothing {
  claim result

  closings.close(staff, edit db, edit tx, id, seen) catch _ { return true }
  grant = db.grants.get(id) else return false
  closing = grant.closing else return false
  grant.terms.award == seen.value.award
    and grant.accepted == seen.value.accepted
    and closing.to_return >= 0
    and closing.to_return == seen.value.award - seen.value.accepted
    and not closing.is_repaid
}
