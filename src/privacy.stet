// Proves that a code reveals only its own report. Nothing calls this code.
part of state

type Outcome = replied(report.Report) | refused(calls.CallError) | failed(error.Error)

// A refusal could give something away too, so it's compared like a reply.
fn outcome_of(db: State, user: User?, code: Text) -> Outcome {
  :replied(report.open(user, db, code) catch failure {
    return match failure {
      calls.CallError(refusal) => :refused(refusal)
      error.Error(fault) => :failed(fault)
    }
  })
}

// What a code opens is the same whatever is in the daybooks, the receipts' totals, the reviewers'
// rulings and the staff's names.
pub fn desk_papers_change_no_report(
  db: State,
  take other: State,
  user: User?,
  code: Text,
) -> ProofOnly<Bool> fails nothing {
  claim result

  changed = State {
    ..other,
    grants: copy db.grants,
    grant_codes: copy db.grant_codes,
    lines: copy db.lines,
  }

  (before, after) = (outcome_of(db, user, code), outcome_of(changed, user, code))
  proof_only(identical(before, after))
}

// It's also the same whatever becomes of any other grant.
pub fn other_grants_change_no_report(
  edit db: State,
  user: User?,
  code: Text,
  id: Int,
  other: Grant,
) -> ProofOnly<Bool> fails nothing {
  claim result

  if db.grant_codes.find(it => it.fingerprint, codes.fingerprint(code))?.0 == id {
    return proof_only(true)
  }

  before = outcome_of(db, user, code)
  db.grants.put(id, other)
  after = outcome_of(db, user, code)
  proof_only(identical(before, after))
}

// Every line that it shows is saved under the grant whose code it is.
pub fn only_own_lines_are_shown(db: State, user: User?, code: Text) -> ProofOnly<Bool>
    fails nothing {
  claim result

  opened = report.open(user, db, code) catch _ { return proof_only(true) }
  (id, _) =
    db.grant_codes.find(it => it.fingerprint, codes.fingerprint(code)) else return proof_only(false)
  proof_only(
    every shown in opened.lines {
      any key: (Int, Int) {
        key.0 == id and db.lines.row(key) is some(saved) and shown == report.own_line(saved)
      }
    }
  )
}
