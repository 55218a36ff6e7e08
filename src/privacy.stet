// Proves that a code reveals only its own report. Nothing calls this code.
part of state

// Either the code opens nothing in either book, or both have the same rows for its grant. They can
// differ in all else: other grants and their lines, the totals, the rulings, the daybooks, and
// which receipts this grant's own lines are filed under.
spec fn have_same_report(a: State, b: State, code: Text) -> Bool {
  a.grant_with_code(code) == b.grant_with_code(code)
    and (if a.grant_with_code(code) is some(id) {
      identical(a.grants.row(id), b.grants.row(id)) and have_same_lines(a, b, id)
    })
}

spec fn have_same_lines(a: State, b: State, id: Int) -> Bool {
  every number: Int {
    identical(a.lines.row((id, number))?.unfiled(), b.lines.row((id, number))?.unfiled())
  }
}

fn State.grant_with_code(self, code: Str) -> Int? { @grant_opened_by(codes.fingerprint(code)) }

type Outcome<T> = replied(T) | refused(calls.CallError) | failed(error.Error)

// A refusal could give something away too, so it's compared like a reply.
fn outcome<T>(call: fn() -> T fails calls.CallError | error.Error) -> Outcome<T> {
  :replied(call() catch failure {
    return match failure {
      calls.CallError(refusal) => :refused(refusal)
      error.Error(fault) => :failed(fault)
    }
  })
}

pub fn opening_tells_nothing_else(a: State, b: State, user: User?, code: Text) -> ProofOnly<Bool>
    fails nothing {
  proved require have_same_report(a, b, code)
  claim result

  if a.grant_with_code(code) is some(id) {
    (keys, other_keys) = (a.lines.keys_in(:under(id)), b.lines.keys_in(:under(id)))
    proof same_keys(a, b, id)
    prove identical(keys, other_keys)
    proof same_lines_at(a, b, keys)
  }

  in_a = outcome(() => report.open(user, a, code))
  in_b = outcome(() => report.open(user, b, code))
  proof_only(identical(in_a, in_b))
}

// Every line that it shows is saved under the grant whose code it is.
pub fn only_own_lines_are_shown(db: State, user: User?, code: Text) -> ProofOnly<Bool>
    fails nothing {
  claim result

  opened = report.open(user, db, code) catch _ { return proof_only(true) }
  id = db.grant_with_code(code) else return proof_only(false)
  lines = db.own_lines(Pass { grant_id: id })
  prove identical(opened.lines, lines.map(report.own_line))
  prove every line in lines {
    any key: (Int, Int) {
      key.0 == id and db.lines.row(key) is some(saved) and line == saved.unfiled()
    }
  }

  proof_only(
    every shown in opened.lines {
      any key: (Int, Int) {
        key.0 == id and db.lines.row(key) is some(saved) and shown == report.own_line(saved)
      }
    }
  )
}

// ## Saving
// Each of these gets the same reply or refusal in both books, and leaves them with the same report.
// So no series of them tells the books apart.

spec fn are_alike<T>(in_a: Outcome<T>, in_b: Outcome<T>, a: State, b: State, code: Text) -> Bool {
  identical(in_a, in_b) and (if in_a is :replied(_) { have_same_report(a, b, code) })
}

pub fn adding_tells_nothing_else(
  edit a: State,
  edit b: State,
  user: User?,
  code: Text,
  expense: Expense,
) -> ProofOnly<Bool> fails nothing {
  proved require have_same_report(a, b, code)
  claim result

  if a.grant_with_code(code) is some(id) {
    (keys, other_keys) = (a.lines.keys_in(:under(id)), b.lines.keys_in(:under(id)))
    proof same_keys(a, b, id)
    prove identical(keys, other_keys)
  }

  in_a = outcome(() => report.add_line(user, edit a, code, expense))
  in_b = outcome(() => report.add_line(user, edit b, code, expense))
  proof_only(are_alike(in_a, in_b, a, b, code))
}

pub fn changing_tells_nothing_else(
  edit a: State,
  edit b: State,
  user: User?,
  code: Text,
  number: Int,
  change: calls.Edit<Expense>,
) -> ProofOnly<Bool> fails nothing {
  proved require have_same_report(a, b, code)
  claim result

  in_a = outcome(() => report.change_line(user, edit a, code, number, change))
  in_b = outcome(() => report.change_line(user, edit b, code, number, change))
  proof_only(are_alike(in_a, in_b, a, b, code))
}

pub fn removing_tells_nothing_else(
  edit a: State,
  edit b: State,
  user: User?,
  code: Text,
  seen: calls.Seen<report.OwnLine>,
) -> ProofOnly<Bool> fails nothing {
  proved require have_same_report(a, b, code)
  claim result

  in_a = outcome(() => report.remove_line(user, edit a, code, seen))
  in_b = outcome(() => report.remove_line(user, edit b, code, seen))
  proof_only(are_alike(in_a, in_b, a, b, code))
}

pub fn answering_tells_nothing_else(
  edit a: State,
  edit b: State,
  edit tx: saved_state.Tx,
  user: User?,
  code: Text,
  seen: calls.Seen<report.OwnLine>,
  expense: Expense?,
  words: Words,
) -> ProofOnly<Bool> fails nothing {
  proved require have_same_report(a, b, code)
  claim result

  in_a = outcome(() => report.answer(user, edit a, edit tx, code, seen, expense, words))
  in_b = outcome(() => report.answer(user, edit b, edit tx, code, seen, expense, words))
  proof_only(are_alike(in_a, in_b, a, b, code))
}

pub fn sending_tells_nothing_else(
  edit a: State,
  edit b: State,
  edit tx: saved_state.Tx,
  user: User?,
  code: Text,
  seen: calls.Seen<List<report.OwnLine>>,
  sender: Sender,
) -> ProofOnly<Bool> fails nothing {
  proved require have_same_report(a, b, code)
  claim result

  if a.grant_with_code(code) is some(id) {
    (keys, other_keys) = (a.lines.keys_in(:under(id)), b.lines.keys_in(:under(id)))
    proof same_keys(a, b, id)
    prove identical(keys, other_keys)
    proof same_lines_at(a, b, keys)
  }

  in_a = outcome(() => report.send(user, edit a, edit tx, code, seen, sender))
  in_b = outcome(() => report.send(user, edit b, edit tx, code, seen, sender))
  proof_only(are_alike(in_a, in_b, a, b, code))
}

pub fn sending_more_tells_nothing_else(
  edit a: State,
  edit b: State,
  edit tx: saved_state.Tx,
  user: User?,
  code: Text,
  seen: calls.Seen<report.NewLines>,
  sender: Sender,
) -> ProofOnly<Bool> fails nothing {
  proved require have_same_report(a, b, code)
  claim result

  if a.grant_with_code(code) is some(id) {
    (keys, other_keys) = (a.lines.keys_in(:under(id)), b.lines.keys_in(:under(id)))
    proof same_keys(a, b, id)
    prove identical(keys, other_keys)
    proof same_lines_at(a, b, keys)
  }

  in_a = outcome(() => report.send_more(user, edit a, edit tx, code, seen, sender))
  in_b = outcome(() => report.send_more(user, edit b, edit tx, code, seen, sender))
  proof_only(are_alike(in_a, in_b, a, b, code))
}

// ## Reasons

// Another report may get a decision refused. But if it's made in both books, the grantee is shown
// the same in both, and so a reason that's filled in, or left out, tells them nothing more.
pub fn a_reason_tells_nothing_else(
  edit a: State,
  edit b: State,
  edit tx: saved_state.Tx,
  staff: Staff,
  seen: calls.Seen<SeenLine>,
  decision: Decision,
  words: Reason,
) -> ProofOnly<Bool> fails nothing {
  proved require identical(a.grants.row(seen.value.grant_id), b.grants.row(seen.value.grant_id))
  proved require have_same_lines(a, b, seen.value.grant_id)
  claim result

  id = seen.value.grant_id
  (keys, other_keys) = (a.lines.keys_in(:under(id)), b.lines.keys_in(:under(id)))
  proof same_keys(a, b, id)
  prove identical(keys, other_keys)
  proof same_lines_at(a, b, keys)

  review.decide(staff, edit a, edit tx, seen, decision, words) catch _ { return proof_only(true) }
  review.decide(staff, edit b, edit tx, seen, decision, words) catch _ { return proof_only(true) }
  proof_only(identical(a.grants.row(id), b.grants.row(id)) and have_same_lines(a, b, id))
}

// ## Lemmas

proof fn same_keys(a: State, b: State, id: Int) {
  require have_same_lines(a, b, id)
  claim identical(a.lines.keys_in(:under(id)), b.lines.keys_in(:under(id)))

  (keys, other_keys) = (a.lines.keys_in(:under(id)), b.lines.keys_in(:under(id)))
  prove every key in keys { other_keys.has(key) }
  prove every key in other_keys { keys.has(key) }
  same_members_sorted(keys, other_keys, (first, second) => first < second)
}

proof fn same_lines_at(a: State, b: State, keys: [(Int, Int)]) {
  require every key in keys {
    identical(a.lines.row(key)?.unfiled(), b.lines.row(key)?.unfiled())
  }

  claim identical(a.unfiled_lines_at(keys), b.unfiled_lines_at(keys))

  if keys.size > 0 { same_lines_at(a, b, keys[..keys.size - 1]) }
}
