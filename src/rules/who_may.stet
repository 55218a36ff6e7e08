// The rules on who may change what, by their role or with a code.
part of state

fn check_who_may(before: State, after: State, edit tx: saved_state.Tx) {
  (is_reviewer, is_admin) = (tx.role >= Role.reviewer.rank(), tx.role >= Role.admin.rank())

  only_own_name =
    after.names.all_changes(before.names, (member_id, _, _) => member_id == tx.user_id)
  tx.guard_rule("only a reviewer can set someone else's name", is_reviewer or only_own_name)

  kept_terms = tx.keeps_rule(
    "only a reviewer makes or changes an award",
    is_reviewer or has_same_terms(before, after),
  )
  proved require kept_terms

  kept_codes =
    tx.keeps_rule("only a reviewer issues a code", is_reviewer or has_same_codes(before, after))
  proved require kept_codes

  kept_decisions = tx.keeps_rule(
    "only a reviewer decides a line",
    is_reviewer or has_same_decisions(before, after),
  )
  proved require kept_decisions

  kept_rulings = tx.keeps_rule(
    "only a reviewer matches receipts",
    is_reviewer or has_same_rulings(before, after),
  )
  proved require kept_rulings

  kept_closings =
    tx.keeps_rule("only a reviewer closes a grant", is_reviewer or has_same_closings(before, after))
  proved require kept_closings

  kept_inviters = tx.keeps_rule(
    "only a reviewer invites more lines, or withdraws an invitation",
    is_reviewer or only_answers_invitations(before, after),
  )
  proved require kept_inviters

  kept_reopenings =
    tx.keeps_rule("only an admin reopens a grant", is_admin or reopens_nothing(before, after))
  proved require kept_reopenings

  // This holds a reviewer too, if they've opened a report by its code.
  code = after.last_code_used
  has_used_code = code.count != before.last_code_used.count
  own_grant = if has_used_code { before.grant_opened_by(code.fingerprint) } else { none }
  kept_own_report = tx.keeps_rule(
    "a code changes only its own report, and without one only a reviewer changes any",
    (is_reviewer and not has_used_code) or changes_no_other_grant(before, after, own_grant),
  )
  proved require kept_own_report
}

// ## What a role may change

fn has_same_terms(before: State, after: State) -> Bool {
  after.grants.all_changes(before.grants, (_, was, now) => was?.terms == now?.terms)
}

fn has_same_codes(before: State, after: State) -> Bool {
  after.grant_codes.all_changes(before.grant_codes, (_, _, _) => false)
}

fn has_same_decisions(before: State, after: State) -> Bool {
  after.lines.all_changes(before.lines, (_, was, now) => {
    was?.status is none | some(:draft | :queried)
      and now?.status is none | some(:draft | :waiting | :withdrawn)
  })
}

fn has_same_rulings(before: State, after: State) -> Bool {
  after.links.all_changes(before.links, (_, _, _) => false)
    and after.told_apart.all_changes(before.told_apart, (_, _, _) => false)
}

fn has_same_closings(before: State, after: State) -> Bool {
  after.grants.all_changes(before.grants, (_, was, now) => was?.closing == now?.closing)
}

fn only_answers_invitations(before: State, after: State) -> Bool {
  after.grants.all_changes(
    before.grants,
    (_, was, now) => was?.invitation == now?.invitation or is_answered(was, now),
  )
}

fn reopens_nothing(before: State, after: State) -> Bool {
  after.grants.all_changes(
    before.grants,
    (_, was, now) => was?.closing is none or now?.closing is not none,
  )
}

// ## What a code may change

fn State.grant_opened_by(self, fingerprint: Str) -> Int? {
  @grant_codes.find(it => it.fingerprint, fingerprint)?.0
}

fn changes_no_other_grant(before: State, after: State, own: Int?) -> Bool {
  after.grants.all_changes(before.grants, (id, _, _) => own == id)
    and after.lines.all_changes(before.lines, ((grant_id, _), _, _) => own == grant_id)
    and after.daybook.all_changes(before.daybook, ((grant_id, _), _, _) => own == grant_id)
    and after.receipt_totals.all_changes(before.receipt_totals, (_, _, _) => false)
    and after.last_grant_id == before.last_grant_id
}
