// What has to be true after every change, whichever mutation made it. If a rule is broken, nothing
// is saved. Each `proved require` has `stet prove` show that no mutation can break that rule.
part of state

pub State is saved_state.Stored {
  keeps_members = true
  keeps_jobs = true
  staff_role = Role.reviewer.rank()  // The lowest rank for an export that takes `Staff`.

  fn rules(before: State, after: State, edit tx: saved_state.Tx) {
    // A new table won't compile until it's listed here.
    State { names, grants, last_grant_id: _, grant_codes, lines } = after
    is_reviewer = tx.role >= Role.reviewer.rank()

    only_own_name = names.all_changes(before.names, (member_id, _, _) => member_id == tx.user_id)
    tx.guard_rule("only a reviewer can set someone else's name", only_own_name or is_reviewer)

    same_terms = grants.all_changes(before.grants, (_, was, now) => was?.terms == now?.terms)
    kept_terms =
      tx.keeps_rule("only a reviewer makes or changes an award", is_reviewer or same_terms)
    proved require kept_terms

    same_codes = grant_codes.all_changes(before.grant_codes, (_, _, _) => false)
    kept_codes = tx.keeps_rule("only a reviewer issues a code", is_reviewer or same_codes)
    proved require kept_codes

    only_open_lines = lines.all_changes(before.lines, (_, was, now) => match (was, now) {
      (none, some(added)) => before.grants.get(added.grant_id)?.submission is none
      (some(removed), none) => removed.status is :draft
      (some(old_line), some(new_line)) =>
        old_line.status is :draft | :queried or new_line.expense == old_line.expense
      (none, none) => true
    })

    kept_sent_lines =
      tx.keeps_rule("once a report is sent, only a queried line can be changed", only_open_lines)
    proved require kept_sent_lines
  }
}
