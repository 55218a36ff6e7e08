// What has to be true after every change, whichever mutation made it. If a rule is broken, nothing
// is saved. Each `proved require` has `stet prove` show that no mutation tries to break that rule.
//
// Each subject has a file in rules/, with its rules, the functions that test them, and beside it
// the tests that break them. The rules about one row are on its type: Grant has the sum that must
// balance at closing, and Line and Expense have the limits on a claim.
part of state

pub State is saved_state.Stored {
  keeps_members = true
  keeps_jobs = true
  staff_role = Role.reviewer.rank()  // The lowest rank for an export that takes `Staff`.

  fn rules(before: State, after: State, edit tx: saved_state.Tx) {
    // A new table won't compile until it's listed here, as a reminder to give it a rule.
    State {
      names: _,
      grants: _,
      last_grant_id: _,
      grant_codes: _,
      lines: _,
      receipt_totals: _,
      links: _,
      told_apart: _,
      has_dated_keys,
      daybook: _,
      last_code_used: _,
    } = after

    check_refiled_costs(before, after, edit tx)

    // No reviewer makes the upgrade, so it has a rule of its own, which allows very little.
    if has_dated_keys != before.has_dated_keys {
      check_upgrade(before, after, edit tx)
      return
    }

    check_who_may(before, after, edit tx)
    check_reports(before, after, edit tx)
    check_invitations(before, after, edit tx)
    check_history(before, after, edit tx)
    check_near_matches(before, after, edit tx)
    check_acceptances(before, after, edit tx)
    check_closing(before, after, edit tx)

    // `check_filing` checks this at a start, and for a change that skips its proof.
    if not tx.skips_proof {
      proved require if before.is_all_filed() { after.is_all_filed() }
    }
  }

  // These are true of all the rows, and a new release tests them on those that it starts with.
  fn invariants(before: State, after: State, edit checks: saved_state.Checks) {
    // rules/money.stet has the functions for these three. They're listed here because a hook with
    // no `proved require` of its own doesn't pass a helper's on to the mutations.
    kept_receipt_totals = checks.keeps_rule(
      "a receipt's total is the sum of its accepted lines",
      receipts_add_up(before, after),
    )
    proved require kept_receipt_totals

    kept_within_cost = checks.keeps_rule(
      "the amounts accepted against one receipt never exceed its cost",
      stays_within_cost(before, after),
    )
    proved require kept_within_cost

    kept_grant_totals = checks.keeps_rule(
      "a grant's total is the sum of its accepted lines",
      grants_add_up(before, after),
    )
    proved require kept_grant_totals

    check_filing(before, after, edit checks)
  }
}
