// What has to be true after every change, whichever mutation made it. If a rule is broken, nothing
// is saved. Each `proved require` has `stet prove` show that no mutation can break that rule.
part of state

pub State is saved_state.Stored {
  keeps_members = true
  keeps_jobs = true
  staff_role = Role.reviewer.rank()  // The lowest rank for an export that takes `Staff`.

  fn rules(before: State, after: State, edit tx: saved_state.Tx) {
    // A new table won't compile until it's listed here.
    State {
      names,
      grants,
      last_grant_id: _,
      grant_codes,
      lines,
      receipt_totals: _,
      links,
      told_apart,
      daybook,
    } = after

    is_reviewer = tx.role >= Role.reviewer.rank()

    only_own_name = names.all_changes(before.names, (member_id, _, _) => member_id == tx.user_id)
    tx.guard_rule("only a reviewer can set someone else's name", only_own_name or is_reviewer)

    same_terms = grants.all_changes(before.grants, (_, was, now) => was?.terms == now?.terms)
    kept_terms =
      tx.keeps_rule("only a reviewer makes or changes an award", is_reviewer or same_terms)
    proved require kept_terms

    same_codes = grant_codes.all_changes(before.grant_codes, (_, _, _) => false)
    kept_codes = tx.keeps_rule("only a reviewer issues a code", is_reviewer or same_codes)
    proved require kept_codes

    only_open_lines = lines.all_changes(before.lines, (_, was, now) => match (was, now) {
      (none, some(added)) => before.grants.get(added.grant_id)?.submission is none
      (some(removed), none) => removed.status is :draft
      (some(old_line), some(new_line)) =>
        old_line.status is :draft | :queried or new_line.expense == old_line.expense
      (none, none) => true
    })

    kept_sent_lines =
      tx.keeps_rule("once a report is sent, only a queried line can be changed", only_open_lines)
    proved require kept_sent_lines

    grantees_steps = lines.all_changes(before.lines, (_, was, now) => {
      was?.status is none | some(:draft | :queried)
        and now?.status is none | some(:draft | :waiting | :withdrawn)
    })

    kept_decisions = tx.keeps_rule("only a reviewer decides a line", is_reviewer or grantees_steps)
    proved require kept_decisions

    same_rulings = links.all_changes(before.links, (_, _, _) => false)
      and told_apart.all_changes(before.told_apart, (_, _, _) => false)
    kept_rulings = tx.keeps_rule("only a reviewer matches receipts", is_reviewer or same_rulings)
    proved require kept_rulings

    same_closings = grants.all_changes(before.grants, (_, was, now) => was?.closing == now?.closing)
    kept_closings = tx.keeps_rule("only a reviewer closes a grant", is_reviewer or same_closings)
    proved require kept_closings

    stay_closed = grants.all_changes(
      before.grants,
      (_, was, now) => was?.closing is none or now?.closing is not none,
    )
    tx.guard_rule("only an admin reopens a grant", tx.role >= Role.admin.rank() or stay_closed)

    all_decided = grants.all_changes(before.grants, (id, was, now) => {
      was?.closing is not none or now?.closing is none or not after.has_undecided_lines(id)
    })

    kept_all_decided = tx.keeps_rule("a grant isn't closed while a line is undecided", all_decided)
    proved require kept_all_decided

    // A closed grant's line can still be matched with a later report's.
    closed_lines_stay = lines.all_changes(before.lines, ((grant_id, _), was, now) => {
      before.grants.get(grant_id)?.closing is none
        or (was is some(old_line)
          and now is some(new_line)
          and new_line == Line { ..old_line, receipt: new_line.receipt })
    })

    closed_terms_stay = grants.all_changes(
      before.grants,
      (_, was, now) => was?.closing is none or was?.terms == now?.terms,
    )
    kept_closed = tx.keeps_rule(
      "a closed grant's award and lines don't change",
      closed_lines_stay and closed_terms_stay,
    )
    proved require kept_closed

    only_added = daybook.all_old_rows(before.daybook, _ => false)
    kept_daybook = tx.keeps_rule("nothing in a daybook is edited or removed", only_added)
    proved require kept_daybook

    // The limit on a receipt would mean nothing if a line could be filed under the wrong one.
    new_lines_filed =
      lines.all_changes(before.lines, (_, _, now) => { after.is_filed(now else return true) })

    old_lines_moved = links.all_changes(before.links, (wording, was, _) => {
      after.lines_on(was else wording).all(line => after.is_filed(line))
    })

    tx.guard_rule(
      "lines that match are filed under one receipt",
      new_lines_filed and old_lines_moved,
    )
  }

  // These are true of all the rows, and a new release tests them on those that it starts with.
  fn invariants(before: State, after: State, edit checks: saved_state.Checks) {
    State { lines, receipt_totals, .. } = after

    kept_receipt_totals = checks.keeps_rule(
      "a receipt's total is the sum of its accepted lines",
      after.receipts_add_up(before),
    )
    proved require kept_receipt_totals

    // This could be broken by a line that's accepted, or by a total that rises past an older line.
    lines_within_cost = lines.all_changes(before.lines, (_, _, now) => {
      line = now else return true
      not line.is_accepted() or after.accepted_against(line.receipt) <= line.expense.cost
    })

    totals_within_cost = receipt_totals.all_changes(before.receipt_totals, (receipt, was, now) => {
      (now else 0) <= (was else 0) or after.covers(receipt, now else 0)
    })

    kept_within_cost = checks.keeps_rule(
      "the amounts accepted against one receipt never exceed its cost",
      lines_within_cost and totals_within_cost,
    )
    proved require kept_within_cost

    kept_grant_totals = checks.keeps_rule(
      "a grant's total is the sum of its accepted lines",
      after.grants_add_up(before),
    )
    proved require kept_grant_totals
  }
}

fn State.is_filed(self, line: Line) -> Bool { line.receipt == @receipt_for(line.expense) }

fn State.receipts_add_up(self, before: State) -> Bool {
  @lines.totals_match(
    before.lines,
    key: line => line.receipt,
    amount: line => line.accepted().units,
    totals: @receipt_totals,
    totals_before: before.receipt_totals,
    total: total => total.units,
  )
}

fn State.grants_add_up(self, before: State) -> Bool {
  @lines.totals_match(
    before.lines,
    key: line => line.grant_id,
    amount: line => line.accepted().units,
    totals: @grants,
    totals_before: before.grants,
    total: grant => grant.accepted.units,
  )
}
