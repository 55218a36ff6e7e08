// The rules on closing a grant, and on reopening it. Who may do each is in who_may.stet.
part of state

fn check_closing(before: State, after: State, edit tx: saved_state.Tx) {
  kept_all_decided = tx.keeps_rule(
    "a grant isn't closed while a line is undecided",
    closes_only_decided_grants(before, after),
  )
  proved require kept_all_decided

  kept_invited_open = tx.keeps_rule(
    "a grant isn't closed while an invitation is open",
    closes_nothing_invited(before, after),
  )
  proved require kept_invited_open

  kept_doubts = tx.keeps_rule(
    "a grant isn't closed while a receipt may have been paid twice",
    closes_nothing_in_doubt(before, after),
  )
  proved require kept_doubts

  kept_costs = tx.keeps_rule(
    "a grant isn't closed while one of its receipts has more accepted than its cost",
    closes_nothing_over_cost(before, after),
  )
  proved require kept_costs

  kept_closed = tx.keeps_rule(
    "a closed grant's award and lines don't change",
    leaves_closed_grants(before, after),
  )
  proved require kept_closed

  kept_repayments = tx.keeps_rule(
    "a grant isn't reopened while its money is marked as returned",
    reopens_nothing_repaid(before, after),
  )
  proved require kept_repayments
}

fn closes_only_decided_grants(before: State, after: State) -> Bool {
  after.grants.all_changes(before.grants, (id, was, now) => {
    was?.closing is not none or now?.closing is none or not after.has_undecided_lines(id)
  })
}

// Grant's type rules out a row that has both, and this rules out ending one to make the other.
fn closes_nothing_invited(before: State, after: State) -> Bool {
  after.grants.all_changes(before.grants, (_, was, now) => {
    (was?.invitation is none or now?.closing is none)
      and (was?.closing is none or now?.invitation is none)
  })
}

fn closes_nothing_in_doubt(before: State, after: State) -> Bool {
  after.grants.all_changes(before.grants, (id, was, now) => {
    was?.closing is not none or now?.closing is none or not after.may_have_paid_twice(id)
  })
}

fn closes_nothing_over_cost(before: State, after: State) -> Bool {
  after.grants.all_changes(before.grants, (id, was, now) => {
    was?.closing is not none or now?.closing is none or after.line_over_cost(id) is none
  })
}

// A closed grant's line can still be matched with a later report's, which changes its `receipt`.
fn leaves_closed_grants(before: State, after: State) -> Bool {
  same_lines = after.lines.all_changes(before.lines, ((grant_id, _), was, now) => {
    before.grants.get(grant_id)?.closing is none
      or (was is some(old_line)
        and now is some(new_line)
        and new_line == Line { ..old_line, receipt: new_line.receipt })
  })

  same_terms = after.grants.all_changes(
    before.grants,
    (_, was, now) => was?.closing is none or was?.terms == now?.terms,
  )
  same_lines and same_terms
}

// Closing it again would ask for the same money a second time.
fn reopens_nothing_repaid(before: State, after: State) -> Bool {
  after.grants.all_changes(
    before.grants,
    (_, was, now) => was?.closing?.is_repaid != true or now?.closing is not none,
  )
}
