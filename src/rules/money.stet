// The rules on totals, and on how much is accepted against a receipt.
part of state

// ## True of all the rows
// `State.invariants` lists these rules.

fn receipts_add_up(before: State, after: State) -> Bool {
  after.lines.totals_match(
    before.lines,
    key: line => line.receipt,
    amount: line => line.accepted().units,
    totals: after.receipt_totals,
    totals_before: before.receipt_totals,
    total: total => total.units,
  )
}

// This could be broken by a line that's accepted, or by a total that rises past an older line's
// cost.
fn stays_within_cost(before: State, after: State) -> Bool {
  new_lines_fit = after.lines.all_changes(before.lines, (_, _, now) => {
    line = now else return true
    not line.is_accepted() or after.accepted_against(line.receipt) <= line.expense.cost
  })

  new_totals_fit = after.receipt_totals.all_changes(before.receipt_totals, (receipt, was, now) => {
    (now else 0) <= (was else 0) or after.covers(receipt, now else 0)
  })

  new_lines_fit and new_totals_fit
}

// Whether `total` is within the cost that each of the receipt's accepted lines gives.
fn State.covers(self, receipt: Str, total: Money) -> Bool {
  claim result == every key: (Int, Int) {
    if @lines.row(key) is some(line) and line.receipt == receipt and line.is_accepted() {
      total <= line.expense.cost
    }
  }

  @lines_on(receipt).all(line => not line.is_accepted() or total <= line.expense.cost)
}

fn grants_add_up(before: State, after: State) -> Bool {
  after.lines.totals_match(
    before.lines,
    key: line => line.grant_id,
    amount: line => line.accepted().units,
    totals: after.grants,
    totals_before: before.grants,
    total: grant => grant.accepted.units,
  )
}

// ## Accepting a line

fn check_acceptances(before: State, after: State, edit tx: saved_state.Tx) {
  kept_lowest_cost = tx.keeps_rule(
    "no acceptance takes a receipt over the cost that an undecided line gives",
    accepts_within_undecided_costs(before, after),
  )
  proved require kept_lowest_cost
}

// This isn't true of all the rows, as `stays_within_cost` is, since a lower cost may come later.
fn accepts_within_undecided_costs(before: State, after: State) -> Bool {
  after.lines.all_changes(before.lines, (_, was, now) => {
    line = now else return true
    not line.is_accepted() or was?.status == line.status or after.fits_undecided_costs(line.receipt)
  })
}

fn State.fits_undecided_costs(self, receipt: Str) -> Bool {
  claim result == every key: (Int, Int) {
    if @lines.row(key) is some(line)
        and line.receipt == receipt
        and line.status is :waiting | :queried {
      @accepted_against(receipt) <= line.expense.cost
    }
  }

  total = @accepted_against(receipt)
  @lines_on(receipt).all(line => not line.is_undecided() or total <= line.expense.cost)
}

// ## Moving a line to another receipt

fn check_refiled_costs(before: State, after: State, edit tx: saved_state.Tx) {
  tx.guard_rule(
    "no ruling or upgrade takes a receipt over its cost",
    refiles_within_cost(before, after),
  )
}

// A line that's only refiled may be on a receipt that's over its cost just if it was already.
fn refiles_within_cost(before: State, after: State) -> Bool {
  after.lines.all_changes(before.lines, (_, was, now) => {
    (some(old_line), some(new_line)) = (was, now) else return true
    new_line.revision != old_line.revision
      or not after.is_over_cost(new_line.receipt)
      or before.is_over_cost(old_line.receipt)
  })
}
