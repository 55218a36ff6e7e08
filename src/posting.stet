// Saving a line. Every line goes through `put_line`, which files it under its receipt, keeps the
// totals, and refuses an acceptance that there's no room for.
part of state

fn State.put_line(edit self, line: Line) {
  filed = Line { ..line, receipt: @receipt_for(line.expense) }
  @take_out(line.key())
  if filed.is_accepted() { @check_room(filed) }
  @add_to_totals(filed, filed.accepted())
  @lines.put(filed.key(), filed)
}

fn State.take_out(edit self, key: (Int, Int)) {
  previous = @lines.get(key) else return
  @add_to_totals(previous, -previous.accepted())
  @lines.remove(key)
}

fn State.add_to_totals(edit self, line: Line, change: Money) {
  if change == 0 { return }
  @receipt_totals.put(line.receipt, @accepted_against(line.receipt) + change)
  grant = @find_grant(line.grant_id)
  @grants.put(line.grant_id, Grant { ..grant, accepted: grant.accepted + change })
}

// `line` isn't in the book yet. Only an acceptance comes here, so a grantee never gets these
// refusals, which tell of other people's claims.
fn State.check_room(self, line: Line) {
  // The rules would all hold if every acceptance were refused, so this says exactly when one is.
  spec total = @accepted_against(line.receipt) + line.accepted()
  claim succeeds
    == (total <= line.expense.cost
      and @is_within_standing_costs(line.receipt, total)
      and @grants.row(line.grant_id) is some(own)
      and own.accepted + line.accepted() <= own.terms.award)

  elsewhere = @accepted_against(line.receipt)
  cost = @lowest_cost(line.receipt, line.expense.cost)
  if elsewhere + line.accepted() > cost {
    fail calls.invalid(
      "That's more than the receipt has left. It cost {dollars(cost)}, and {dollars(elsewhere)} of it has been accepted on other lines."
    ).with_code("over_cost")
  }

  grant = @find_grant(line.grant_id)
  left = grant.terms.award - grant.accepted
  if line.accepted() > left {
    fail calls.invalid("That's more than the award has left, which is {dollars(left)}.")
  }
}

// Reports may disagree about what a receipt cost. The lowest cost counts, until its line is
// corrected, withdrawn or disallowed.
fn State.lowest_cost(self, receipt: Str, stated: Money) -> Money {
  var lowest = stated
  for other in @lines_on(receipt) {
    if other.is_standing() { lowest = min(lowest, other.expense.cost) }
  }

  lowest
}

spec fn State.is_within_standing_costs(self, receipt: Str, total: Money) -> Bool {
  every key: (Int, Int) {
    if @lines.row(key) is some(line)
        and line.receipt == receipt
        and line.status is :accepted(_) | :waiting | :queried {
      total <= line.expense.cost
    }
  }
}

// Whether `total` is within the cost that each of the receipt's accepted lines gives.
fn State.covers(self, receipt: Str, total: Money) -> Bool {
  claim result == every key: (Int, Int) {
    if @lines.row(key) is some(line) and line.receipt == receipt and line.is_accepted() {
      total <= line.expense.cost
    }
  }

  @lines_on(receipt).all(line => not line.is_accepted() or total <= line.expense.cost)
}

fn State.lines_on(self, receipt: Str) -> List<Line> {
  @lines.all_with_key(it => it.receipt, receipt).values()
}

fn State.accepted_against(self, receipt: Str) -> Money { @receipt_totals.get(receipt) else 0 }
