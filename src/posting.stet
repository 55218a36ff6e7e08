// Saving a line. Every line goes through `put_line`, which files it under its receipt, keeps the
// totals, and refuses an acceptance that there's no room for.
part of state

fn State.put_line(edit self, line: Line) {
  filed = Line { ..line, receipt: @receipt_for(line.expense) }
  prove @has_right_receipt(filed)
  was_accepted = @take_out(line.grant_id, line.number)
  if filed.is_accepted() { @check_room(filed) }
  @add_to_receipt(filed.receipt, filed.accepted())
  @add_to_grant(filed.grant_id, filed.accepted() - was_accepted)
  @lines.put(filed.key(), filed)
}

// Removes a line from the book and from its receipt's total. Returns what had been accepted on it.
fn State.take_out(edit self, grant_id: Int, number: Int) -> Money {
  if not @lines.has((grant_id, number)) { return 0 }
  previous = @find_line(grant_id, number)
  @add_to_receipt(previous.receipt, -previous.accepted())
  @lines.remove(previous.key())
  previous.accepted()
}

fn State.add_to_receipt(edit self, receipt: Str, change: Money) {
  if change != 0 {
    @receipt_totals.put(receipt, @accepted_against(receipt) + change)
  }
}

fn State.add_to_grant(edit self, id: Int, change: Money) {
  if change != 0 { @grants.put(id, @find_grant(id).with_more_accepted(change)) }
}

// `line` isn't in the book yet. Only an acceptance comes here, so a grantee never gets this
// refusal, which tells of other people's claims.
fn State.check_room(self, line: Line) {
  // The rules would all hold if every acceptance were refused, so this says exactly when one is.
  spec new_total = @accepted_against(line.receipt) + line.accepted()
  claim succeeds
    == (new_total <= line.expense.cost and not @has_cost_below(line.receipt, new_total))

  elsewhere = @accepted_against(line.receipt)
  total = elsewhere + line.accepted()
  if total > line.expense.cost or @has_cost_below(line.receipt, total) {
    cost = receipt.tally(@lines_on(line.receipt) + [line]).cost
    fail calls.invalid(
      "That's more than the receipt has left. It cost {dollars(cost)}, and {dollars(elsewhere)} of it has been accepted on other lines."
    ).with_code("over_cost")
  }
}

// No acceptance makes this true, but a lower cost that's sent or reconsidered afterwards can.
fn State.is_over_cost(self, receipt: Str) -> Bool {
  @has_cost_below(receipt, @accepted_against(receipt))
}

// Reports may disagree about what a receipt cost. Each counts until it's corrected or turned down.
fn State.has_cost_below(self, receipt: Str, total: Money) -> Bool {
  claim result == any key: (Int, Int) {
    @lines.row(key) is some(line)
      and line.receipt == receipt
      and line.status is :accepted(_) | :waiting | :queried
      and line.expense.cost < total
  }

  @lines_on(receipt).any(line => line.is_standing() and line.expense.cost < total)
}

fn State.lines_on(self, receipt: Str) -> List<Line> {
  @lines.all_with_key(it => it.receipt, receipt).values()
}

fn State.accepted_against(self, receipt: Str) -> Money { @receipt_totals.get(receipt) else 0 }
