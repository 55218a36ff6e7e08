// The rule that every line is filed under the receipt that its wording goes by.
part of state

fn check_filing(before: State, after: State, edit checks: saved_state.Checks) {
  checks.guard_rule(
    "lines that match are filed under one receipt",
    files_rightly(before, after) or after.awaits_upgrade(),
  )
}

// The limit on a receipt would mean nothing if a line could be filed under the wrong one.
fn files_rightly(before: State, after: State) -> Bool {
  // A start has an empty `before`, so every line is filed rightly before the first change.
  claim if result and before.lines.size() == 0 { after.is_all_filed() }

  if before.lines.size() == 0 { return after.is_each_line_filed() }

  new_lines_filed =
    after.lines.all_changes(before.lines, (_, _, now) => after.is_filed(now else return true))
  old_lines_moved = after.links.all_changes(before.links, (wording, was, _) => {
    after.lines_on(was else wording).all(line => after.is_filed(line))
  })

  new_lines_filed and old_lines_moved
}

fn State.is_each_line_filed(self) -> Bool {
  claim if result { @is_all_filed() }

  @lines.all().to_list().all(((key, line)) => line.key() == key and @is_filed(line))
}

fn State.is_filed(self, line: Line) -> Bool {
  claim if result { @has_right_receipt(line) }

  line.receipt == @receipt_for(line.expense)
}

spec fn State.is_all_filed(self) -> Bool {
  every key: (Int, Int) {
    if @lines.row(key) is some(line) { line.key() == key and @has_right_receipt(line) }
  }
}

spec fn State.has_right_receipt(self, line: Line) -> Bool {
  if wording_key(line.expense) returns wording { line.receipt == @receipt_of(wording) }
}

pub proof fn an_empty_book_is_all_filed() { claim State {}.is_all_filed() }

// Nobody can have a receipt paid twice by giving it another cost, share or description, or by
// claiming it from another grant.
pub fn one_receipt_is_filed_once(db: State, first: (Int, Int), second: (Int, Int)) -> Bool
    fails nothing {
  proved require db.is_all_filed()
  claim result

  (some(a), some(b)) = (db.lines.get(first), db.lines.get(second)) else return true
  if a.expense.supplier != b.expense.supplier { return true }
  if a.expense.receipt_number != b.expense.receipt_number { return true }
  wording_key(a.expense) == wording_key(b.expense) and a.receipt == b.receipt
}
