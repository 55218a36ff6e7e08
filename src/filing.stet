// Which lines count as one receipt: those that are worded alike, and those that a reviewer has
// matched.
part of state

// A receipt goes by its wording's key, until that's matched with another.
fn State.receipt_for(self, expense: Expense) -> Text { @receipt_of(wording_key(expense)) }

fn State.receipt_of(self, key: Str) -> Text { @links.get(key) else key }

fn wording_key(expense: Expense) -> Text { Wording.of(expense).key() }

// Groups the lines that are worded alike, in the order that they're given.
pub fn by_wording(lines: [Line]) -> List<List<Line>> {
  var groups = Map<Text, List<Line>>()
  for line in lines {
    groups.get_or_insert(wording_key(line.expense), []).push(line)
  }

  groups.values()
}

// This includes a wording that no line has just now, since a later line may.
fn State.wordings_of(self, receipt: Str) -> List<Text> {
  claim every key in result { @receipt_of(key) == receipt }

  var keys = @links.all().keys().filter(key => @links.get(key) == receipt)
  if not @links.has(receipt) { keys.push(receipt) }
  keys
}

fn State.lines_worded(self, wording: Str) -> List<Line> {
  claim every key: (Int, Int) {
    if @lines.row(key) is some(line) and line.receipt == @receipt_of(wording) {
      if wording_key(line.expense) returns its_wording {
        its_wording != wording or result.has(line)
      }
    }
  }

  @lines_on(@receipt_of(wording)).filter(line => wording_key(line.expense) == wording)
}

// Makes two lines' receipts one.
pub fn State.match_lines(edit self, staff: Staff, first: Line, second: Line, now: Moment) {
  @check_fit_together(first.receipt, second.receipt)
  for key in @wordings_of(second.receipt) {
    invariant every other: Text {
      @receipt_of(other) == (old self).receipt_of(other)
        or (old self).receipt_of(other) == second.receipt
    }

    @links.put(key, first.receipt)
  }

  moving = @lines_on(second.receipt)
  prove every key: (Int, Int) {
    if @lines.row(key) is some(line) and line.receipt == second.receipt { moving.has(line) }
  }

  prove if (old self).is_all_filed() { @is_all_filed_but(moving) }
  @refile(moving)
  @record(first.grant_id, staff.id, now, :matched(first.number, second.grant_id, second.number))
}

fn State.check_fit_together(self, first: Str, second: Str) {
  together = receipt.tally(@lines_on(first) + @lines_on(second))
  if together.accepted > together.cost {
    fail calls.invalid(
      "As one receipt for {dollars(together.cost)}, it would have {dollars(together.accepted)} accepted against it. Reconsider one of its lines first."
    )
  }
}

// Takes a line out of its receipt, along with any other line that's worded the same.
pub fn State.unmatch(edit self, staff: Staff, line: Line, new_id: Str, now: Moment) {
  claim if succeeds and (old self).is_all_filed() { @has_refiled_only(old self, line) }

  wording = wording_key(line.expense)

  // The accepted lines go first, or an undecided one with a lower cost would leave them no room.
  moving = @lines_worded(wording).sorted_by(other => not other.is_accepted())
  @links.put(wording, new_id)
  prove if (old self).is_all_filed() { @is_all_filed_but(moving) }
  @refile(moving)
  @record(line.grant_id, staff.id, now, :match_undone(line.number))
}

// No line's decision has changed, and any that's worded differently from `leaver` is where it was.
spec fn State.has_refiled_only(self, start: State, leaver: Line) -> Bool {
  every key: (Int, Int) {
    @lines.row(key)?.unfiled() == start.lines.row(key)?.unfiled()
      and if start.lines.row(key) is some(line) and wording_key(line.expense) returns own {
        if wording_key(leaver.expense) returns leaving {
          own == leaving or @lines.row(key)?.receipt == line.receipt
        }
      }
  }
}

pub fn State.set_told_apart(
  edit self,
  staff: Staff,
  first: Line,
  second: Line,
  is_apart: Bool,
  now: Moment,
) {
  if is_apart {
    @told_apart.put(pair_key(first, second), true)
    @record(
      first.grant_id,
      staff.id,
      now,
      :told_apart(first.number, second.grant_id, second.number),
    )
  } else {
    @told_apart.remove(pair_key(first, second))
    @record(first.grant_id, staff.id, now, :match_undone(first.number))
  }
}

// Saves each line again, under the receipt that its wording now goes by.
fn State.refile(edit self, lines: [Line]) {
  for done, line in lines {
    invariant @keeps_within_cost(old self) and identical(@grants, old @grants)
    invariant every key: (Int, Int) {
      @lines.row(key)?.unfiled() == (old @lines).row(key)?.unfiled()
    }

    invariant if (old self).is_all_filed_but(lines) { @is_all_filed_but(lines[done..]) }

    @put_line(@find_line(line.grant_id, line.number))
  }
}

spec fn State.is_all_filed_but(self, left: [Line]) -> Bool {
  every key: (Int, Int) {
    if @lines.row(key) is some(line) {
      line.key() == key and (@has_right_receipt(line) or any other in left { other.key() == key })
    }
  }
}

// Each accepted line's receipt is within its cost, or else no worse off than it was.
spec fn State.keeps_within_cost(self, start: State) -> Bool {
  every key: (Int, Int) {
    if @lines.row(key) is some(line) and line.is_accepted() {
      @accepted_against(line.receipt) <= line.expense.cost
        or (start.lines.row(key) == some(line)
          and @accepted_against(line.receipt) <= start.accepted_against(line.receipt))
    }
  }
}

// A ruling is about the two wordings, so it also covers later reports that use them.
fn pair_key(first: Line, second: Line) -> (Text, Text) {
  pair_of(wording_key(first.expense), wording_key(second.expense))
}

fn pair_of(a: Str, b: Str) -> (Text, Text) {
  if a < b { (a, b) } else { (b, a) }
}
