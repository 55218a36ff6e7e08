// Keeping a line from being accepted while another that's filed apart may be on the same receipt.
part of state

// The lines that share one of its index keys, which are all that could be alike.
fn State.candidates_for(self, line: Line) -> List<Line> {
  claim every other in result {
    any key: (Int, Int) { @lines.row(key) == some(other) }
  }

  claim every key: (Int, Int) {
    if @lines.row(key) is some(other) {
      if index_keys(other) returns (number, stem) {
        if number == likeness.bare_number(line.expense)
            or stem == likeness.cost_and_stem(line.expense) {
          result.has(other)
        }
      }
    }
  }

  (number, stem) = index_keys(line)
  by_number = @lines.all_with_key(it => it.bare_number, number).values()
  by_stem = @lines.all_with_key(it => it.cost_and_stem, stem).values()
  prove every key: (Int, Int) {
    if @lines.rows_with(it => it.bare_number, number).get(key) is some(other) {
      by_number.has(other)
    }
  }

  prove every key: (Int, Int) {
    if @lines.row(key) is some(other) {
      if index_keys(other) returns (its_number, _) {
        if its_number == number { @lines.rows_with(it => it.bare_number, number).has(key) }
      }
    }
  }

  prove every key: (Int, Int) {
    if @lines.row(key) is some(other) {
      if index_keys(other) returns (_, its_stem) {
        if its_stem == stem { @lines.rows_with(it => it.cost_and_stem, stem).has(key) }
      }
    }
  }

  by_number + by_stem
}

fn index_keys(line: Line) -> (Text, (Int, Text)) {
  (likeness.bare_number(line.expense), likeness.cost_and_stem(line.expense))
}

// Without this, a typing slip would be enough to have a receipt paid twice.
fn State.check_no_open_near_match(self, line: Line) {
  if @has_open_near_match(line) {
    fail calls.invalid(
      "Another line may be the same receipt. Say in the margin whether it is first."
    ).with_code("open_match")
  }
}

fn State.has_open_near_match(self, line: Line) -> Bool {
  // The rules and the code both count on this. It looks in two indexes, and misses no line.
  claim if result {
    any key: (Int, Int) {
      @lines.row(key) is some(other) and @is_open_near_match(line, other)
    }
  }

  claim if not result {
    every key: (Int, Int) {
      if @lines.row(key) is some(other) and index_keys(other) returns _ {
        if @is_open_near_match(line, other) returns is_open { not is_open }
      }
    }
  }

  @candidates_for(line).any(other => @is_open_near_match(line, other))
}

fn State.is_open_near_match(self, line: Line, other: Line) -> Bool {
  claim result
    == (other.receipt != line.receipt
      and other.status is :accepted(_) | :waiting | :queried
      and likeness.between(line, other) is not none
      and @told_apart.row(pair_key(line, other)) is none)
  claim if result { likeness.are_indexed_together(line, other) }

  other.receipt != line.receipt
    and other.is_standing()
    and likeness.between(line, other) is not none
    and not @told_apart.has(pair_key(line, other))
}
