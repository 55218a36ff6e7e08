// The upgrade, on generated books that are saved as they were before a key had its date.
import ./line { Message, Status, expense_of }
import ./state { broken_rule, terms_for }

// Three that had one key, another date, a number, and another spelling of the first.
const numbers: [Str] = ["1/12/2027", "11/2/2027", "1122027", "Jan 12, 2027", "231", "1-12-2027"]

type Position = Int where 0 <= it < 6
type Cost = Int where 1 <= it <= 4

// A line as it was saved then. `first_number` is what it said before it was corrected.
data OldLine { number: Position, first_number: Position?, cost: Cost, stage: OldStage }
type OldStage = draft | waiting | accepted | accepted_and_closed | disallowed
type OldRuling = same | different | unmatched

fn hall(number: Position, cost: Cost = 1) -> Expense {
  expense_of("Hall", numbers[number], Money.units(cost), 0.01)
}

fn old_key_of(number: Position) -> Text { Wording.of(hall(number)).old_key() }

// Every number that a sent line has had, which are all that could have been ruled on.
fn numbers_sent(lines: [OldLine]) -> List<Position> {
  sent = lines.filter(line => line.stage is not :draft)
  sent.map(line => line.number) + sent.filter_map(line => line.first_number)
}

fn old_book(lines: [OldLine], rulings: [(OldRuling, Position, Position)]) -> State {
  var book = State {}
  for i, (ruling, first, second) in rulings {
    if not [first, second].all(number => numbers_sent(lines).has(number)) { continue }
    (a, b) = (old_key_of(first), old_key_of(second))
    (kept, merged) = (book.receipt_of(a), book.receipt_of(b))
    match ruling {
      :unmatched => book.links.put(a, "id {i}")
      _ if kept == merged => continue
      :same => for key in book.wordings_of(merged) { book.links.put(key, kept) }
      :different => book.told_apart.put(pair_of(a, b), true)
    }
  }

  for id, line in lines { add_old_line(edit book, id, line) }
  book
}

// Each has a grant of its own. As it was then, only an accepted line's cost is a sure limit.
fn add_old_line(edit book: State, id: Int, old_line: OldLine) {
  OldLine { number, first_number, cost, stage } = old_line
  (expense, receipt) = (hall(number, cost), book.receipt_of(old_key_of(number)))
  total = book.accepted_against(receipt) + 0.01
  status: Status = match stage {
    :draft => :draft
    :disallowed => :disallowed
    :waiting => :waiting
    _ if total <= expense.cost and book.covers(receipt, total) => :accepted(0.01)
    else => :waiting
  }

  var line = Line { grant_id: id, number: 1, expense, receipt, status }
  if first_number is some(first) and status is not :draft {
    line.messages = [
      Message { speaker: :grantee, words: "Oh", at: Moment.epoch(), replaced: hall(first) },
    ]
  }

  grant = Grant { terms: terms_for(500), awarded_at: Moment.epoch(), accepted: line.accepted() }
  is_closed = stage is :accepted_and_closed and line.is_accepted()
  book.grants.put(id, if is_closed { grant.closed(Moment.epoch()) } else { grant })
  book.add_to_receipt(receipt, line.accepted())
  book.lines.put(line.key(), line)
}

test "the upgrade keeps every decision and ruling, and parts the days that nobody has matched" (
  lines: [OldLine; 6],
  rulings: [(OldRuling, Position, Position); 3],
) {
  before = old_book(lines, rulings)
  expect before.awaits_upgrade()
  expect broken_rule(before, :auditor, book => book.add_dates_to_keys()) == ""

  var after = copy before
  after.add_dates_to_keys()
  for (key, line) in before.lines.all().to_list() {
    refiled = after.find_line(key.0, key.1)
    expect before.is_over_cost(line.receipt) or not after.is_over_cost(refiled.receipt)
  }

  // This asks where a later line would be filed, whether or not any has that number now.
  sent = numbers_sent(lines)
  for a in 0..numbers.size {
    for b in 0..numbers.size {
      (first, second) = (wording_key(hall(a)), wording_key(hall(b)))
      were_sent = [first, second].all(key => sent.any(number => wording_key(hall(number)) == key))
      receipt = before.receipt_of(old_key_of(a))
      is_matched = were_sent
        and receipt == before.receipt_of(old_key_of(b))
        and sent.any(
          c => old_key_of(c) != old_key_of(a) and before.receipt_of(old_key_of(c)) == receipt
        )
      expect (after.receipt_of(first) == after.receipt_of(second))
        == (first == second or is_matched)
      expect after.told_apart.has(pair_of(first, second))
        == (were_sent and before.told_apart.has(pair_of(old_key_of(a), old_key_of(b))))
    }
  }
}
