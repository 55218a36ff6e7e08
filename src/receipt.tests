import ../share/money { Amount }
import ./line { Status, expense_of }

fn line_of(grant_id: Int, cost: Amount, claimed: Amount, status: Status) -> Line {
  Line { grant_id, number: 1, expense: expense_of("Hall", "7", cost, claimed), status }
}

test "a tally counts each line by its status" {
  lines = [
    line_of(1, 100, 50, :accepted(45)),
    line_of(2, 120, 40, :waiting),
    line_of(3, 100, 30, :queried),
    line_of(4, 20, 7, :disallowed),
    line_of(5, 10, 2, :withdrawn),
  ]

  expect tally(lines)
    == Tally { cost: 100, costs_differ: true, claimed: 127, accepted: 45, undecided: 70 }
  expect tally(lines).excess() == 15
  expect lines.map(line => room_for(line, lines)) == [100, 55, 55, 0, 0]
}

test "a receipt whose lines have all been turned down still has a cost" {
  expect tally([line_of(1, 100, 50, :disallowed), line_of(2, 90, 50, :withdrawn)]).cost == 90
}

test "a disallowed line's cost is remembered if it's lower than a standing line's" {
  turned_down: List<Line> = [
    line_of(2, 100, 5, :disallowed), line_of(3, 70, 5, :disallowed),
    line_of(4, 100, 5, :disallowed), line_of(5, 300, 5, :disallowed), line_of(6, 10, 5, :withdrawn),
  ]
  standing: List<Line> = [line_of(1, 300, 200, each(:accepted(200), :waiting, :queried))]
  expect disallowed_costs(standing + turned_down) == [70, 100]
  expect disallowed_costs(standing + turned_down + [line_of(7, 50, 5, :waiting)]) == [70, 100]
  expect disallowed_costs(turned_down) == []
}
