// These tests break each rule on purpose. The mutations never do, so nothing else would notice if
// one were weakened.
import time
import ../share/money { Amount }
import ../share/sender { Sender }
import ./line { Message, Status, expense_of }

fn terms_for(award: Amount) -> Terms {
  report_due = time.Date.of(2027, 4, 30) else panic("that's a date")
  Terms { grantee: "Choir", purpose: "Concert", award, report_due }
}

// Returns the rule that the edit breaks, or "" if there's none. A grantee's rank is an auditor's.
fn broken_rule(before: State, role: Role, make_edit: fn(edit State)) -> Text {
  var after = copy before, tx = saved_state.fake_tx("ann", Moment.epoch(), role.rank())
  make_edit(edit after)
  saved_state.run_rules(before, after, edit tx)
  if tx.broken_rule is some(rule) { "{rule.text()}" } else { "" }
}

// A choir has sent one line for $60 of a $100 receipt, against an award of $500.
fn book_with_line(status: Status) -> State {
  var book = State {}
  submission = Submission { sender: Sender { name: "Di", contact: "555-0100" }, at: Moment.epoch() }
  book.grants.put(1, Grant { terms: terms_for(500), awarded_at: Moment.epoch(), submission })
  book.grant_codes.put(1, Private(reviewers, Text("CHOIR")))
  book.put_line(choir_line(status))
  book
}

// The same as `broken_rule`, for a change that's made with a code.
fn broken_with_code(before: State, role: Role, code: Str, make_edit: fn(edit State)) -> Text {
  broken_rule(before, role, book => {
    _ = book.use_code(code)
    make_edit(edit book)
  })
}

fn choir_line(status: Status, number: Int = 1, claimed: Amount = 60) -> Line {
  Line { grant_id: 1, number, expense: expense_of("Hall", "7", 100, claimed), status }
}

fn next_step(line: Line, status: Status) -> Line {
  Line { ..line, status, revision: line.revision + 1 }
}

// The same line, one step later.
fn next_choir_line(status: Status, claimed: Amount = 60) -> Line {
  next_step(choir_line(:draft, claimed: claimed), status)
}

// Saves a line and its totals, without asking whether there's room for it.
fn force_line(edit book: State, line: Line) {
  filed = Line { ..line, receipt: book.receipt_for(line.expense) }
  book.add_to_grant(filed.grant_id, filed.accepted() - book.take_out(filed.grant_id, filed.number))
  book.add_to_receipt(filed.receipt, filed.accepted())
  book.lines.put(filed.key(), filed)
}

test "only a reviewer can set someone else's name" {
  expect broken_rule(State {}, :auditor, book => book.names.put("ann", "Ann")) == ""
  expect broken_rule(State {}, :reviewer, book => book.names.put("bo", "Bo")) == ""
  expect broken_rule(State {}, :auditor, book => book.names.put("bo", "Bo")) != ""
}

test "only a reviewer makes or changes an award" {
  grant = Grant { terms: terms_for(500), awarded_at: Moment.epoch() }
  expect broken_rule(State {}, :reviewer, book => book.grants.put(1, grant)) == ""
  expect broken_rule(State {}, :auditor, book => book.grants.put(1, grant))
    == "only a reviewer makes or changes an award"
}

test "only a reviewer issues a code" {
  code = Private(reviewers, Text("7KQM"))
  expect broken_rule(State {}, :reviewer, book => book.grant_codes.put(1, code)) == ""
  expect broken_rule(State {}, :auditor, book => book.grant_codes.put(1, code))
    == "only a reviewer issues a code"
}

const sent_lines_rule =
  "once a report is sent, only a queried line or an invited draft can be changed"

test "once a report is sent, only a queried line can be changed" {
  rule = sent_lines_rule
  corrected = next_choir_line(:waiting, claimed: 50)
  queried = book_with_line(:queried)
  expect broken_with_code(queried, :auditor, "CHOIR", book => book.put_line(corrected)) == ""

  sent = book_with_line(each(:draft, :waiting, :accepted(60), :disallowed, :withdrawn))
  expect broken_rule(sent, :admin, book => book.put_line(corrected)) == rule
  expect broken_rule(sent, :admin, book => book.put_line(choir_line(:waiting, number: 2))) == rule
  expect broken_rule(sent, :admin, book => book.lines.remove((1, 1))) == rule

  unsent = Grant { ..sent.find_grant(1), submission: none }
  expect broken_rule(sent, :admin, book => book.grants.put(1, unsent)) == rule
}

test "a line is a draft until its report is sent, and never after" {
  rule = "a line is a draft until its report is sent, and never after"
  expect broken_with_code(book_with_line(:queried), :auditor, "CHOIR", book => {
    book.put_line(next_choir_line(:draft))
  }) == rule

  var unsent = book_with_line(:draft)
  sent = unsent.find_grant(1)
  unsent.grants.put(1, Grant { ..sent, submission: none })
  expect broken_rule(unsent, :admin, book => book.put_line(next_choir_line(:waiting))) == rule
  expect broken_rule(unsent, :admin, book => book.grants.put(1, sent))
    == "a report is sent with all its lines"
  expect broken_rule(unsent, :admin, book => {
    book.put_line(next_choir_line(:waiting))
    book.grants.put(1, sent)
  }) == ""
}

test "a line's revision goes up whenever it changes" {
  waiting = book_with_line(:waiting)
  changed = each(choir_line(:disallowed), Line { ..choir_line(:waiting), reason: "Late" })
  expect broken_rule(waiting, :admin, book => book.put_line(changed))
    == "a line's revision goes up whenever it changes"
  expect broken_rule(waiting, :admin, book => book.put_line(next_step(changed, changed.status)))
    == ""
}

test "a line's questions and answers are only added to" {
  var before = book_with_line(:waiting)
  queried = before.find_line(1, 1).decided(:query, "Why?", Moment.epoch())
  before.put_line(queried)
  var answered = queried.answered(queried.expense, "Because", Moment.epoch())
  expect broken_with_code(before, :auditor, "CHOIR", book => book.put_line(answered)) == ""

  if each(true, false) {
    answered.messages.clear()
  } else {
    answered.messages[0].words = "Well done"
  }

  expect broken_with_code(before, :auditor, "CHOIR", book => book.put_line(answered))
    == "a line's questions and answers are only added to"
}

type ReportEdit = add_line | change_line | remove_line | change_grant | write_in_daybook

fn edit_pantry_report(edit book: State, kind: ReportEdit) {
  draft = book.find_line(2, 1)
  match kind {
    :add_line => book.put_line(Line { ..draft, number: 2 })
    :change_line => book.put_line(draft.redrafted(expense_of("Casino", "9", 5, 5)))
    :remove_line => book.lines.remove((2, 1))
    :change_grant => book.grants.put(2, Grant { ..book.find_grant(2), last_line: 9 })
    :write_in_daybook => book.record(2, none, Moment.epoch(), :sent)
  }
}

const own_report_rule =
  "a code changes only its own report, and without one only a reviewer changes any"

test "a code changes only its own report, whoever is signed in" {
  var before = book_with_line(:queried)
  before.grants.put(2, Grant { terms: terms_for(900), awarded_at: Moment.epoch() })
  before.grant_codes.put(2, Private(reviewers, Text("PANTRY")))
  before.put_line(Line { grant_id: 2, number: 1, expense: expense_of("Shop", "1", 5, 5) })
  (role, kind) = (each(Role.auditor, :admin), each(ReportEdit.all))
  expect broken_with_code(before, role, "PANTRY", book => edit_pantry_report(edit book, kind)) == ""
  expect broken_with_code(before, role, "CHOIR", book => edit_pantry_report(edit book, kind))
    == own_report_rule
  expect broken_with_code(before, role, "PANTRY", book => book.put_line(choir_line(:waiting)))
    == own_report_rule

  // The code that the last change used is no help to this one.
  _ = before.use_code("PANTRY")
  expect broken_rule(before, :auditor, book => edit_pantry_report(edit book, kind))
    == own_report_rule
}

test "a code doesn't change a total, or the next grant's number" {
  before = book_with_line(:queried)
  expect broken_with_code(before, :auditor, "CHOIR", book => book.receipt_totals.put("a", 0))
    == own_report_rule
  expect broken_with_code(before, :auditor, "CHOIR", book => { book.last_grant_id += 1 })
    == own_report_rule
}

test "only a reviewer decides a line" {
  decided = next_choir_line(each(:accepted(60), :disallowed, :queried))
  waiting = book_with_line(:waiting)
  expect broken_rule(waiting, :reviewer, book => book.put_line(decided)) == ""
  expect broken_rule(waiting, :auditor, book => book.put_line(decided))
    == "only a reviewer decides a line"
  expect broken_rule(
    book_with_line(:disallowed),
    :auditor,
    book => book.put_line(choir_line(:waiting)),
  ) == "only a reviewer decides a line"
}

test "the totals are the sums of the accepted lines" {
  accepted = book_with_line(:accepted(60))
  expect broken_rule(accepted, :admin, book => book.receipt_totals.clear())
    == "a receipt's total is the sum of its accepted lines"
  expect broken_rule(accepted, :admin, book => {
    _ = book.grants.update(1, it => { it.accepted = 0 })
  }) == "a grant's total is the sum of its accepted lines"
}

test "the amounts accepted against one receipt never exceed its cost" {
  // The second line gives a cost that's the same, higher or lower than the first's $100.
  (cost, room): (Amount, Amount) = each((100, 40), (300, 40), (90, 30))
  second = Line {
    grant_id: 1,
    number: 2,
    expense: expense_of("Hall", "7", cost, 60),
    status: :waiting,
  }

  var before = book_with_line(:accepted(60))
  before.put_line(second)

  expect broken_rule(
    before,
    :admin,
    book => force_line(edit book, next_step(second, :accepted(room))),
  ) == ""

  expect broken_rule(
    before,
    :admin,
    book => force_line(edit book, next_step(second, :accepted(room + 0.01))),
  ) == "the amounts accepted against one receipt never exceed its cost"
}

test "no acceptance takes a receipt over the cost that an undecided line gives" {
  status = each(Status.waiting, :queried, :disallowed, :withdrawn, :draft)
  var before = book_with_line(:waiting)
  before.put_line(Line { grant_id: 1, number: 2, expense: expense_of("Hall", "7", 50, 5), status })

  rule = "no acceptance takes a receipt over the cost that an undecided line gives"
  expect broken_rule(before, :admin, book => force_line(edit book, next_choir_line(:accepted(50))))
    == ""
  expect broken_rule(
    before,
    :admin,
    book => force_line(edit book, next_choir_line(:accepted(50.01))),
  ) == if status is :waiting | :queried { rule } else { "" }
}

test "no ruling or upgrade takes a receipt over its cost" {
  (cost, is_upgrade): (Amount, Bool) = (each(59.99, 60), each(false, true))
  other = Line {
    grant_id: 1,
    number: 2,
    expense: expense_of("Rooms", "9", cost, 5),
    status: :waiting,
  }

  var before = book_with_line(:accepted(60))
  before.put_line(other)

  expect broken_rule(before, :admin, book => {
    book.has_dated_keys = is_upgrade
    book.links.put(wording_key(other.expense), book.find_line(1, 1).receipt)
    book.put_line(other)
  }) == if cost < 60 { "no ruling or upgrade takes a receipt over its cost" } else { "" }
}

test "only a reviewer matches receipts" {
  rule = "only a reviewer matches receipts"
  expect broken_rule(State {}, :reviewer, book => book.links.put("a", "b")) == ""
  expect broken_rule(State {}, :auditor, book => book.links.put("a", "b")) == rule
  expect broken_rule(State {}, :auditor, book => book.told_apart.put(("a", "b"), true)) == rule
}

test "lines that match are filed under one receipt" {
  (rule, waiting) = ("lines that match are filed under one receipt", book_with_line(:waiting))
  misfiled = Line { ..choir_line(:waiting), receipt: "elsewhere" }
  expect broken_rule(waiting, :admin, book => book.lines.put((1, 1), misfiled)) == rule

  wording = Wording.of(misfiled.expense).key()
  expect broken_rule(waiting, :admin, book => book.links.put(wording, "elsewhere")) == rule
}

test "a line isn't accepted while it has a near match that nobody has ruled on" {
  rule = "a line isn't accepted while it has a near match that nobody has ruled on"

  // One is found by its number, and the other by its cost and how its supplier's name begins.
  (mine, theirs) = (
    expense_of("Hale", "2041", 100, 60),
    each(expense_of("Hale Printers", "INV-2041", 75, 5), expense_of("Hale", "2014", 100, 5)),
  )
  status = each(Status.waiting, :queried, :accepted(5), :disallowed, :withdrawn, :draft)
  (line, other) = (
    Line { grant_id: 1, number: 1, expense: mine, status: each(:waiting, :accepted(10)) },
    Line { grant_id: 2, number: 1, expense: theirs, status },
  )

  var before = book_with_line(:waiting)
  before.grants.put(2, Grant { terms: terms_for(900), awarded_at: Moment.epoch() })
  for saved in [line, other] { before.put_line(saved) }

  accepted = next_step(line, :accepted(60))
  is_compared = status is :waiting | :queried | :accepted(_)
  expect broken_rule(before, :admin, book => book.put_line(accepted))
    == if is_compared { rule } else { "" }

  before.told_apart.put(pair_key(other, line), true)
  expect broken_rule(before, :admin, book => book.put_line(accepted)) == ""
}

test "a release doesn't start on a line that's misfiled, or saved under another's key" {
  (rule, saved) = ("lines that match are filed under one receipt", book_with_line(:draft))
  line = saved.find_line(1, 1)
  expect broken_rule(State {}, :admin, book => book.lines.put((1, 1), line)) == ""
  expect broken_rule(State {}, :admin, book => book.lines.put((1, 2), line)) == rule
  expect broken_rule(State {}, :admin, book => book.lines.put((1, 1), line.unfiled())) == rule
}

test "the upgrade is made once, and only refiles" {
  (rule, before) = ("the upgrade is made once, and only refiles", book_with_line(:waiting))
  expect broken_rule(before, :auditor, book => { book.has_dated_keys = true }) == ""

  mistake = each(0..7)
  expect broken_rule(before, :admin, book => {
    book.has_dated_keys = true
    match mistake {
      0 => book.put_line(next_choir_line(:disallowed))
      1 => book.links.put(wording_key(choir_line(:waiting).expense), "elsewhere")
      2 => close(edit book)
      3 => book.names.put("ann", "Ann")
      4 => book.record(1, none, Moment.epoch(), :sent)
      5 => book.last_grant_id += 1
      else => book.grant_codes.remove(1)
    }
  }) == rule

  upgraded = State { ..before, has_dated_keys: true }
  expect broken_rule(upgraded, :admin, book => { book.has_dated_keys = false }) == rule
}

fn close(edit book: State) {
  book.grants.put(1, book.find_grant(1).closed(Moment.epoch()))
}

test "only a reviewer closes a grant, and only once its lines are decided" {
  decided = book_with_line(each(:accepted(60), :disallowed, :withdrawn))
  expect broken_rule(decided, :reviewer, book => close(edit book)) == ""
  expect broken_rule(decided, :auditor, book => close(edit book))
    == "only a reviewer closes a grant"
  expect broken_rule(book_with_line(each(:waiting, :queried)), :admin, book => close(edit book))
    == "a grant isn't closed while a line is undecided"
}

test "a grant isn't closed while a receipt may have been paid twice" {
  status = each(Status.accepted(5), :waiting, :queried, :disallowed)
  other = Line { grant_id: 2, number: 1, expense: expense_of("Hall rental", "7", 100, 5), status }
  var before = book_with_line(:accepted(60))
  before.grants.put(2, Grant { terms: terms_for(900), awarded_at: Moment.epoch() })
  before.put_line(other)

  rule = "a grant isn't closed while a receipt may have been paid twice"
  expect broken_rule(before, :admin, book => close(edit book))
    == if status is :accepted(_) { rule } else { "" }

  before.told_apart.put(pair_key(other, before.find_line(1, 1)), true)
  expect broken_rule(before, :admin, book => close(edit book)) == ""
}

test "a grant isn't closed while one of its receipts has more accepted than its cost" {
  status = each(Status.waiting, :queried, :disallowed, :withdrawn, :draft)
  (own_status, cost): (Status, Amount) = (each(:accepted(60), :disallowed), each(59.99, 60))
  var before = book_with_line(own_status)
  before.grants.put(2, Grant { terms: terms_for(900), awarded_at: Moment.epoch() })
  before.put_line(Line {
    grant_id: 2,
    number: 1,
    expense: expense_of("Hall", "7", cost, 5),
    status,
  })

  rule = "a grant isn't closed while one of its receipts has more accepted than its cost"
  is_over = own_status is :accepted(_) and status is :waiting | :queried and cost < 60
  expect broken_rule(before, :admin, book => close(edit book)) == if is_over { rule } else { "" }
}

test "only an admin reopens a grant, and until then its award and lines don't change" {
  var closed = book_with_line(:disallowed)
  close(edit closed)
  reopened = closed.find_grant(1).reopened()
  expect broken_rule(closed, :admin, book => book.grants.put(1, reopened)) == ""
  expect broken_rule(closed, :reviewer, book => book.grants.put(1, reopened))
    == "only an admin reopens a grant"

  rule = "a closed grant's award and lines don't change"
  raised = reopened.amended(terms_for(600)).closed(Moment.epoch())
  expect broken_rule(closed, :admin, book => book.grants.put(1, raised)) == rule
  expect broken_rule(closed, :admin, book => book.put_line(next_choir_line(:waiting))) == rule
}

test "a grant isn't reopened while its money is marked as returned" {
  var before = book_with_line(:disallowed)
  open = before.find_grant(1)
  before.grants.put(1, open.closed(Moment.epoch()).with_repayment(true))
  expect broken_rule(before, :admin, book => book.grants.put(1, open))
    == "a grant isn't reopened while its money is marked as returned"
}

test "nothing in a daybook is edited or removed" {
  var before = book_with_line(:waiting)
  before.record(1, "ann", Moment.epoch(), :sent)
  expect broken_rule(before, :admin, book => book.record(1, "ann", Moment.epoch(), :reopened)) == ""
  expect broken_rule(before, :admin, book => book.daybook.remove((1, 0)))
    == "nothing in a daybook is edited or removed"
}

// ## More lines

fn invite(edit book: State) {
  grant = book.find_grant(1)
  book.grants.put(1, grant.invited("Anything else?", grant.terms.report_due))
}

fn end_invitation(edit book: State) {
  book.grants.put(1, Grant { ..book.find_grant(1), invitation: none })
}

fn invited_book(status: Status) -> State {
  var book = book_with_line(status)
  invite(edit book)
  book
}

test "only a reviewer invites more lines, or withdraws an invitation" {
  rule = "only a reviewer invites more lines, or withdraws an invitation"
  (sent, invited) = (book_with_line(:waiting), invited_book(:waiting))
  expect broken_rule(sent, :reviewer, book => invite(edit book)) == ""
  expect broken_rule(invited, :reviewer, book => end_invitation(edit book)) == ""
  expect broken_with_code(sent, :auditor, "CHOIR", book => invite(edit book)) == rule
  expect broken_with_code(invited, :auditor, "CHOIR", book => end_invitation(edit book)) == rule
}

test "invitations are made one at a time, on a sent report, each under a new number" {
  rule = "invitations are made one at a time, on a sent report, each under a new number"
  var before = invited_book(:waiting)
  first = before.find_grant(1)
  ended = Grant { ..first, invitation: none }
  second = ended.invited("And now?", first.terms.report_due)
  (was, now) = each(
    (first, second),
    (ended, first),
    (ended, Grant { ..ended, last_invitation: 0 }),
    (ended, Grant { ..second, last_invitation: 1 }),
    (Grant { ..ended, submission: none }, second),
  )

  before.grants.put(1, was)
  expect broken_rule(before, :admin, book => book.grants.put(1, now)) == rule
}

fn answer_invitation(edit book: State) {
  follow_up = FollowUp { invitation: 1, sender: Sender { name: "Eve", contact: "555-0199" } }
  book.grants.put(1, Grant { ..book.find_grant(1), invitation: none, follow_up })
}

fn sent_under(invitation: Int) -> Line {
  Line { ..next_choir_line(:waiting), added: Addition { invitation, at: Moment.epoch() } }
}

test "a sent report's drafts are added, changed or removed only under an invitation" {
  (is_invited, change) = (each(true, false), each(0..3))
  before = if is_invited { invited_book(:draft) } else { book_with_line(:draft) }
  expect broken_with_code(before, :auditor, "CHOIR", book => match change {
    0 => book.put_line(choir_line(:draft, number: 2))
    1 => book.put_line(next_choir_line(:draft, claimed: 50))
    else => book.lines.remove((1, 1))
  }) == if is_invited { "" } else { sent_lines_rule }
}

test "an invitation never lets an earlier line change" {
  status = each(Status.waiting, :accepted(50), :disallowed, :withdrawn)
  invited = invited_book(status)
  expect broken_rule(invited, :admin, book => book.put_line(next_choir_line(status, claimed: 50)))
    == sent_lines_rule
  expect broken_rule(invited, :admin, book => book.lines.remove((1, 1))) == sent_lines_rule
}

test "making or ending an invitation changes no earlier line" {
  step = each(0..3)
  before = if step == 0 { book_with_line(:queried) } else { invited_book(:queried) }
  expect broken_rule(before, :admin, book => {
    book.put_line(next_choir_line(:waiting))
    match step {
      0 => invite(edit book)
      1 => end_invitation(edit book)
      else => answer_invitation(edit book)
    }
  }) == "making or ending an invitation changes no earlier line"
}

test "a line joins a sent report only in answer to its open invitation" {
  rule = "a line joins a sent report only in answer to its open invitation"
  invited = invited_book(:draft)
  (line, broken): (Line, Str) =
    each((sent_under(1), ""), (sent_under(2), rule), (next_choir_line(:waiting), rule))
  expect broken_with_code(invited, :auditor, "CHOIR", book => {
    book.put_line(line)
    answer_invitation(edit book)
  }) == broken

  is_withdrawn = each(true, false)
  expect broken_rule(invited, :admin, book => {
    book.put_line(sent_under(1))
    if is_withdrawn { end_invitation(edit book) }
  }) == rule

  // A line that came with the report can't be marked as a later one.
  expect broken_rule(invited_book(:queried), :admin, book => book.put_line(sent_under(1))) == rule
  var unsent = book_with_line(:draft)
  sent = unsent.find_grant(1)
  unsent.grants.put(1, Grant { ..sent, submission: none })
  expect broken_rule(unsent, :admin, book => {
    book.put_line(sent_under(1))
    book.grants.put(1, sent)
  }) == rule
}

test "new lines are sent together, and only a withdrawal leaves one unsent" {
  invited = invited_book(:draft)
  expect broken_rule(invited, :admin, book => end_invitation(edit book)) == ""
  expect broken_with_code(invited, :auditor, "CHOIR", book => answer_invitation(edit book))
    == "a report is sent with all its lines"
}

test "a grant isn't closed while an invitation is open" {
  rule = "a grant isn't closed while an invitation is open"
  var before = invited_book(:disallowed)
  invited = before.find_grant(1)
  expect broken_rule(before, :admin, book => {
    end_invitation(edit book)
    close(edit book)
  }) == rule

  before = book_with_line(:disallowed)
  close(edit before)
  expect broken_rule(before, :admin, book => book.grants.put(1, invited)) == rule
}

// ## The upgrade

// Three that had one key, another date, a number, and another spelling of the first.
const numbers: [Str] = ["1/12/2027", "11/2/2027", "1122027", "Jan 12, 2027", "231", "1-12-2027"]

type Position = Int where 0 <= it < 6
type Cost = Int where 1 <= it <= 4

// A line that the last release saved. `first_number` is what it said before it was corrected.
data OldLine { number: Position, first_number: Position?, cost: Cost, stage: OldStage }
type OldStage = draft | waiting | accepted | accepted_and_closed | disallowed
type OldRuling = same | different | unmatched

fn hall(number: Position, cost: Cost = 1) -> Expense {
  expense_of("Hall", numbers[number], Money.units(cost), 0.01)
}

fn old_key_of(number: Position) -> Text { Wording.of(hall(number)).old_key() }

// Every number that a sent line has had, which are all that could have been ruled on.
fn numbers_sent(lines: [OldLine]) -> List<Position> {
  sent = lines.filter(line => line.stage is not :draft)
  sent.map(line => line.number) + sent.filter_map(line => line.first_number)
}

fn old_book(lines: [OldLine], rulings: [(OldRuling, Position, Position)]) -> State {
  var book = State {}
  for i, (ruling, first, second) in rulings {
    if not [first, second].all(number => numbers_sent(lines).has(number)) { continue }
    (a, b) = (old_key_of(first), old_key_of(second))
    (kept, merged) = (book.receipt_of(a), book.receipt_of(b))
    match ruling {
      :unmatched => book.links.put(a, "id {i}")
      _ if kept == merged => continue
      :same => for key in book.wordings_of(merged) { book.links.put(key, kept) }
      :different => book.told_apart.put(pair_of(a, b), true)
    }
  }

  for id, line in lines { add_old_line(edit book, id, line) }
  book
}

// Each has a grant of its own. As in that release, only an accepted line's cost is a sure limit.
fn add_old_line(edit book: State, id: Int, old_line: OldLine) {
  OldLine { number, first_number, cost, stage } = old_line
  (expense, receipt) = (hall(number, cost), book.receipt_of(old_key_of(number)))
  total = book.accepted_against(receipt) + 0.01
  status: Status = match stage {
    :draft => :draft
    :disallowed => :disallowed
    :waiting => :waiting
    _ if total <= expense.cost and book.covers(receipt, total) => :accepted(0.01)
    else => :waiting
  }

  var line = Line { grant_id: id, number: 1, expense, receipt, status }
  if first_number is some(first) and status is not :draft {
    line.messages = [
      Message { speaker: :grantee, words: "Oh", at: Moment.epoch(), replaced: hall(first) },
    ]
  }

  grant = Grant { terms: terms_for(500), awarded_at: Moment.epoch(), accepted: line.accepted() }
  is_closed = stage is :accepted_and_closed and line.is_accepted()
  book.grants.put(id, if is_closed { grant.closed(Moment.epoch()) } else { grant })
  book.add_to_receipt(receipt, line.accepted())
  book.lines.put(line.key(), line)
}

test "the upgrade keeps every decision and ruling, and parts the days that nobody has matched" (
  lines: [OldLine; 6],
  rulings: [(OldRuling, Position, Position); 3],
) {
  before = old_book(lines, rulings)
  expect before.awaits_upgrade()
  expect broken_rule(before, :auditor, book => book.add_dates_to_keys()) == ""

  var after = copy before
  after.add_dates_to_keys()
  for (key, line) in before.lines.all().to_list() {
    refiled = after.find_line(key.0, key.1)
    expect before.is_over_cost(line.receipt) or not after.is_over_cost(refiled.receipt)
  }

  // This asks where a later line would be filed, whether or not any has that number now.
  sent = numbers_sent(lines)
  for a in 0..numbers.size {
    for b in 0..numbers.size {
      (first, second) = (wording_key(hall(a)), wording_key(hall(b)))
      were_sent = [first, second].all(key => sent.any(number => wording_key(hall(number)) == key))
      receipt = before.receipt_of(old_key_of(a))
      is_matched = were_sent
        and receipt == before.receipt_of(old_key_of(b))
        and sent.any(
          c => old_key_of(c) != old_key_of(a) and before.receipt_of(old_key_of(c)) == receipt
        )
      expect (after.receipt_of(first) == after.receipt_of(second))
        == (first == second or is_matched)
      expect after.told_apart.has(pair_of(first, second))
        == (were_sent and before.told_apart.has(pair_of(old_key_of(a), old_key_of(b))))
    }
  }
}
