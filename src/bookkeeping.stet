// Every change to the book is made here.
part of state

// ## Awards

pub fn State.add_grant(edit self, staff: Staff, terms: Terms, code: Text, now: Moment) -> Int {
  @last_grant_id += 1
  id = @last_grant_id
  @grants.insert(id, Grant { terms, awarded_at: now })
  @set_code(staff, id, code)
  id
}

pub fn State.set_terms(edit self, _staff: Staff, id: Int, terms: Terms) {
  @grants.put(id, @find_grant(id).amended(terms))
}

// The grant's old code stops working.
pub fn State.set_code(edit self, _staff: Staff, id: Int, code: Text) {
  _ = @find_grant(id)
  @grant_codes.put(id, Private(reviewers, code))
}

// ## Drafts

// Anyone who has a code can add lines, so this keeps them from filling the server.
const max_lines = 300

pub fn State.add_line(edit self, pass: Pass, expense: Expense) {
  var grant = @own_grant(pass)
  grant.check_is_draft()
  if @lines.count_under(pass.grant_id) >= max_lines {
    fail calls.invalid("A report can have up to {max_lines} lines. Please call the foundation.")
  }

  grant.last_line += 1
  if @lines.has((pass.grant_id, grant.last_line)) { panic("a line's number is never reused") }
  @grants.put(pass.grant_id, grant)
  @put_line(Line { grant_id: pass.grant_id, number: grant.last_line, expense })
}

pub fn State.redraft_line(edit self, pass: Pass, number: Int, expense: Expense) {
  @own_grant(pass).check_is_open()
  @put_line(@own_line(pass, number).redrafted(expense))
}

pub fn State.remove_line(edit self, pass: Pass, number: Int) {
  @own_grant(pass).check_is_open()
  removed = @own_line(pass, number)
  removed.check_is_draft()
  @lines.remove(removed.key())
}

pub fn State.send_report(edit self, pass: Pass, submission: Submission) {
  grant = @own_grant(pass)
  grant.check_is_draft()
  @grants.put(pass.grant_id, Grant { ..grant, submission })
  for draft in @own_lines(pass) { @put_line(@own_line(pass, draft.number).sent()) }
}

// ## The review

pub fn State.decide(
  edit self,
  _staff: Staff,
  grant_id: Int,
  number: Int,
  decision: Decision,
  words: Reason,
  now: Moment,
) {
  @find_grant(grant_id).check_is_open()
  decided = @find_line(grant_id, number).decided(decision, words, now)
  if decided.is_accepted() { @check_no_open_match(decided) }
  @put_line(decided)
}

pub fn State.answer(
  edit self,
  pass: Pass,
  number: Int,
  expense: Expense?,
  words: Words,
  now: Moment,
) {
  @own_grant(pass).check_is_open()
  @put_line(@own_line(pass, number).answered(expense, words, now))
}

// ## Closing

pub fn State.close_grant(edit self, _staff: Staff, id: Int, now: Moment) {
  if @has_undecided_lines(id) {
    fail calls.invalid("Every line has to be decided before the grant is closed.")
  }

  @grants.put(id, @find_grant(id).closed(now))
}

pub fn State.set_repaid(edit self, _staff: Staff, id: Int, is_repaid: Bool) {
  @grants.put(id, @find_grant(id).with_repayment(is_repaid))
}

pub fn State.reopen_grant(edit self, _staff: Staff, id: Int) {
  @grants.put(id, @find_grant(id).reopened())
}

fn State.has_undecided_lines(self, id: Int) -> Bool {
  claim result == any key: (Int, Int) {
    key.0 == id and @lines.row(key) is some(line) and line.status is :waiting | :queried
  }

  @lines.all().under(id).values().any(line => line.is_undecided())
}
