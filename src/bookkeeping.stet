// Every change to the book is made here.
part of state

// ## Awards

pub fn State.add_grant(edit self, staff: Staff, terms: Terms, code: Text, now: Moment) -> Int {
  @last_grant_id += 1
  id = @last_grant_id
  @grants.insert(id, Grant { terms, awarded_at: now })
  @set_code(staff, id, code)
  id
}

pub fn State.set_terms(edit self, _staff: Staff, id: Int, terms: Terms) {
  grant = @find_grant(id)
  if terms.award < grant.accepted {
    fail calls.invalid(
      "The award can't be less than the {dollars(grant.accepted)} that's been accepted."
    )
  }

  @grants.put(id, Grant { ..grant, terms })
}

// The grant's old code stops working.
pub fn State.set_code(edit self, _staff: Staff, id: Int, code: Text) {
  _ = @find_grant(id)
  @grant_codes.put(id, Private(reviewers, code))
}

// ## Drafts

// Anyone who has a code can add lines, so this keeps them from filling the server.
const max_lines = 300

pub fn State.add_line(edit self, pass: Pass, expense: Expense) {
  var grant = @own_grant(pass)
  grant.check_is_draft()
  if @lines.count_under(pass.grant_id) >= max_lines {
    fail calls.invalid("A report can have up to {max_lines} lines. Please call the foundation.")
  }

  grant.last_line += 1
  if @lines.has((pass.grant_id, grant.last_line)) { panic("a line's number is never reused") }
  @grants.put(pass.grant_id, grant)
  @put_line(Line { grant_id: pass.grant_id, number: grant.last_line, expense })
}

pub fn State.redraft_line(edit self, pass: Pass, number: Int, expense: Expense) {
  @put_line(@own_line(pass, number).redrafted(expense))
}

pub fn State.remove_line(edit self, pass: Pass, number: Int) {
  removed = @own_line(pass, number)
  removed.check_is_draft()
  @lines.remove(removed.key())
}

pub fn State.send_report(edit self, pass: Pass, submission: Submission) {
  grant = @own_grant(pass)
  grant.check_is_draft()
  @grants.put(pass.grant_id, Grant { ..grant, submission })
  for draft in @own_lines(pass) { @put_line(@own_line(pass, draft.number).sent()) }
}

// ## The review

pub fn State.decide(
  edit self,
  _staff: Staff,
  grant_id: Int,
  number: Int,
  decision: Decision,
  words: Reason,
  now: Moment,
) {
  decided = @find_line(grant_id, number).decided(decision, words, now)
  if decided.is_accepted() { @check_no_open_match(decided) }
  @put_line(decided)
}

pub fn State.answer(
  edit self,
  pass: Pass,
  number: Int,
  expense: Expense?,
  words: Words,
  now: Moment,
) {
  @put_line(@own_line(pass, number).answered(expense, words, now))
}
