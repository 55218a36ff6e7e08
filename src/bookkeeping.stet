// The changes that can be made to a grant and its lines. Each is recorded in the daybook, apart
// from the drafting of a report.
part of state

// ## Awards

pub fn State.add_grant(edit self, staff: Staff, terms: Terms, code: Text, now: Moment) -> Int {
  @last_grant_id += 1
  id = @last_grant_id
  @grants.insert(id, Grant { terms, awarded_at: now })
  @grant_codes.put(id, Private(reviewers, code))
  @record(id, staff.id, now, :awarded(terms.award))
  id
}

pub fn State.set_terms(edit self, staff: Staff, id: Int, terms: Terms, now: Moment) {
  grant = @find_grant(id)
  @grants.put(id, grant.amended(terms))
  if terms != grant.terms { @record(id, staff.id, now, :amended(grant.terms, terms)) }
}

pub fn State.replace_code(edit self, staff: Staff, id: Int, code: Text, now: Moment) {
  @grant_codes.put(id, Private(reviewers, code))
  @record(id, staff.id, now, :code_replaced)
}

// ## Drafts

// Anyone who has a code can add lines, so this keeps them from filling the server.
const max_lines = 300

pub fn State.add_line(edit self, pass: Pass, expense: Expense) {
  var grant = @own_grant(pass)
  grant.check_takes_lines()
  if @lines.count_under(pass.grant_id) >= max_lines {
    fail calls.invalid("A report can have up to {max_lines} lines. Please call the foundation.")
  }

  grant.last_line += 1
  if @lines.has((pass.grant_id, grant.last_line)) { panic("a line's number is never reused") }
  @grants.put(pass.grant_id, grant)
  @put_line(Line { grant_id: pass.grant_id, number: grant.last_line, expense })
}

pub fn State.redraft_line(edit self, pass: Pass, number: Int, expense: Expense) {
  @own_grant(pass).check_takes_lines()
  @put_line(@own_line(pass, number).redrafted(expense))
}

pub fn State.remove_line(edit self, pass: Pass, number: Int) {
  @own_grant(pass).check_takes_lines()
  removed = @own_line(pass, number)
  removed.check_is_draft()
  @lines.remove(removed.key())
}

pub fn State.send_report(edit self, pass: Pass, submission: Submission) {
  grant = @own_grant(pass)
  grant.check_is_draft()
  @send_drafts(pass, none)
  @grants.put(pass.grant_id, Grant { ..grant, submission })
  @record(pass.grant_id, none, submission.at, :sent)
}

fn State.send_drafts(edit self, pass: Pass, added: Addition?) {
  claim succeeds
  claim every key: (Int, Int) {
    if key.0 == pass.grant_id and (old @lines).row(key) is some(line) and line.status is :draft {
      @lines.row(key) is some(sent) and is_sent_from(sent, line, added)
    } else {
      identical(@lines.row(key), (old @lines).row(key))
    }
  }

  keys = @lines.keys_in(:under(pass.grant_id))
  for done, (_, number) in keys {
    invariant @keeps_within_cost(old self) and identical(@grants, old @grants)
    invariant identical(@receipt_totals, old @receipt_totals)
    invariant if (old self).is_all_filed() { @is_all_filed() }
    invariant every key: (Int, Int) {
      if keys[..done].has(key) and (old @lines).row(key) is some(line) and line.status is :draft {
        @lines.row(key) is some(sent) and is_sent_from(sent, line, added)
      } else {
        identical(@lines.row(key), (old @lines).row(key))
      }
    }

    own = @own_line(pass, number)
    if own.status is :draft { @put_line(own.sent(added)) }
  }
}

spec fn is_sent_from(sent: Line, draft: Line, added: Addition?) -> Bool {
  sent.revision == draft.revision + 1 and identical(sent, Line {
    ..draft,
    receipt: sent.receipt,
    status: :waiting,
    reason: "",
    revision: sent.revision,
    added,
  })
}

// ## More lines

pub fn State.invite_lines(
  edit self,
  staff: Staff,
  id: Int,
  message: Words,
  due: time.Date,
  now: Moment,
) {
  @grants.put(id, @find_grant(id).invited(message, due))
  @record(id, staff.id, now, :invited(message, due))
}

// Any unsent lines are kept for the next invitation.
pub fn State.withdraw_invitation(edit self, staff: Staff, id: Int, now: Moment) {
  @grants.put(id, Grant { ..@find_grant(id), invitation: none })
  @record(id, staff.id, now, :invitation_withdrawn)
}

pub fn State.send_more(edit self, pass: Pass, sender: Sender, now: Moment) {
  grant = @own_grant(pass)
  invitation = grant.open_invitation().number
  count = @own_lines(pass).count(line => line.status is :draft)
  @send_drafts(pass, Addition { invitation, at: now })
  follow_up = FollowUp { invitation, sender }
  @grants.put(pass.grant_id, Grant { ..grant, invitation: none, follow_up })
  @record(pass.grant_id, none, now, :sent_more(sender, count))
}

// ## The review

pub fn State.decide(
  edit self,
  staff: Staff,
  grant_id: Int,
  number: Int,
  decision: Decision,
  words: Reason,
  now: Moment,
) {
  @find_grant(grant_id).check_is_open()
  line = @find_line(grant_id, number)
  decided = line.decided(decision, @words_for(line, decision, words), now)
  @put_line(decided)
  if decided.is_accepted() { @check_no_open_near_match(@find_line(grant_id, number)) }
  @record(grant_id, staff.id, now, :line_became(number, decided.status))
}

// What the reviewer typed, unless that's blank and the line is cut short for want of room.
fn State.words_for(self, line: Line, decision: Decision, typed: Reason) -> Reason {
  :accept(amount) = decision else return typed
  if not typed.is_blank() or amount >= line.expense.claimed { return typed }

  // The grantee will read this, so it goes by only what their code opens.
  pass = Pass { grant_id: line.grant_id }
  shortfall.of(amount, line, @own_grant(pass), @own_lines(pass))?.reason() else typed
}

pub fn State.answer(
  edit self,
  pass: Pass,
  number: Int,
  expense: Expense?,
  words: Words,
  now: Moment,
) {
  @own_grant(pass).check_is_open()
  answered = @own_line(pass, number).answered(expense, words, now)
  @put_line(answered)
  @record(pass.grant_id, none, now, :line_became(number, answered.status))
}

// ## Closing

pub fn State.close_grant(edit self, staff: Staff, id: Int, now: Moment) {
  if @has_undecided_lines(id) {
    fail calls.invalid("Every line has to be decided before the grant is closed.")
  }

  closed = @find_grant(id).closed(now)
  if @may_have_paid_twice(id) {
    fail calls.invalid(
      "An accepted line may be on a receipt that's been accepted elsewhere. Answer its margin first."
    ).with_code("open_match")
  }

  if @line_over_cost(id) is some(line) {
    fail calls.invalid(
      "Line {line.number}'s receipt has more accepted against it than the lowest cost that's given for it."
    ).with_code("over_cost")
  }

  @grants.put(id, closed)
  @record(id, staff.id, now, :closed(closed.terms.award - closed.accepted))
}

pub fn State.set_repaid(edit self, staff: Staff, id: Int, is_repaid: Bool, now: Moment) {
  @grants.put(id, @find_grant(id).with_repayment(is_repaid))
  @record(id, staff.id, now, :repaid(is_repaid))
}

pub fn State.reopen_grant(edit self, staff: Staff, id: Int, now: Moment) {
  @grants.put(id, @find_grant(id).reopened())
  @record(id, staff.id, now, :reopened)
}

fn State.has_undecided_lines(self, id: Int) -> Bool {
  claim result == any key: (Int, Int) {
    key.0 == id and @lines.row(key) is some(line) and line.status is :waiting | :queried
  }

  @lines.all().under(id).values().any(line => line.is_undecided())
}

// The grant's first accepted line whose receipt has more accepted than its cost.
fn State.line_over_cost(self, id: Int) -> Line? {
  // The rules and the code both count on this.
  claim if result is some(line) { line.is_accepted() and @is_over_cost(line.receipt) }
  claim every key: (Int, Int) {
    if result is none and key.0 == id and @lines.row(key) is some(line) and line.is_accepted() {
      not @is_over_cost(line.receipt)
    }
  }

  copy @lines.all()
    .under(id)
    .values()
    .first_where(line => line.is_accepted() and @is_over_cost(line.receipt))
}

// ## The daybook

pub fn State.add_note(edit self, staff: Staff, id: Int, line: Int?, words: Words, now: Moment) {
  @record(id, staff.id, now, :note(line, words))
}

fn State.record(edit self, grant_id: Int, staff_id: Text?, at: Moment, event: Event) {
  _ = @find_grant(grant_id)
  key = (grant_id, @daybook.count_under(grant_id))
  @daybook.insert(key, Private(everyone_at_the_desk, Entry { staff_id, at, event }))
}
