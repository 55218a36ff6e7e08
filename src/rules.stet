// What has to be true after every change, whichever mutation made it. If a rule is broken, nothing
// is saved. Each `proved require` has `stet prove` show that no mutation tries to break that rule.
//
// The rules about one row are on its type: Grant has the sum that must balance at closing, and Line
// and Expense have the limits on a claim.
part of state

pub State is saved_state.Stored {
  keeps_members = true
  keeps_jobs = true
  staff_role = Role.reviewer.rank()  // The lowest rank for an export that takes `Staff`.

  fn rules(before: State, after: State, edit tx: saved_state.Tx) {
    // A new table won't compile until it's listed here, as a reminder to give it a rule.
    State {
      names,
      grants: _,
      last_grant_id: _,
      grant_codes: _,
      lines: _,
      receipt_totals: _,
      links: _,
      told_apart: _,
      has_dated_keys,
      daybook,
      last_code_used,
    } = after

    tx.guard_rule(
      "no ruling or upgrade takes a receipt over its cost",
      refiles_within_cost(before, after),
    )

    // No reviewer makes the upgrade, so it has a rule of its own, which allows very little.
    if has_dated_keys != before.has_dated_keys {
      tx.guard_rule("the upgrade is made once, and only refiles", is_upgrade(before, after))
      return
    }

    (is_reviewer, is_admin) = (tx.role >= Role.reviewer.rank(), tx.role >= Role.admin.rank())

    only_own_name = names.all_changes(before.names, (member_id, _, _) => member_id == tx.user_id)
    tx.guard_rule("only a reviewer can set someone else's name", is_reviewer or only_own_name)

    kept_terms = tx.keeps_rule(
      "only a reviewer makes or changes an award",
      is_reviewer or has_same_terms(before, after),
    )
    proved require kept_terms

    kept_codes =
      tx.keeps_rule("only a reviewer issues a code", is_reviewer or has_same_codes(before, after))
    proved require kept_codes

    kept_decisions = tx.keeps_rule(
      "only a reviewer decides a line",
      is_reviewer or has_same_decisions(before, after),
    )
    proved require kept_decisions

    kept_rulings = tx.keeps_rule(
      "only a reviewer matches receipts",
      is_reviewer or has_same_rulings(before, after),
    )
    proved require kept_rulings

    kept_closings = tx.keeps_rule(
      "only a reviewer closes a grant",
      is_reviewer or has_same_closings(before, after),
    )
    proved require kept_closings

    kept_inviters = tx.keeps_rule(
      "only a reviewer invites more lines, or withdraws an invitation",
      is_reviewer or only_answers_invitations(before, after),
    )
    proved require kept_inviters

    kept_reopenings =
      tx.keeps_rule("only an admin reopens a grant", is_admin or reopens_nothing(before, after))
    proved require kept_reopenings

    kept_repayments = tx.keeps_rule(
      "a grant isn't reopened while its money is marked as returned",
      reopens_nothing_repaid(before, after),
    )
    proved require kept_repayments

    // This holds a reviewer too, if they've opened a report by its code.
    has_used_code = last_code_used.count != before.last_code_used.count
    own_grant = if has_used_code {
      before.grant_opened_by(last_code_used.fingerprint)
    } else {
      none
    }

    kept_own_report = tx.keeps_rule(
      "a code changes only its own report, and without one only a reviewer changes any",
      (is_reviewer and not has_used_code) or changes_no_other_grant(before, after, own_grant),
    )
    proved require kept_own_report

    kept_sent_lines = tx.keeps_rule(
      "once a report is sent, only a queried line or an invited draft can be changed",
      rewrites_only_open_lines(before, after),
    )
    proved require kept_sent_lines

    kept_joining = tx.keeps_rule(
      "a line joins a sent report only in answer to its open invitation",
      joins_only_when_invited(before, after),
    )
    proved require kept_joining

    kept_earlier_lines = tx.keeps_rule(
      "making or ending an invitation changes no earlier line",
      invitations_leave_sent_lines(before, after),
    )
    proved require kept_earlier_lines

    kept_drafts = tx.keeps_rule(
      "a line is a draft until its report is sent, and never after",
      keeps_drafts_until_sent(before, after),
    )
    proved require kept_drafts

    tx.guard_rule("a report is sent with all its lines", sends_whole_reports(before, after))

    kept_invitations = tx.keeps_rule(
      "invitations are made one at a time, on a sent report, each under a new number",
      invites_in_turn(before, after),
    )
    proved require kept_invitations

    kept_revisions = tx.keeps_rule(
      "a line's revision goes up whenever it changes",
      counts_revisions(before, after),
    )
    proved require kept_revisions

    kept_messages = tx.keeps_rule(
      "a line's questions and answers are only added to",
      keeps_messages(before, after),
    )
    proved require kept_messages

    kept_matches = tx.keeps_rule(
      "a line isn't accepted while it has a near match that nobody has ruled on",
      accepts_no_open_near_match(before, after),
    )
    proved require kept_matches

    kept_lowest_cost = tx.keeps_rule(
      "no acceptance takes a receipt over the cost that an undecided line gives",
      accepts_within_undecided_costs(before, after),
    )
    proved require kept_lowest_cost

    kept_all_decided = tx.keeps_rule(
      "a grant isn't closed while a line is undecided",
      closes_only_decided_grants(before, after),
    )
    proved require kept_all_decided

    kept_invited_open = tx.keeps_rule(
      "a grant isn't closed while an invitation is open",
      closes_nothing_invited(before, after),
    )
    proved require kept_invited_open

    kept_doubts = tx.keeps_rule(
      "a grant isn't closed while a receipt may have been paid twice",
      closes_nothing_in_doubt(before, after),
    )
    proved require kept_doubts

    kept_costs = tx.keeps_rule(
      "a grant isn't closed while one of its receipts has more accepted than its cost",
      closes_nothing_over_cost(before, after),
    )
    proved require kept_costs

    kept_closed = tx.keeps_rule(
      "a closed grant's award and lines don't change",
      leaves_closed_grants(before, after),
    )
    proved require kept_closed

    only_added = daybook.all_old_rows(before.daybook, _ => false)
    kept_daybook = tx.keeps_rule("nothing in a daybook is edited or removed", only_added)
    proved require kept_daybook

    // `invariants` checks this at a start, and for a change that skips its proof.
    if not tx.skips_proof {
      proved require if before.is_all_filed() { after.is_all_filed() }
    }
  }

  // These are true of all the rows, and a new release tests them on those that it starts with.
  fn invariants(before: State, after: State, edit checks: saved_state.Checks) {
    kept_receipt_totals = checks.keeps_rule(
      "a receipt's total is the sum of its accepted lines",
      receipts_add_up(before, after),
    )
    proved require kept_receipt_totals

    kept_within_cost = checks.keeps_rule(
      "the amounts accepted against one receipt never exceed its cost",
      stays_within_cost(before, after),
    )
    proved require kept_within_cost

    kept_grant_totals = checks.keeps_rule(
      "a grant's total is the sum of its accepted lines",
      grants_add_up(before, after),
    )
    proved require kept_grant_totals

    checks.guard_rule(
      "lines that match are filed under one receipt",
      files_rightly(before, after) or after.awaits_upgrade(),
    )
  }
}

// ## The money

fn receipts_add_up(before: State, after: State) -> Bool {
  after.lines.totals_match(
    before.lines,
    key: line => line.receipt,
    amount: line => line.accepted().units,
    totals: after.receipt_totals,
    totals_before: before.receipt_totals,
    total: total => total.units,
  )
}

fn grants_add_up(before: State, after: State) -> Bool {
  after.lines.totals_match(
    before.lines,
    key: line => line.grant_id,
    amount: line => line.accepted().units,
    totals: after.grants,
    totals_before: before.grants,
    total: grant => grant.accepted.units,
  )
}

// This could be broken by a line that's accepted, or by a total that rises past an older line's
// cost.
fn stays_within_cost(before: State, after: State) -> Bool {
  new_lines_fit = after.lines.all_changes(before.lines, (_, _, now) => {
    line = now else return true
    not line.is_accepted() or after.accepted_against(line.receipt) <= line.expense.cost
  })

  new_totals_fit = after.receipt_totals.all_changes(before.receipt_totals, (receipt, was, now) => {
    (now else 0) <= (was else 0) or after.covers(receipt, now else 0)
  })

  new_lines_fit and new_totals_fit
}

// Whether `total` is within the cost that each of the receipt's accepted lines gives.
fn State.covers(self, receipt: Str, total: Money) -> Bool {
  claim result == every key: (Int, Int) {
    if @lines.row(key) is some(line) and line.receipt == receipt and line.is_accepted() {
      total <= line.expense.cost
    }
  }

  @lines_on(receipt).all(line => not line.is_accepted() or total <= line.expense.cost)
}

// This isn't true of all the rows, as `stays_within_cost` is, since a lower cost may come later.
fn accepts_within_undecided_costs(before: State, after: State) -> Bool {
  after.lines.all_changes(before.lines, (_, was, now) => {
    line = now else return true
    not line.is_accepted() or was?.status == line.status or after.fits_undecided_costs(line.receipt)
  })
}

fn State.fits_undecided_costs(self, receipt: Str) -> Bool {
  claim result == every key: (Int, Int) {
    if @lines.row(key) is some(line)
        and line.receipt == receipt
        and line.status is :waiting | :queried {
      @accepted_against(receipt) <= line.expense.cost
    }
  }

  total = @accepted_against(receipt)
  @lines_on(receipt).all(line => not line.is_undecided() or total <= line.expense.cost)
}

// A line that's only refiled may be on a receipt that's over its cost just if it was already.
fn refiles_within_cost(before: State, after: State) -> Bool {
  after.lines.all_changes(before.lines, (_, was, now) => {
    (some(old_line), some(new_line)) = (was, now) else return true
    new_line.revision != old_line.revision
      or not after.is_over_cost(new_line.receipt)
      or before.is_over_cost(old_line.receipt)
  })
}

// ## Filing

// The limit on a receipt would mean nothing if a line could be filed under the wrong one.
fn files_rightly(before: State, after: State) -> Bool {
  // A start has an empty `before`, so every line is filed rightly before the first change.
  claim if result and before.lines.size() == 0 { after.is_all_filed() }

  if before.lines.size() == 0 { return after.is_each_line_filed() }

  new_lines_filed =
    after.lines.all_changes(before.lines, (_, _, now) => after.is_filed(now else return true))
  old_lines_moved = after.links.all_changes(before.links, (wording, was, _) => {
    after.lines_on(was else wording).all(line => after.is_filed(line))
  })

  new_lines_filed and old_lines_moved
}

fn State.is_each_line_filed(self) -> Bool {
  claim if result { @is_all_filed() }

  @lines.all().to_list().all(((key, line)) => line.key() == key and @is_filed(line))
}

fn State.is_filed(self, line: Line) -> Bool {
  claim if result { @has_right_receipt(line) }

  line.receipt == @receipt_for(line.expense)
}

spec fn State.is_all_filed(self) -> Bool {
  every key: (Int, Int) {
    if @lines.row(key) is some(line) { line.key() == key and @has_right_receipt(line) }
  }
}

spec fn State.has_right_receipt(self, line: Line) -> Bool {
  if wording_key(line.expense) returns wording { line.receipt == @receipt_of(wording) }
}

pub proof fn an_empty_book_is_all_filed() { claim State {}.is_all_filed() }

// Nobody can have a receipt paid twice by giving it another cost, share or description, or by
// claiming it from another grant.
pub fn one_receipt_is_filed_once(db: State, first: (Int, Int), second: (Int, Int)) -> Bool
    fails nothing {
  proved require db.is_all_filed()
  claim result

  (some(a), some(b)) = (db.lines.get(first), db.lines.get(second)) else return true
  if a.expense.supplier != b.expense.supplier { return true }
  if a.expense.receipt_number != b.expense.receipt_number { return true }
  wording_key(a.expense) == wording_key(b.expense) and a.receipt == b.receipt
}

fn is_upgrade(before: State, after: State) -> Bool {
  after.has_dated_keys
    and after.is_each_line_filed()
    and after.lines.all_changes(before.lines, (_, was, now) => was?.unfiled() == now?.unfiled())
    and after.grants.all_changes(before.grants, (_, was, now) => was == now)
    and after.names.all_changes(before.names, (_, _, _) => false)
    and after.daybook.all_changes(before.daybook, (_, _, _) => false)
    and after.last_grant_id == before.last_grant_id
    and has_same_codes(before, after)
}

// A near match that's sent later doesn't undo an acceptance, but has to be ruled on itself.
fn accepts_no_open_near_match(before: State, after: State) -> Bool {
  after.lines.all_changes(before.lines, (_, was, now) => {
    line = now else return true
    not line.is_accepted() or was?.status == line.status or not after.has_open_near_match(line)
  })
}

// ## What only a reviewer may change

fn has_same_terms(before: State, after: State) -> Bool {
  after.grants.all_changes(before.grants, (_, was, now) => was?.terms == now?.terms)
}

fn has_same_codes(before: State, after: State) -> Bool {
  after.grant_codes.all_changes(before.grant_codes, (_, _, _) => false)
}

fn has_same_decisions(before: State, after: State) -> Bool {
  after.lines.all_changes(before.lines, (_, was, now) => {
    was?.status is none | some(:draft | :queried)
      and now?.status is none | some(:draft | :waiting | :withdrawn)
  })
}

fn has_same_rulings(before: State, after: State) -> Bool {
  after.links.all_changes(before.links, (_, _, _) => false)
    and after.told_apart.all_changes(before.told_apart, (_, _, _) => false)
}

fn has_same_closings(before: State, after: State) -> Bool {
  after.grants.all_changes(before.grants, (_, was, now) => was?.closing == now?.closing)
}

fn only_answers_invitations(before: State, after: State) -> Bool {
  after.grants.all_changes(
    before.grants,
    (_, was, now) => was?.invitation == now?.invitation or is_answered(was, now),
  )
}

// ## What a code may change

fn State.grant_opened_by(self, fingerprint: Str) -> Int? {
  @grant_codes.find(it => it.fingerprint, fingerprint)?.0
}

fn changes_no_other_grant(before: State, after: State, own: Int?) -> Bool {
  after.grants.all_changes(before.grants, (id, _, _) => own == id)
    and after.lines.all_changes(before.lines, ((grant_id, _), _, _) => own == grant_id)
    and after.daybook.all_changes(before.daybook, ((grant_id, _), _, _) => own == grant_id)
    and after.receipt_totals.all_changes(before.receipt_totals, (_, _, _) => false)
    and after.last_grant_id == before.last_grant_id
}

// ## Sent and closed reports

fn rewrites_only_open_lines(before: State, after: State) -> Bool {
  stays_sent = after.grants.all_changes(
    before.grants,
    (_, was, now) => was?.submission is none or was?.submission == now?.submission,
  )
  same_expenses = after.lines.all_changes(before.lines, ((grant_id, _), was, now) => {
    grant = before.grants.get(grant_id)
    if grant?.submission is none { return true }
    if was?.status is none | some(:draft) {
      return grant?.invitation is not none or was?.unfiled() == now?.unfiled()
    }

    was is some(old_line)
      and now is some(new_line)
      and (old_line.status is :queried or new_line.expense == old_line.expense)
  })

  stays_sent and same_expenses
}

// Near matches go by which lines were sent together, so a line's mark has to be right, and to stay.
fn joins_only_when_invited(before: State, after: State) -> Bool {
  after.lines.all_changes(before.lines, ((grant_id, _), was, now) => {
    line = now else return true
    if was?.status is not (none | some(:draft)) { return line.added == was?.added }
    grant = before.grants.get(grant_id)
    if line.status is :draft { return true }
    line.added?.invitation == grant?.invitation?.number
      and (grant?.submission is none or is_answered(grant, after.grants.get(grant_id)))
  })
}

// Whether an invitation was open, and a sending has ended it.
fn is_answered(was: Grant?, now: Grant?) -> Bool {
  was?.invitation is some(invitation)
    and now?.invitation is none
    and now?.follow_up?.invitation == invitation.number
}

fn invitations_leave_sent_lines(before: State, after: State) -> Bool {
  after.lines.all_changes(before.lines, ((grant_id, _), was, now) => {
    was?.status is none | some(:draft)
      or was == now
      or before.grants.get(grant_id)?.invitation == after.grants.get(grant_id)?.invitation
  })
}

// The desk is shown every line but a draft, and closing doesn't wait for one. So a line that left
// its draft early would be seen, and one that went back would escape the review.
fn keeps_drafts_until_sent(before: State, after: State) -> Bool {
  after.lines.all_changes(before.lines, ((grant_id, _), was, now) => {
    line = now else return true
    if was?.status is none | some(:draft) {
      line.status is :draft or after.grants.get(grant_id)?.submission is not none
    } else {
      line.status is not :draft
    }
  })
}

fn sends_whole_reports(before: State, after: State) -> Bool {
  after.grants.all_changes(before.grants, (id, was, now) => {
    is_first = was?.submission is none and now?.submission is not none
    not (is_first or is_answered(was, now)) or not after.has_drafts(id)
  })
}

fn State.has_drafts(self, id: Int) -> Bool {
  @lines.all().under(id).values().any(line => line.status is :draft)
}

// Sending and withdrawing name the invitation that was seen, which is only any use if this holds.
fn invites_in_turn(before: State, after: State) -> Bool {
  after.grants.all_changes(before.grants, (_, was, now) => {
    (some(old_grant), some(new_grant)) = (was, now) else return now?.invitation is none
    if new_grant.invitation is some(made) and old_grant.invitation != made {
      old_grant.submission is not none
        and old_grant.invitation is none
        and old_grant.last_invitation < made.number <= new_grant.last_invitation
    } else {
      old_grant.last_invitation == new_grant.last_invitation
    }
  })
}

// A decision names the revision that the reviewer saw, which is only any use if this holds.
fn counts_revisions(before: State, after: State) -> Bool {
  after.lines.all_changes(before.lines, (_, was, now) => {
    (some(old_line), some(new_line)) = (was, now) else return true
    new_line.revision > old_line.revision or new_line.unfiled() == old_line.unfiled()
  })
}

fn keeps_messages(before: State, after: State) -> Bool {
  after.lines.all_changes(before.lines, (_, was, now) => {
    (some(old_line), some(new_line)) = (was, now) else return true
    (said, all_said) = (old_line.messages, new_line.messages)
    old_line.status is :draft or (said.size <= all_said.size and all_said[..said.size] == said)
  })
}

fn closes_only_decided_grants(before: State, after: State) -> Bool {
  after.grants.all_changes(before.grants, (id, was, now) => {
    was?.closing is not none or now?.closing is none or not after.has_undecided_lines(id)
  })
}

// Grant's type rules out a row that has both, and this rules out ending one to make the other.
fn closes_nothing_invited(before: State, after: State) -> Bool {
  after.grants.all_changes(before.grants, (_, was, now) => {
    (was?.invitation is none or now?.closing is none)
      and (was?.closing is none or now?.invitation is none)
  })
}

fn closes_nothing_in_doubt(before: State, after: State) -> Bool {
  after.grants.all_changes(before.grants, (id, was, now) => {
    was?.closing is not none or now?.closing is none or not after.may_have_paid_twice(id)
  })
}

fn closes_nothing_over_cost(before: State, after: State) -> Bool {
  after.grants.all_changes(before.grants, (id, was, now) => {
    was?.closing is not none or now?.closing is none or after.line_over_cost(id) is none
  })
}

// A closed grant's line can still be matched with a later report's, which changes its `receipt`.
fn leaves_closed_grants(before: State, after: State) -> Bool {
  same_lines = after.lines.all_changes(before.lines, ((grant_id, _), was, now) => {
    before.grants.get(grant_id)?.closing is none
      or (was is some(old_line)
        and now is some(new_line)
        and new_line == Line { ..old_line, receipt: new_line.receipt })
  })

  same_terms = after.grants.all_changes(
    before.grants,
    (_, was, now) => was?.closing is none or was?.terms == now?.terms,
  )
  same_lines and same_terms
}

fn reopens_nothing(before: State, after: State) -> Bool {
  after.grants.all_changes(
    before.grants,
    (_, was, now) => was?.closing is none or now?.closing is not none,
  )
}

// Closing it again would ask for the same money a second time.
fn reopens_nothing_repaid(before: State, after: State) -> Bool {
  after.grants.all_changes(
    before.grants,
    (_, was, now) => was?.closing?.is_repaid != true or now?.closing is not none,
  )
}
