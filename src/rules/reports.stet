// The rules on sending a report, and on what can change once it's sent.
part of state

fn check_reports(before: State, after: State, edit tx: saved_state.Tx) {
  kept_sent_lines = tx.keeps_rule(
    "once a report is sent, only a queried line or an invited draft can be changed",
    rewrites_only_open_lines(before, after),
  )
  proved require kept_sent_lines

  kept_drafts = tx.keeps_rule(
    "a line is a draft until its report is sent, and never after",
    keeps_drafts_until_sent(before, after),
  )
  proved require kept_drafts

  tx.guard_rule("a report is sent with all its lines", sends_whole_reports(before, after))
}

fn rewrites_only_open_lines(before: State, after: State) -> Bool {
  stays_sent = after.grants.all_changes(
    before.grants,
    (_, was, now) => was?.submission is none or was?.submission == now?.submission,
  )
  same_expenses = after.lines.all_changes(before.lines, ((grant_id, _), was, now) => {
    grant = before.grants.get(grant_id)
    if grant?.submission is none { return true }
    if was?.status is none | some(:draft) {
      return grant?.invitation is not none or was?.unfiled() == now?.unfiled()
    }

    was is some(old_line)
      and now is some(new_line)
      and (old_line.status is :queried or new_line.expense == old_line.expense)
  })

  stays_sent and same_expenses
}

// The desk is shown every line but a draft, and closing doesn't wait for one. So a line that left
// its draft early would be seen, and one that went back would escape the review.
fn keeps_drafts_until_sent(before: State, after: State) -> Bool {
  after.lines.all_changes(before.lines, ((grant_id, _), was, now) => {
    line = now else return true
    if was?.status is none | some(:draft) {
      line.status is :draft or after.grants.get(grant_id)?.submission is not none
    } else {
      line.status is not :draft
    }
  })
}

fn sends_whole_reports(before: State, after: State) -> Bool {
  after.grants.all_changes(before.grants, (id, was, now) => {
    is_first = was?.submission is none and now?.submission is not none
    not (is_first or is_answered(was, now)) or not after.has_drafts(id)
  })
}

fn State.has_drafts(self, id: Int) -> Bool {
  @lines.all().under(id).values().any(line => line.status is :draft)
}
