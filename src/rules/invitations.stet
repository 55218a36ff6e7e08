// The rules on inviting more lines, and on how those join a sent report.
part of state

fn check_invitations(before: State, after: State, edit tx: saved_state.Tx) {
  kept_joining = tx.keeps_rule(
    "a line joins a sent report only in answer to its open invitation",
    joins_only_when_invited(before, after),
  )
  proved require kept_joining

  kept_earlier_lines = tx.keeps_rule(
    "making or ending an invitation changes no earlier line",
    invitations_leave_sent_lines(before, after),
  )
  proved require kept_earlier_lines

  kept_invitations = tx.keeps_rule(
    "invitations are made one at a time, on a sent report, each under a new number",
    invites_in_turn(before, after),
  )
  proved require kept_invitations
}

// Near matches go by which lines were sent together, so a line's mark has to be right, and to stay.
fn joins_only_when_invited(before: State, after: State) -> Bool {
  after.lines.all_changes(before.lines, ((grant_id, _), was, now) => {
    line = now else return true
    if was?.status is not (none | some(:draft)) { return line.added == was?.added }
    grant = before.grants.get(grant_id)
    if line.status is :draft { return true }
    line.added?.invitation == grant?.invitation?.number
      and (grant?.submission is none or is_answered(grant, after.grants.get(grant_id)))
  })
}

// Whether an invitation was open, and a sending has ended it.
fn is_answered(was: Grant?, now: Grant?) -> Bool {
  was?.invitation is some(invitation)
    and now?.invitation is none
    and now?.follow_up?.invitation == invitation.number
}

fn invitations_leave_sent_lines(before: State, after: State) -> Bool {
  after.lines.all_changes(before.lines, ((grant_id, _), was, now) => {
    was?.status is none | some(:draft)
      or was == now
      or before.grants.get(grant_id)?.invitation == after.grants.get(grant_id)?.invitation
  })
}

// Sending and withdrawing name the invitation that was seen, which is only any use if this holds.
fn invites_in_turn(before: State, after: State) -> Bool {
  after.grants.all_changes(before.grants, (_, was, now) => {
    (some(old_grant), some(new_grant)) = (was, now) else return now?.invitation is none
    if new_grant.invitation is some(made) and old_grant.invitation != made {
      old_grant.submission is not none
        and old_grant.invitation is none
        and old_grant.last_invitation < made.number <= new_grant.last_invitation
    } else {
      old_grant.last_invitation == new_grant.last_invitation
    }
  })
}
