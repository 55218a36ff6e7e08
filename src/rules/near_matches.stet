// The rule on accepting a line that has a near match. The one on closing is in closing.stet.
part of state

fn check_near_matches(before: State, after: State, edit tx: saved_state.Tx) {
  kept_near_matches = tx.keeps_rule(
    "a line isn't accepted while it has a near match that nobody has ruled on",
    accepts_no_open_near_match(before, after),
  )
  proved require kept_near_matches
}

// A near match that's sent later doesn't undo an acceptance, but has to be ruled on itself.
fn accepts_no_open_near_match(before: State, after: State) -> Bool {
  after.lines.all_changes(before.lines, (_, was, now) => {
    line = now else return true
    not line.is_accepted() or was?.status == line.status or not after.has_open_near_match(line)
  })
}
