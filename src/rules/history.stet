// The rules that keep a record of what's happened: revisions, questions and answers, and daybooks.
part of state

fn check_history(before: State, after: State, edit tx: saved_state.Tx) {
  kept_revisions =
    tx.keeps_rule("a line's revision goes up whenever it changes", counts_revisions(before, after))
  proved require kept_revisions

  kept_messages =
    tx.keeps_rule("a line's questions and answers are only added to", keeps_messages(before, after))
  proved require kept_messages

  only_added = after.daybook.all_old_rows(before.daybook, _ => false)
  kept_daybook = tx.keeps_rule("nothing in a daybook is edited or removed", only_added)
  proved require kept_daybook
}

// A decision names the revision that the reviewer saw, which is only any use if this holds.
fn counts_revisions(before: State, after: State) -> Bool {
  after.lines.all_changes(before.lines, (_, was, now) => {
    (some(old_line), some(new_line)) = (was, now) else return true
    new_line.revision > old_line.revision or new_line.unfiled() == old_line.unfiled()
  })
}

fn keeps_messages(before: State, after: State) -> Bool {
  after.lines.all_changes(before.lines, (_, was, now) => {
    (some(old_line), some(new_line)) = (was, now) else return true
    (said, all_said) = (old_line.messages, new_line.messages)
    old_line.status is :draft or (said.size <= all_said.size and all_said[..said.size] == said)
  })
}
