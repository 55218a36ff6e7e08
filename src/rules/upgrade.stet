// The rule on the one-time upgrade of old data, which ../upgrade.stet makes.
part of state

fn check_upgrade(before: State, after: State, edit tx: saved_state.Tx) {
  tx.guard_rule("the upgrade is made once, and only refiles", is_upgrade(before, after))
}

fn is_upgrade(before: State, after: State) -> Bool {
  after.has_dated_keys
    and after.is_each_line_filed()
    and after.lines.all_changes(before.lines, (_, was, now) => was?.unfiled() == now?.unfiled())
    and after.grants.all_changes(before.grants, (_, was, now) => was == now)
    and after.names.all_changes(before.names, (_, _, _) => false)
    and after.daybook.all_changes(before.daybook, (_, _, _) => false)
    and after.last_grant_id == before.last_grant_id
    and has_same_codes(before, after)
}
