// These tests break each rule on purpose. The mutations never do, so nothing else would notice if
// one were weakened.
import time
import ../share/money { Amount }

fn terms_for(award: Amount) -> Terms {
  report_due = time.Date.of(2027, 4, 30) else panic("that's a date")
  Terms { grantee: "Choir", purpose: "Concert", award, report_due }
}

// Returns the rule that the edit breaks, or "" if there's none. A grantee's rank is an auditor's.
fn broken_rule(before: State, role: Role, make_edit: fn(edit State)) -> Text {
  var after = copy before, tx = saved_state.fake_tx("ann", Moment.epoch(), role.rank())
  make_edit(edit after)
  saved_state.run_rules(before, after, edit tx)
  if tx.broken_rule is some(rule) { "{rule.text()}" } else { "" }
}

test "only a reviewer can set someone else's name" {
  expect broken_rule(State {}, :auditor, book => book.names.put("ann", "Ann")) == ""
  expect broken_rule(State {}, :reviewer, book => book.names.put("bo", "Bo")) == ""
  expect broken_rule(State {}, :auditor, book => book.names.put("bo", "Bo")) != ""
}

test "only a reviewer makes or changes an award" {
  grant = Grant { terms: terms_for(500), awarded_at: Moment.epoch() }
  expect broken_rule(State {}, :reviewer, book => book.grants.put(1, grant)) == ""
  expect broken_rule(State {}, :auditor, book => book.grants.put(1, grant))
    == "only a reviewer makes or changes an award"
}

test "only a reviewer issues a code" {
  code = Private(reviewers, Text("7KQM"))
  expect broken_rule(State {}, :reviewer, book => book.grant_codes.put(1, code)) == ""
  expect broken_rule(State {}, :auditor, book => book.grant_codes.put(1, code))
    == "only a reviewer issues a code"
}
