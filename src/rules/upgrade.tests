import ../state { book_with_line, broken_rule, choir_line, close, next_choir_line }

test "the upgrade is made once, and only refiles" {
  (rule, before) = ("the upgrade is made once, and only refiles", book_with_line(:waiting))
  expect broken_rule(before, :auditor, book => { book.has_dated_keys = true }) == ""

  mistake = each(0..7)
  expect broken_rule(before, :admin, book => {
    book.has_dated_keys = true
    match mistake {
      0 => book.put_line(next_choir_line(:disallowed))
      1 => book.links.put(wording_key(choir_line(:waiting).expense), "elsewhere")
      2 => close(edit book)
      3 => book.names.put("ann", "Ann")
      4 => book.record(1, none, Moment.epoch(), :sent)
      5 => book.last_grant_id += 1
      else => book.grant_codes.remove(1)
    }
  }) == rule

  upgraded = State { ..before, has_dated_keys: true }
  expect broken_rule(upgraded, :admin, book => { book.has_dated_keys = false }) == rule
}
