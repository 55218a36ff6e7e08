import ../state { book_with_line, broken_rule }

test "lines that match are filed under one receipt" {
  (rule, waiting) = ("lines that match are filed under one receipt", book_with_line(:waiting))
  misfiled = Line { ..choir_line(:waiting), receipt: "elsewhere" }
  expect broken_rule(waiting, :admin, book => book.lines.put((1, 1), misfiled)) == rule

  wording = Wording.of(misfiled.expense).key()
  expect broken_rule(waiting, :admin, book => book.links.put(wording, "elsewhere")) == rule
}

test "a release doesn't start on a line that's misfiled, or saved under another's key" {
  (rule, saved) = ("lines that match are filed under one receipt", book_with_line(:draft))
  line = saved.find_line(1, 1)
  expect broken_rule(State {}, :admin, book => book.lines.put((1, 1), line)) == ""
  expect broken_rule(State {}, :admin, book => book.lines.put((1, 2), line)) == rule
  expect broken_rule(State {}, :admin, book => book.lines.put((1, 1), line.unfiled())) == rule
}
