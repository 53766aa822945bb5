test "the cursor goes from the machines to the services, and stops at the edges" {
  expect Cursor {}.down_by(3, 2).row == :service(0)
  expect Cursor {}.down_by(99, 2).row == :service(1)
  expect Cursor {}.down_by(99, 0).row == :machine(2)
  expect Cursor {}.down_by(-1, 2).right_by(-1) == Cursor {}
  expect Cursor {}.right_by(99).lost() == 2
}

test "a machine's hardware spans the columns that it doesn't have" {
  above = Cursor { row: :service(0), column: :preference(1) }.down_by(-1, 1)
  expect above.cell() == :hardware and above.right_by(1).cell() == :outcome(none)
  expect above.down_by(1, 1).cell() == :preference(1)
}
