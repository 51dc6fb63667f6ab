test "the other rows keep their line numbers" {
  expect clear_blank_rows(",,\na,b\n \n\"\n\",\n1,\n,") == "\na,b\n\n\n\n1,\n"
}

test "a blank line inside a quoted cell is part of the cell" {
  text = "a,b\r\n\"one\r\n ,\r\ntwo\",2\r\n"
  expect clear_blank_rows(text) == text
}

// The line where the first joined row begins.
fn joined_at(text: Str) -> Int? {
  _ = refuse_joined_and_clear_blank_rows(text) catch JoinedRows { line } { return line }
  none
}

test "a row is joined if any two of its lines have a whole row's commas, in quotes or not" {
  between = each("\n", "\r\n", "\n\n", "\nshort\n")
  (first, last) = (each(0..5), each(0..5))
  text = ",,,,,\na,\"b,,\",c\n1,2,3\n{",".repeat(first)}\"x{between}{",".repeat(last)}\"\n"
  expect joined_at(text) == if first >= 2 and last >= 2 { some(4) } else { none }
}

test "the two lines needn't be a row's first or its last" {
  expect joined_at("a,b,c\n\"note\n1,2,3\n4,5,6\nend\"\n") == 2
}

test "the header can be joined to a row" {
  expect joined_at("\na,b,\"\n1,2,\"\n3,4,5\n") == 2
  expect joined_at("a,b,\"long\nheading\"\n1,2,3\n") is none
}

test "joined rows are reported before the unclosed quote of a third ditto mark" {
  expect joined_at("a,b\n1,x\n2,\"\n3,\"\n4,\"\n") == 3
}

test "a blank row is skipped, whatever commas its lines have" {
  expect refuse_joined_and_clear_blank_rows("a,b\n,\"\n\",\n1,2") == "a,b\n\n\n1,2"
}
