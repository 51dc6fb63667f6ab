test "the other rows keep their line numbers" {
  expect clear_blank_rows(",,\na,b\n \n\"\n\",\n1,\n,") == "\na,b\n\n\n\n1,\n"
}

test "a blank line inside a quoted cell is part of the cell" {
  text = "a,b\r\n\"one\r\n ,\r\ntwo\",2\r\n"
  expect clear_blank_rows(text) == text
}
