fn problem_in(text: Str) -> Text {
  _ = parse(text, longest: 2) catch e { return "{e}" }
  "no problem"
}

test "each column is a profile" {
  expect parse("Hour, heat wave ,winter\r\n1, 38.5,-10\r\n2,40,-12\r\n,,\r\n", longest: 2) == [
    Profile { name: "heat wave", ambient: [38.5, 40.0] },
    Profile { name: "winter", ambient: [-10.0, -12.0] },
  ]
}

test "hours after the longest window are checked and kept" {
  var text = "hour,a\n"
  for hour in 1..=48 { text.add("{hour},{hour}\n") }
  expect parse(text, longest: each(3, 24))[0].ambient == List.filled_by(48, hour => F64(hour + 1))
  expect problem_in(text + "49,x\n") == "a: must be a temperature above -273, on line 50"
}

test "the header has the hour and named profiles" {
  expect parse(
    each("", "hour\n1\n2\n", "1,30\n2,30\n3,30\n", "hour,a, \n"),
    longest: 2,
  ) fails ProfileError.bad_header
  expect parse("hour,a, a\n", longest: 2) fails csv.ParseError { kind: :duplicate_column, .. }
}

test "a missing, repeated or unsorted hour is refused" {
  expect problem_in("hour,a\n0,30\n1,30\n") == "hour: must be 1, on line 2"
  expect problem_in("hour,a\n1,30\n{each("3", "1", "")},30\n") == "hour: must be 2, on line 3"
  expect problem_in("hour,a\n1,30\n") == "the profiles last 1 h, which is less than the 2 h window"
}

test "a temperature has to be a real one" {
  bad = each("", "warm", "nan", "inf")
  expect problem_in("hour,a,b\n1,30,30\n2,30,{bad}\n")
    == "b: must be a temperature above -273, on line 3"
}

test "air below -90 °C is told that limit, however far below it is" {
  cold = each("-90.000001", "-99.9", "-273", "-999")
  expect problem_in("hour,a,b\n1,30,30\n2,30,{cold}\n") == "b: must be at least -90 °C, on line 3"
}

test "a name may have lines with any number of commas" {
  expect parse("hour,\"hot,\ndry, still\"\n1,30\n2,30\n", longest: 2)[0].name == "hot,\ndry, still"
}

test "a no-break space is kept in a name that isn't blank" {
  name = each("heat\u{a0}wave", "\u{a0}ice\u{a0}")
  expect parse("hour, {name} \n1,30\n2,30\n", longest: 2)[0].name == name
}
