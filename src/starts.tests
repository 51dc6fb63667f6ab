fn start_hours_of(text: Str, file_hours: HourCount, longest: Window) -> List<FileHour> {
  (Choice.read(text) else panic("the form is right")).start_hours_in(file_hours, longest)
}

test "a span has each hour from its first to its last, round the end if need be" {
  expect start_hours_of(each("5", "5-5", "05"), 24, 24) == [5]
  expect start_hours_of("13-18", 24, 24) == [13, 14, 15, 16, 17, 18]
  expect start_hours_of("22-3", 24, 24) == [22, 23, 24, 1, 2, 3]
  expect start_hours_of("8760-1", 8760, 24) == [8760, 1]
  expect start_hours_of("2-1", 24, 24) == start_hours_of("2-24", 24, 24) + [1]
  expect start_hours_of("any", 48, 24) == start_hours_of("1-48", 48, 24)
}

test "both ends of a span have to be in the file" {
  expect start_hours_of(each("25", "3-25", "25-3"), 24, 2) fails StartError.not_in_file(25, 24)
  expect start_hours_of("1-{Int.max_value()}", 24, 2) fails StartError.not_in_file(
    Int.max_value(),
    24,
  )
}

test "only whole days repeat, so in others the window has to fit from every start" {
  expect start_hours_of("5-7", 30, 24) == [5, 6, 7]
  expect start_hours_of(each("5-8", "any", "7-1"), 30, 24) fails StartError.past_the_end(8, 30, 24)
  expect start_hours_of("any", each(2, 12, 23, 25, 36), 2) fails :past_the_end(_, _, 2)
}

test "the air runs on from the first start, round the profile as often as it takes" {
  day: List<AirCelsius> = List.filled_by(24, hour => F64(hour + 1))
  expect air_for([23, 24, 1], day, 2) == [23.0, 24.0, 1.0, 2.0]
  expect air_for(start_hours_of("24-23", 24, 24), day, 24) == [day[23]] + day + day[..22]
}
