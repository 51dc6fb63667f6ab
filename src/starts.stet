// The hours at which an outage may begin, and the air that it meets from there.
import ./simulator { Ambient }
import ./thermal { AirCelsius }
import ./window { Window }

const hours_in_a_day = 24

// A value of the profiles' `hour` column.
pub type FileHour = Int where it >= 1

// How long the profiles last.
pub type HourCount = Int where it >= 1

// What --start asks for. A span whose first hour is the larger goes round the file's end.
pub type Choice = any_hour | span(first: FileHour, last: FileHour)

pub Choice is Shown {
  fn text(self) -> Text {
    match self {
      :any_hour => "any"
      :span(first, last) => "{first}-{last}"
    }
  }
}

pub Choice is FromText {
  misfit = "must be an hour from 1, a span of hours or any, such as 15 or 22-3"

  fn read(text: Str) -> Choice? {
    if text == "any" { return :any_hour }
    (first, last) = text.cut('-')
    :span(try parse_hour(first), try parse_hour(last else first))
  }
}

fn parse_hour(text: Str) -> FileHour? { FileHour.of(try text.parse_digits(10)) }

pub type StartError =
  | not_in_file(hour: Int, file_hours: Int)
  | past_the_end(hour: Int, file_hours: Int, window: Int)

pub StartError is Shown {
  fn text(self) -> Text {
    match self {
      :not_in_file(hour, file_hours) =>
        "hour {hour} isn't in the profiles, which last {file_hours} h"
      :past_the_end(hour, file_hours, window) =>
        "the {window} h window doesn't fit from hour {hour}, since the profiles last "
          + "{file_hours} h, and only whole days repeat"
    }
  }
}

// The hours of a span, in its order.
pub type StartHours = List<FileHour> where it.size > 0

// The starts run from the chosen first hour to the chosen last, an hour at a time, and once at most
// round the file.
pub spec fn Choice.has_start_hours(self, file_hours: Int, start_hours: [FileHour]) -> Bool {
  0 < start_hours.size <= file_hours
    and match self {
      :any_hour => start_hours[0] == 1 and start_hours[start_hours.size - 1] == file_hours
      :span(first, last) => start_hours[0] == first and start_hours[start_hours.size - 1] == last
    }
    and are_in_a_row(start_hours, file_hours)
}

spec fn are_in_a_row(start_hours: [FileHour], file_hours: Int) -> Bool {
  every start_index, start_hour in start_hours {
    start_hour <= file_hours
      and (start_hour == start_hours[0] + start_index
        or start_hour == start_hours[0] + start_index - file_hours)
  }
}

// The chosen hours are in the file. Unless it's whole days, no outage from one runs off its end.
pub spec fn Choice.fits(self, file_hours: Int, longest: Int) -> Bool {
  :span(first, last) = self else return file_hours % 24 == 0
  first <= file_hours
    and last <= file_hours
    and (file_hours % 24 == 0 or first <= last and last + longest - 1 <= file_hours)
}

// Fails unless the file can rate the longest window from each of the chosen hours.
pub fn Choice.start_hours_in(self, file_hours: HourCount, longest: Window) -> StartHours {
  claim succeeds == @fits(file_hours, longest)
  claim if succeeds { @has_start_hours(file_hours, result) }

  // Air that the file doesn't give is never made up for profiles that don't repeat.
  claim if succeeds and file_hours % 24 != 0 {
    every start_hour in result { start_hour + longest - 1 <= file_hours }
  }

  (first, last) = match self {
    :any_hour => (1, file_hours)
    :span(from, to) => (from, to)
  }

  if max(first, last) > file_hours { fail StartError.not_in_file(max(first, last), file_hours) }

  start_count = if first <= last { last - first + 1 } else { file_hours - first + 1 + last }
  start_hours =
    List.filled_by(start_count, start_index => FileHour((first - 1 + start_index) % file_hours + 1))
  prove if first > last { start_hours[file_hours - first] == file_hours }
  if file_hours % hours_in_a_day != 0 {
    if start_hours.first_where(hour => hour - 1 > file_hours - longest) is some(late) {
      fail StartError.past_the_end(late, file_hours, longest)
    }
  }

  start_hours
}

// An outage from each start has that hour's air in its first hour, then the next hour's, and so on.
pub spec fn is_air_for(
  start_hours: [FileHour],
  profile: [AirCelsius],
  longest: Int,
  air: [AirCelsius],
) -> Bool {
  profile.size > 0
    and air.size == start_hours.size - 1 + longest
    and every start_index, start_hour in start_hours {
      every hour in 0..longest {
        identical(air[start_index + hour], profile[(start_hour - 1 + hour) % profile.size])
      }
    }
}

// The air from the first start to the end of the last one's outage. After a profile's last hour
// comes its first.
pub fn air_for(start_hours: StartHours, profile: [AirCelsius], longest: Window) -> Ambient {
  claim if are_in_a_row(start_hours, profile.size) {
    is_air_for(start_hours, profile, longest, result)
  }

  List.filled_by(
    start_hours.size - 1 + longest,
    hour => profile[(start_hours[0] - 1 + hour) % profile.size],
  )
}
