// The hours at which an outage may begin, and the air that it meets from there.
import ./rating { Window }
import ./simulator { Ambient }
import ./thermal { Celsius }

const hours_in_a_day = 24

// A value of the profiles' `hour` column.
pub type FileHour = Int where it >= 1

// What --start asks for. A span whose first hour is the larger goes round the file's end.
pub type Choice = any_hour | span(first: FileHour, last: FileHour)

pub Choice is Shown {
  fn text(self) -> Text {
    match self {
      :any_hour => "any"
      :span(first, last) => "{first}-{last}"
    }
  }
}

pub Choice is FromText {
  misfit = "must be an hour from 1, a span of hours or any, such as 15 or 22-3"

  fn read(text: Str) -> Choice? {
    if text == "any" { return :any_hour }
    (first, last) = text.cut('-')
    :span(try parse_hour(first), try parse_hour(last else first))
  }
}

fn parse_hour(text: Str) -> FileHour? { FileHour.of(try text.parse_digits(10)) }

pub type StartError =
  | not_in_file(hour: Int, file_hours: Int)
  | past_the_end(hour: Int, file_hours: Int, window: Int)

pub StartError is Shown {
  fn text(self) -> Text {
    match self {
      :not_in_file(hour, file_hours) =>
        "hour {hour} isn't in the profiles, which last {file_hours} h"
      :past_the_end(hour, file_hours, window) =>
        "the {window} h window doesn't fit from hour {hour}, since the profiles last "
          + "{file_hours} h, and only whole days repeat"
    }
  }
}

// The hours of a span, in its order.
pub type Starts = List<FileHour> where it.size > 0

// Fails unless the file can rate the longest window from each of the chosen hours.
pub fn Choice.starts_in(self, file_hours: FileHour, longest: Window) -> Starts {
  (first, last) = match self {
    :any_hour => (1, file_hours)
    :span(from, to) => (from, to)
  }

  if max(first, last) > file_hours { fail StartError.not_in_file(max(first, last), file_hours) }

  count = if first <= last { last - first + 1 } else { file_hours - first + 1 + last }
  starts = List.filled_by(count, later => FileHour((first - 1 + later) % file_hours + 1))
  if file_hours % hours_in_a_day != 0 {
    if starts.first_where(start => start - 1 > file_hours - longest) is some(late) {
      fail StartError.past_the_end(late, file_hours, longest)
    }
  }

  starts
}

// The air from the first start to the end of the last one's outage. After a profile's last hour
// comes its first.
pub fn air_for(starts: Starts, profile: [Celsius], longest: Window) -> Ambient {
  List.filled_by(starts.size - 1 + longest, hour => profile[(starts[0] - 1 + hour) % profile.size])
}
