// The hours at which an outage may begin, and the air that it meets from there.
import ./rating { Window }
import ./simulator { Ambient }
import ./thermal { Celsius }

const hours_in_a_day = 24

// A value of the profiles' `hour` column.
pub type FileHour = Int where it >= 1

// What --start asks for.
pub data Choice { hour: FileHour }

pub Choice is Shown {
  fn text(self) -> Text { "{@hour}" }
}

pub Choice is FromText {
  misfit = "must be an hour from 1, such as 15"

  fn read(text: Str) -> Choice? { Choice { hour: try parse_hour(text) } }
}

fn parse_hour(text: Str) -> FileHour? { FileHour.of(try text.parse_digits(10)) }

pub type StartError =
  | not_in_file(hour: Int, file_hours: Int)
  | past_the_end(hour: Int, file_hours: Int, window: Int)

pub StartError is Shown {
  fn text(self) -> Text {
    match self {
      :not_in_file(hour, file_hours) =>
        "hour {hour} isn't in the profiles, which last {file_hours} h"
      :past_the_end(hour, file_hours, window) =>
        "the {window} h window doesn't fit from hour {hour}, since the profiles last "
          + "{file_hours} h, and only whole days repeat"
    }
  }
}

// Returns the chosen hour. Fails if the file can't rate the longest window from it.
pub fn Choice.hour_in(self, file_hours: Size, longest: Window) -> FileHour {
  if @hour > file_hours { fail StartError.not_in_file(@hour, file_hours) }
  if file_hours % hours_in_a_day != 0 and @hour - 1 > file_hours - longest {
    fail StartError.past_the_end(@hour, file_hours, longest)
  }

  @hour
}

// The air in each hour of an outage. After a profile's last hour comes its first.
pub fn air_from(start: FileHour, profile: [Celsius], longest: Window) -> Ambient {
  List.filled_by(longest, hour => profile[(start - 1 + hour) % profile.size])
}
