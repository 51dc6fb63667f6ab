// Reads the file of ambient profiles, which has a row for each hour and a column for each profile.
import csv
import ./sheet
import ./thermal { AirCelsius, coldest_air }
import ./window { Window }

pub data Profile { name: Text, ambient: List<AirCelsius> }

pub type ProfileError =
  | bad_header
  | wrong_hour(expected: Int, line: Int)
  | bad_temperature(profile: Text, line: Int)
  | too_cold(profile: Text, line: Int)
  | too_short(hours: Int, window: Int)

pub ProfileError is Shown {
  fn text(self) -> Text {
    match self {
      :bad_header => "the header must be `hour`, and then a name for each profile"
      :wrong_hour(expected, line) => "hour: must be {expected}, on line {line}"
      :bad_temperature(profile, line) =>
        "{profile}: must be a temperature above -273, on line {line}"
      :too_cold(profile, line) => "{profile}: must be at least {coldest_air} °C, on line {line}"
      :too_short(hours, window) =>
        "the profiles last {hours} h, which is less than the {window} h window"
    }
  }
}

// AirCelsius alone decides what's accepted. A number below it is told that limit, however far below
// it is. Anything else, such as a word, `nan` or `inf`, isn't a temperature.
fn parse_air(cell: Str, profile: Str, line: Int) -> AirCelsius {
  if cell.trim().to_float() is some(number) {
    if AirCelsius.of(number) is some(air) { return air }
    if number < coldest_air { fail ProfileError.too_cold(profile, line) }
  }

  fail ProfileError.bad_temperature(profile, line)
}

// Returns at least one profile. They all have the file's hours, which the longest window fits in.
pub fn parse(text: Str, longest: Window) -> List<Profile> {
  claim if succeeds {
    result.size > 0 and every profile in result { profile.ambient.size == result[0].ambient.size }
  }

  cleared = sheet.clear_blank_rows(text)
  var reader = csv.named_reader(cleared, ',')
  reader.rename_columns(name => name.trim())
  [first, _, ..] = reader.names else fail ProfileError.bad_header
  if first.lower_ascii() != "hour" or reader.names.any(name => name.is_blank()) {
    fail ProfileError.bad_header
  }

  var profiles = reader.names[1..].map(name => Profile { name, ambient: [] }), hours = 0
  while reader.next() {
    hours += 1
    if reader.row[0].trim().to_int() != hours { fail ProfileError.wrong_hour(hours, reader.line) }
    for column, edit profile in profiles {
      profile.ambient.push(parse_air(reader.row[column + 1], profile.name, reader.line))
    }
  }

  if hours < longest { fail ProfileError.too_short(hours, longest) }
  profiles
}
