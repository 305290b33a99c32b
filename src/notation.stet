// How times, distances and paces are written, in the files, on the command line and in the results.
import time
import ./instants { Reading, micros_per_second }
import ./paces { Distance, Km, Pace }

const days_before_1970 = 719_528
const max_places = 6

// Reads a time such as 2027-01-06 09:00:01.25. The date keeps a race that passes midnight in order.
pub fn parse_time(text: Str) -> Reading? {
  (whole, fraction) = text.cut('.')
  bytes = whole.bytes
  if bytes.size != 19 or bytes[10] is not ' ' | 'T' { return none }

  days = (try time.Date.parse(bytes[..10])).day_number() + days_before_1970
  seconds = days * 86_400 + (try time.TimeOfDay.parse(bytes[11..])).ms_since_midnight() / 1000
  Reading(seconds * micros_per_second + try parse_micros(fraction else "0"))
}

// Reads the digits after the point. Finer ones are refused, since dropping them would be rounding.
fn parse_micros(digits: Str) -> Int? {
  if digits.size > max_places { return none }
  Int(try digits.parse_digits(10)) * 10.pow(max_places - digits.size)
}

pub fn format_time(reading: Reading) -> Text {
  seconds = reading / micros_per_second
  date = time.Date.from_day_number(seconds / 86_400 - days_before_1970)
  whole = "{date} {format_seconds(seconds % 86_400).pad_start(8, '0')}"
  micros = reading % micros_per_second
  if micros == 0 { whole } else { "{whole}.{micros.zero_pad(max_places)}" }
}

// Reads minutes and seconds, such as 2:30.
pub fn parse_pace(text: Str) -> Pace? {
  (minutes_text, some(seconds_text)) = text.cut(':') else return none
  minutes = try minutes_text.parse_digits(10)
  seconds = try seconds_text.parse_digits(10)
  if seconds_text.size != 2 or seconds >= 60 { return none }
  Pace.of(try Int.of(i128(minutes) * 60 + seconds))
}

pub fn parse_distance(cell: Str) -> Distance? { Distance.of(try Km.read(cell)) }

pub fn format_km(km: Km) -> Text { km.text().without_trailing_zeros() }

// Writes H:MM:SS.
pub fn format_seconds(seconds: Int) -> Text {
  require seconds >= 0
  claim every hours in 0..=seconds, minutes in 0..60, rest in 0..60 {
    if hours * 3600 + minutes * 60 + rest == seconds {
      result == "{hours}:{minutes.zero_pad(2)}:{rest.zero_pad(2)}"
    }
  }

  "{seconds / 3600}:{(seconds / 60 % 60).zero_pad(2)}:{(seconds % 60).zero_pad(2)}"
}
