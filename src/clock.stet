// Times and lengths of time, in whole minutes on the port's own clock.
import time

pub const minutes_per_day = 1_440

// Minutes since 1970 began, in any year that has four digits.
pub type Minute = Int where -719_528 * minutes_per_day <= it < 2_932_897 * minutes_per_day

// A length of time that a contract gives, in minutes. It may be as long as the calendar.
pub type Length = Int where 0 <= it <= 3_652_425 * minutes_per_day

// Reads a time such as 08:30 on a date. 24:00 is the end of that day.
pub fn parse_time(date: time.Date, word: Str) -> Minute? {
  if word.size != 5 or word[2] != ':' { return none }
  hours = try word.bytes[..2].parse_digits(10)
  minutes = try word.bytes[3..].parse_digits(10)
  if minutes >= 60 or hours * 60 + minutes > minutes_per_day { return none }
  Minute.of(date.day_number() * minutes_per_day + hours * 60 + minutes)
}

pub fn time_text(minute: Minute) -> Text {
  date = time.Date.from_day_number(minute.floor_div(minutes_per_day))
  since_midnight = minute.floor_mod(minutes_per_day)
  "{date} {(since_midnight / 60).zero_pad(2)}:{(since_midnight % 60).zero_pad(2)}"
}

// Reads days, hours and minutes in that order, as in 3d, 72h or 1d6h30m.
pub fn parse_length(word: Str) -> Length? {
  if word.is_empty() { return none }
  var rest = word, total = 0
  for (unit, size) in [("d", minutes_per_day), ("h", 60), ("m", 1)] {
    (digits, after) = rest.cut_text(unit)
    rest = after else continue
    total += try Length.of(try digits.parse_digits(10)) * size
  }

  if rest.is_empty() { Length.of(total) } else { none }
}

pub fn length_text(minutes: Size) -> Text { fine_length_text(minutes * 100) }

// Shows a length that's given in hundredths of a minute, as in 1d6h30.25m.
pub fn fine_length_text(hundredths: Int) -> Text {
  require hundredths >= 0

  days = hundredths / (100 * minutes_per_day)
  hours = hundredths / 6_000 % 24
  rest = hundredths % 6_000
  var text = ""
  if days > 0 { text.add("{days}d") }
  if hours > 0 { text.add("{hours}h") }
  if rest > 0 or text.is_empty() { text.add("{hundredths_text(rest)}m") }
  text
}

type Hundredths = Decimal(2)

pub fn hundredths_text(count: Int) -> Text {
  Hundredths.units(count).text().without_trailing_zeros()
}
