// Lengths of time as runners write them, such as 2:59:58.4 or 4:15.

pub module

// A length of time that an organizer writes down, such as a qualifying time.
pub data Time { duration: Duration } where duration >= 0s

pub fn Time.new(duration: Duration) -> Time {
  require duration >= 0s

  Time { duration }
}

pub Time is Shown, FromText {
  misfit = "must be a time such as 2:55:00, 4:15 or 0:09.5"

  fn text(self) -> Text { format(@duration) }
  fn read(text: Str) -> Time? { parse(text) }
}

// Nothing is rounded, so printed segment times add up to the printed chip time.
pub fn format(duration: Duration) -> Text {
  require duration >= 0s

  seconds = duration.seconds()
  minutes = seconds / 60
  front = if minutes < 60 { "{minutes}" } else { "{minutes / 60}:{(minutes % 60).zero_pad(2)}" }
  fraction = "0.{(duration.micros() % 1_000_000).zero_pad(6)}".without_trailing_zeros()
  "{front}:{(seconds % 60).zero_pad(2)}{fraction.trim_prefix("0")}"
}

fn parse(text: Str) -> Time? {
  (whole, fraction) = text.cut('.')
  parts = whole.split(':').list()
  if not (2 <= parts.size <= 3) { return none }

  var seconds = i128(try parts[0].parse_digits(10))
  for digits in parts[1..] { seconds = seconds * 60 + try parse_sixtieths(digits) }
  micros = seconds * 1_000_000 + try parse_micros(fraction else "0")
  Time(try Duration.checked_from_micros(try Int.of(micros)))
}

fn parse_sixtieths(digits: Str) -> Int? {
  number = try digits.parse_digits(10)
  if digits.size == 2 and number < 60 { Int(number) } else { none }
}

fn parse_micros(digits: Str) -> Int? {
  if not (1 <= digits.size <= 6) { return none }
  Int.of(try digits.pad_end(6, '0').parse_digits(10))
}
