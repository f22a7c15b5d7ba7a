// How money and time are written. An estimate reads the same whatever the browser's language is.
import time { Date }

pub fn euros(cents: Int) -> Text {
  require cents >= 0

  "€{(cents / 100).with_commas()}.{(cents % 100).zero_pad(2)}"
}

expect [euros(5), euros(123_450)] == ["€0.05", "€1,234.50"]

type Euros = Decimal(2)

// An amount as it's shown in a field.
pub fn typed_amount(cents: Int) -> Text { Euros.units(cents).text() }

// Takes a decimal comma or a point. "1.000" is refused, since it could mean one or a thousand.
pub fn read_amount(typed: Str) -> Int? {
  text = typed.trim().replace(",", ".")

  // A Decimal may have an exponent, so a slip such as "2e3" would be read as 2000 euros.
  if text.lower_ascii().has('e') { return none }
  if text.cut('.') is (_, some(decimals)) and decimals.size > 2 { return none }
  Euros.read(text)?.units
}

expect read_amount(" 13,5") == 1350 and read_amount("13.50") == 1350
expect read_amount("1.000") is none and read_amount("") is none
expect read_amount(each("2e3", "2E3", "1.e2", "1.000,50", "1 000")) is none

test "an amount in a field reads back as itself" (cents: u32) {
  expect read_amount(typed_amount(cents)) == Int(cents)
  expect read_amount("{cents / 100},{(cents % 100).zero_pad(2)}") == Int(cents)
}

pub fn hours_and_minutes(minutes: Int) -> Text {
  if minutes < 60 { "{minutes} min" } else { "{minutes / 60} h {(minutes % 60).zero_pad(2)} min" }
}

expect [hours_and_minutes(59), hours_and_minutes(122)] == ["59 min", "2 h 02 min"]

pub fn day_month_year(date: Date) -> Text {
  "{date.day.zero_pad(2)}/{date.month.zero_pad(2)}/{date.year}"
}
