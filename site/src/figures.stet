// How money and time are written. An estimate reads the same whatever the browser's language is.

pub fn euros(cents: Int) -> Text {
  require cents >= 0

  "€{(cents / 100).with_commas()}.{(cents % 100).zero_pad(2)}"
}

expect [euros(5), euros(123_450)] == ["€0.05", "€1,234.50"]

pub fn hours_and_minutes(minutes: Int) -> Text {
  if minutes < 60 { "{minutes} min" } else { "{minutes / 60} h {(minutes % 60).zero_pad(2)} min" }
}

expect [hours_and_minutes(59), hours_and_minutes(122)] == ["59 min", "2 h 02 min"]
