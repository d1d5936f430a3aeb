// Moments, lengths and spans of time, which are all in whole milliseconds.
import time

// Milliseconds on the clock that the nodes share.
pub type Time = Size

// A length of time, in milliseconds.
pub type Millis = Size

// It includes `from`, but not `until`.
pub data Span { from: Time, until: Time } where from < until

pub fn Span.has(self, time: Time) -> Bool { @from <= time < @until }

// As it's written on the command line, such as 40ms, 2m or 1m12.5s.
pub fn duration(length: Millis) -> Text {
  text = time.format_duration(Duration.from_ms(length))
  if text.ends_with("h0m0s") { return text.trim_suffix("0m0s") }
  if text.ends_with("m0s") { text.trim_suffix("0s") } else { text }
}
