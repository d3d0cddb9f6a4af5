// Reads the lines and the times of a file that she has typed. Marks and corrections share this
// form.

pub const expected_a_time = "expected a time, such as 4.25 or 1:04.25"

// A decimal comma is accepted, as French is written.
fn parse_seconds(text: Str) -> Duration? {
  if not text.bytes.all(c => c.is_digit() or c is '.' | ',') { return none }
  Duration.from_float_seconds(try text.replace(",", ".").to_float())
}

pub fn parse_time(text: Str) -> Duration? {
  (minutes, some(rest)) = text.cut(':') else return parse_seconds(text)
  seconds = try parse_seconds(rest)
  if seconds >= 1m { return none }
  1m * (try u32.of(try minutes.to_u64())) + seconds
}

// Returns the number and text of each line that isn't blank or a comment.
pub fn numbered_lines(text: Str) -> List<(Int, Text)> {
  var lines = List<(Int, Text)>()
  plain = text.trim_prefix("\u{feff}").replace("\r\n", "\n").replace("\r", "\n")
  for index, line in plain.lines() {
    trimmed = line.trim()
    if not (trimmed.is_empty() or trimmed.starts_with("#")) { lines.push((index + 1, line)) }
  }

  lines
}
