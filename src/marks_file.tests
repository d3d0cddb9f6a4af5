fn spans(text: Str) -> List<(Duration, Duration)> {
  parse(text, 2m).repetitions.map(repetition => (repetition.start, repetition.end))
}

test "each mark ends one repetition and starts the next" {
  expect spans("\u{feff}# ceebu jën\r\n0.5\r\n\r\n2,25 faster\r\n1:04.001")
    == [(0.5s, 2.25s), (2.25s, 64.001s)]
}

test "Audacity's point and region labels are read" {
  expect spans("1.000000\t1.000000\t1\n3.000000\t3.000000\t2\n") == [(1s, 3s)]
  expect spans("1.0\t3.0\tfirst\n\\\t100\t900\n5.0\t7.0\t\n") == [(1s, 3s), (5s, 7s)]
}

test "the recording may stop before the last repetition's time is up" {
  expect spans("119\n121") == [(119s, 121s)]
}

test "a mistake is reported with its line" {
  time = each("soon", "-1", "1e3", "1:60", "1:2:3", "1,2,3", "2 3x", "99999999999999999999999")
  expect spans("0\n{time}") fails BadMark { line: 2, mistake: :not_a_time }
  expect spans("1\n3\n2") fails BadMark { line: 2, mistake: :out_of_order }
  expect spans("1\n1") fails BadMark { line: 1, mistake: :out_of_order }
  expect spans("1 3\n2 4") fails BadMark { line: 2, mistake: :out_of_order }
  expect spans("1\n120\n130") fails BadMark { line: 2, mistake: :after_recording }
  expect spans("1 3\n4") fails BadMark { line: 2, mistake: :no_end }
  expect spans(each("", "1")) fails BadMark { line: 1, mistake: :no_end }
}

test "any text is read or refused" (before: Text, after: Text) {
  written = parse("{before}\n5\n6 {after}", 2m) catch _ { return }
  expect not written.repetitions.is_empty()
}

test "an end isn't taken for a label" {
  expect spans("0.5 - 1.7\n3 - 4.2\n5 - 6.2") fails BadMark { line: 1, mistake: :not_a_time }
  expect spans("0 .9\n2 3") == [(0s, 0.9s), (2s, 3s)]
}

test "lines may end as an old Mac ends them" { expect spans("1\r2\r3\r") == [(1s, 2s), (2s, 3s)] }

const punctuation: List<Text> = [" ", "\t", "\u{a0}", "-", "–", ">", "→", ";", "|", "/", "…", "="]

test "whatever is between a start and an end, they're both read or refused" (picks: List<u8>) {
  between = picks.map(pick => punctuation[Int(pick) % punctuation.size]).join("")
  text = ["1.5 {between}2.5", "4 {between}5", "7 {between}8"].join(each("\n", "\r\n", "\r"))
  if between.bytes.all(byte => byte is ' ' | '\t') {
    expect spans(text) == [(1.5s, 2.5s), (4s, 5s), (7s, 8s)]
  } else {
    expect spans(text) fails BadMark { line: 1, mistake: :not_a_time }
  }
}

test "a label may have a number in it" {
  label = each("take 2", "- take 2", "#2", "(2)", "ñ2", "پ 2", "!", "...", "to 2", "take 1, 2.")
  expect spans("1 {label}\n3 {label}") == [(1s, 3s)]
}

test "a time may be in Audacity's label, or after a # or a (" {
  expect spans("0.100000\t0.100000\tbakk 1.2\n0.6 rep 2 (was 0.62)\n1.1 end # not 1.2\n")
    == [(0.1s, 0.6s), (0.6s, 1.1s)]
}

const fillers: List<Text> = [" ", "\t", " to ", "\tà\t", " s ", " - ", " take 2 ", "x"]

fn filler(pick: u8) -> Text { fillers[Int(pick) % fillers.size] }

// Audacity's label is free text, so it's the one place where a time is left unread.
test "every time on a line is read, or else the line is refused" (gaps: [u8; 4], has_tail: Bool) {
  (count, point) = (each(2..=4), each(".", ",", ":0"))
  times = List.filled_by(count, i => "{i}{point}1")
  var line = copy times[0]
  for i in 1..count { line += filler(gaps[i]) + times[i] }
  if has_tail { line += filler(gaps[0]) }

  fields = line.split('\t').list()
  is_audacity = fields.size == 3 and fields[0] == times[0] and fields[1] == times[1]
  read = spans("# marks\n{line}\n100 101") catch bad {
    expect bad.line == 2 and not is_audacity
    return
  }

  expect count == 2 or is_audacity
  expect read[0].0 == parse_time(times[0]) and read[0].1 == parse_time(times[1])
}

test "a line that's only nearly Audacity's is refused for a time in its label" {
  line =
    each("1\t2\t3.5\t", "\t1\t2\t3.5", "1\tto\t3.5", "1 2\t3.5\tx", "1\t2 3.5\tx", "1\t2\ta\t3.5")
  expect spans("{line}\n5 6") fails BadMark { line: 1, mistake: :time_in_label }
}
