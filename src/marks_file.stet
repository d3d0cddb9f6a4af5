// Reads her marks from text, and refuses any that don't divide the recording. Audacity's exported
// labels are in this form too.
import unicode
import ./marks { Mark, Repetition }
import ./typed_lines { parse_time }

pub table Mistake | message: Str {
  not_a_time      | typed_lines.expected_a_time
  time_in_label   | "its label seems to have a time in it. Write one mark on each line, or a start and an end with only space between them, as in 4.25 6.5"
  out_of_order    | "marks have to be in order, and repetitions can't overlap"
  after_recording | "this repetition starts after the recording ends"
  no_end          | "a repetition needs a mark at its start and another at its end"
}

pub data BadMark { line: Int, mistake: Mistake }

// Returns whether the text after a start opens with an end, and not with a label. A number with
// only punctuation before it, as in "1 - 2", was meant as one.
fn opens_with_an_end(text: Str) -> Bool {
  for c in text.chars {
    if c.is_digit() { return true }
    if unicode.is_letter(c) or c is '#' | '(' { return false }
  }

  false
}

// A whole number is too common in a label, as in "take 2", to be taken for a time.
fn label_hides_a_time(label: [u8]) -> Bool {
  for at, c in label {
    if c is '#' | '(' { break }
    if c.is_digit() and label[at + 1..] is ['.' | ',' | ':', next, ..] and next.is_digit() {
      return true
    }
  }

  false
}

// Audacity gives both times, so whatever follows them can only be a label.
fn is_from_audacity(text: Str) -> Bool {
  fields = text.split('\t').list()
  fields.size == 3 and fields[..2].all(field => parse_time(field.trim()) is not none)
}

fn parse_mark(line: Int, text: Str) -> Mark {
  words = text.words().list()
  start = parse_time(words[0]) else fail BadMark { line, mistake: :not_a_time }

  // Anything after the times is a label.
  var end = start, label = words[1..].join(" ")
  if opens_with_an_end(label) {
    end = parse_time(words[1]) else fail BadMark { line, mistake: :not_a_time }
    label = words[2..].join(" ")
  }

  if label_hides_a_time(label) and not is_from_audacity(text) {
    fail BadMark { line, mistake: :time_in_label }
  }

  Mark { line, start, end: if end == start { none } else { end } }
}

fn parse_marks(text: Str) -> List<Mark> {
  var written = List<Mark>()
  for (number, line) in typed_lines.numbered_lines(text) {
    // Audacity writes a label's frequency range on a line that starts with a backslash.
    if line.words().first() == `\` { continue }
    written.push(parse_mark(number, line))
  }

  written
}

// The repetitions from the first `count` marks have a length, and each ends before the next starts.
spec fn run_in_turn(written: [Mark], count: Int) -> Bool {
  every later in 0..count {
    marks.has_length(written, later) and every earlier in 0..later {
      marks.end_of(written, earlier) is some(end) and end <= written[later].start
    }
  }
}

// Refuses the first mark whose repetition has no length, or is out of its place.
fn check(written: [Mark], recording_length: Duration) {
  claim if succeeds { run_in_turn(written, marks.repetition_count(written)) }
  claim if succeeds {
    not written.is_empty() and marks.follow_each_other(written, overlap: 0s)
  }

  if written.is_empty() { fail BadMark { line: 1, mistake: :no_end } }

  var earliest = 0s
  for index in 0..marks.repetition_count(written) {
    invariant earliest == if index == 0 { 0s } else { marks.end_of(written, index - 1) }

    Mark { line, start, .. } = written[index]
    end = marks.end_of(written, index) else fail BadMark { line, mistake: :no_end }
    if not (earliest <= start < end) { fail BadMark { line, mistake: :out_of_order } }
    if start >= recording_length { fail BadMark { line, mistake: :after_recording } }
    earliest = end
  }
}

spec fn never_overlap(repetitions: [Repetition]) -> Bool {
  every later in 0..repetitions.size {
    every earlier in 0..later { repetitions[earlier].end <= repetitions[later].start }
  }
}

// Her marks as she wrote them, and the repetitions that they make.
pub data Written { marks: List<Mark> = [], repetitions: List<Repetition> = [] }

pub fn parse(text: Str, recording_length: Duration) -> Written {
  claim if succeeds {
    not result.repetitions.is_empty() and marks.share_no_stroke(result.repetitions)
  }

  claim if succeeds {
    never_overlap(result.repetitions) and marks.follow_each_other(result.marks, overlap: 0s)
  }

  claim if succeeds { marks.keep_their_strokes(result.repetitions) }

  written = parse_marks(text)
  check(written, recording_length)
  Written { marks: written, repetitions: marks.repetitions_of(written) }
}
