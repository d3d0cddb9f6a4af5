// Reads the marks with which she divides a recording into repetitions. Audacity's exported labels
// are in this form too.
import unicode
import ./typed_lines { parse_time }

// A stroke that comes this much ahead of a repetition's start belongs to that repetition.
const anticipation = 60ms

// `handover` is the last part of a repetition, in which a stroke is an early start of the next.
// It's longer than `anticipation` only if the next one's start was moved to before this one's end.
pub data Repetition { start: Duration, end: Duration, handover: Duration = anticipation }
  where 0s <= start < end and 0s <= handover

pub fn Repetition.length(self) -> Duration { @end - @start }

pub fn belongs_to(time: Duration, repetition: Repetition) -> Bool {
  repetition.start - anticipation <= time < repetition.end - repetition.handover
}

pub table Mistake | message: Str {
  not_a_time      | typed_lines.expected_a_time
  time_in_label   | "its label seems to have a time in it. Write one mark on each line, or a start and an end with only space between them, as in 4.25 6.5"
  out_of_order    | "marks have to be in order, and repetitions can't overlap"
  after_recording | "this repetition starts after the recording ends"
  no_end          | "a repetition needs a mark at its start and another at its end"
  moved_to_end    | "once the marks are moved, this repetition's start is no longer before its end"
}

pub data BadMark { line: Int, mistake: Mistake }

// A mark with no end of its own runs to the next one.
pub data Mark { line: Int, start: Duration, end: Duration? }

// A number with only punctuation before it, as in "1 - 2", was meant as an end.
fn is_label(text: Str) -> Bool {
  for c in text.chars {
    if c.is_digit() { return false }
    if unicode.is_letter(c) or c is '#' | '(' { return true }
  }

  true
}

// A whole number is too common in a label, as in "take 2", to be taken for a time.
fn has_a_time(label: [u8]) -> Bool {
  for at, c in label {
    if c is '#' | '(' { break }
    if c.is_digit() and label[at + 1..] is ['.' | ',' | ':', next, ..] and next.is_digit() {
      return true
    }
  }

  false
}

// Audacity gives both times, so whatever follows them can only be a label.
fn is_from_audacity(text: Str) -> Bool {
  fields = text.split('\t').list()
  fields.size == 3 and fields[..2].all(field => parse_time(field.trim()) is not none)
}

fn parse_mark(line: Int, text: Str) -> Mark {
  words = text.words().list()
  start = parse_time(words[0]) else fail BadMark { line, mistake: :not_a_time }

  // Anything after the times is a label.
  var end = start, label = words[1..].join(" ")
  if not is_label(label) {
    end = parse_time(words[1]) else fail BadMark { line, mistake: :not_a_time }
    label = words[2..].join(" ")
  }

  if has_a_time(label) and not is_from_audacity(text) {
    fail BadMark { line, mistake: :time_in_label }
  }

  Mark { line, start, end: if end == start { none } else { end } }
}

fn parse_marks(text: Str) -> List<Mark> {
  var marks = List<Mark>()
  for (number, line) in typed_lines.numbered_lines(text) {
    // Audacity writes a label's frequency range on a line that starts with a backslash.
    if line.words().first() == `\` { continue }
    marks.push(parse_mark(number, line))
  }

  marks
}

// The starts are in order, and no end is more than `overlap` past a later start.
pub spec fn follow_each_other(marks: [Mark], overlap: Duration) -> Bool {
  every later in 0..marks.size {
    every earlier in 0..later {
      marks[earlier].start <= marks[later].start
        and if marks[earlier].end is some(end) { end - marks[later].start <= overlap }
    }
  }
}

spec fn never_overlap(repetitions: [Repetition]) -> Bool {
  every later in 0..repetitions.size {
    every earlier in 0..later { repetitions[earlier].end <= repetitions[later].start }
  }
}

spec fn hands_over_to(repetition: Repetition, next_start: Duration) -> Bool {
  repetition.end - repetition.handover <= next_start - 60ms
}

// All of a repetition's strokes come before those of any later one.
pub spec fn are_in_order(repetitions: [Repetition]) -> Bool {
  every later in 0..repetitions.size {
    every earlier in 0..later {
      hands_over_to(repetitions[earlier], repetitions[later].start)
    }
  }
}

// A stroke between a repetition's marks stays in it, unless it's just ahead of the next one.
pub spec fn keeps_its_strokes(repetition: Repetition, next_start: Duration) -> Bool {
  every time: Duration {
    if repetition.start <= time < repetition.end and time < next_start - 60ms {
      belongs_to(time, repetition)
    }
  }
}

pub spec fn keep_their_strokes(repetitions: [Repetition]) -> Bool {
  every i, one in repetitions {
    keeps_its_strokes(one, repetitions.get(i + 1)?.start else one.end)
  }
}

// A repetition runs from each mark to its own end, or else to the next mark if there is one.
pub spec fn run_between(repetitions: [Repetition], marks: [Mark]) -> Bool {
  repetitions.size <= marks.size and every i, mark in marks {
    if (mark.end else marks.get(i + 1)?.start) is some(end) {
      repetitions.get(i) is some(one) and one.start == mark.start and one.end == end
    } else {
      repetitions.size == i
    }
  }
}

// Every mark starts a repetition, except a closing one.
fn repetition_count(marks: [Mark]) -> Int {
  is_closed = marks.size >= 2 and marks.last_items(2).all(mark => mark.end is none)
  if is_closed { marks.size - 1 } else { marks.size }
}

fn repetition_at(marks: [Mark], index: Int) -> Repetition {
  Mark { line, start, .. } = marks[index]

  // A closing mark counts as a start, since she may finish on the downbeat there, or play on.
  next_start = marks.get(index + 1)?.start
  end = marks[index].end else next_start else fail BadMark { line, mistake: :no_end }
  if not (0s <= start < end) { fail BadMark { line, mistake: :out_of_order } }

  pause = next_start.map(next => next - end) else anticipation
  Repetition { start, end, handover: max(anticipation - pause, 0s) }
}

pub fn repetitions_of(marks: [Mark]) -> List<Repetition> {
  proved require follow_each_other(marks, overlap: 100ms)
  claim if succeeds { run_between(result, marks) }
  claim if succeeds { are_in_order(result) and keep_their_strokes(result) }

  List.filled_by(repetition_count(marks), index => repetition_at(marks, index))
}

// Her marks as she wrote them, and the repetitions that they make.
pub data Written { marks: List<Mark> = [], repetitions: List<Repetition> = [] }

pub fn parse(text: Str, recording_length: Duration) -> Written {
  claim if succeeds {
    not result.repetitions.is_empty() and are_in_order(result.repetitions)
  }

  claim if succeeds {
    never_overlap(result.repetitions) and follow_each_other(result.marks, overlap: 0s)
  }

  claim if succeeds { keep_their_strokes(result.repetitions) }

  marks = parse_marks(text)
  var repetitions = List<Repetition>()
  for i in 0..repetition_count(marks) {
    Mark { line, start, .. } = marks[i]
    repetition = repetition_at(marks, i)
    earliest = repetitions.last()?.end else 0s
    if start < earliest { fail BadMark { line, mistake: :out_of_order } }
    if start >= recording_length { fail BadMark { line, mistake: :after_recording } }
    repetitions.push(repetition)
  }

  if repetitions.is_empty() { fail BadMark { line: 1, mistake: :no_end } }
  Written { marks, repetitions }
}
