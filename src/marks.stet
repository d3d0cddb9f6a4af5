// Divides time into repetitions at her marks, and says which one a stroke belongs to.

// A stroke that comes this much ahead of a repetition's start belongs to that repetition.
const anticipation = 60ms

// `handover` is the last part of a repetition, in which a stroke is an early start of the next.
// It's longer than `anticipation` only if the next one's start was moved to before this one's end.
pub data Repetition { start: Duration, end: Duration, handover: Duration = anticipation }
  where 0s <= start < end and 0s <= handover

pub fn Repetition.length(self) -> Duration { @end - @start }

pub fn belongs_to(time: Duration, repetition: Repetition) -> Bool {
  repetition.start - anticipation <= time < repetition.end - repetition.handover
}

// `line` is its line number in her file.
pub data Mark { line: Int, start: Duration, end: Duration? }

// The starts are in order, and no end is more than `overlap` past a later start.
pub spec fn follow_each_other(marks: [Mark], overlap: Duration) -> Bool {
  every later in 0..marks.size {
    every earlier in 0..later {
      marks[earlier].start <= marks[later].start
        and if marks[earlier].end is some(end) { end - marks[later].start <= overlap }
    }
  }
}

spec fn hands_over_to(repetition: Repetition, next_start: Duration) -> Bool {
  repetition.end - repetition.handover <= next_start - 60ms
}

// All of a repetition's strokes come before those of any later one, even if the two overlap.
pub spec fn share_no_stroke(repetitions: [Repetition]) -> Bool {
  every later in 0..repetitions.size {
    every earlier in 0..later {
      hands_over_to(repetitions[earlier], repetitions[later].start)
    }
  }
}

// A stroke between a repetition's marks stays in it, unless it's just ahead of the next one.
pub spec fn keeps_its_strokes(repetition: Repetition, next_start: Duration) -> Bool {
  every time: Duration {
    if repetition.start <= time < repetition.end and time < next_start - 60ms {
      belongs_to(time, repetition)
    }
  }
}

pub spec fn keep_their_strokes(repetitions: [Repetition]) -> Bool {
  every i, one in repetitions {
    keeps_its_strokes(one, repetitions.get(i + 1)?.start else one.end)
  }
}

// A repetition runs from each mark to its own end, or else to the next mark if there is one.
pub spec fn run_between(repetitions: [Repetition], marks: [Mark]) -> Bool {
  repetitions.size <= marks.size and every i, mark in marks {
    if (mark.end else marks.get(i + 1)?.start) is some(end) {
      repetitions.get(i) is some(one) and one.start == mark.start and one.end == end
    } else {
      repetitions.size == i
    }
  }
}

// Every mark starts a repetition, except a closing one.
pub fn repetition_count(marks: [Mark]) -> Int {
  is_closed = marks.size >= 2 and marks.last_items(2).all(mark => mark.end is none)
  if is_closed { marks.size - 1 } else { marks.size }
}

// A mark with no end of its own runs to the next one.
pub fn end_of(marks: [Mark], index: Int) -> Duration? {
  marks[index].end else marks.get(index + 1)?.start
}

// Returns whether a repetition can run from the mark at this index.
pub fn has_length(marks: [Mark], index: Int) -> Bool {
  end_of(marks, index) is some(end) and 0s <= marks[index].start < end
}

fn repetition_at(marks: [Mark], index: Int) -> Repetition {
  end = end_of(marks, index) else panic("every repetition has a length")

  // A closing mark counts as a start, since she may finish on the downbeat there, or play on.
  pause = marks.get(index + 1).map(next => next.start - end) else anticipation
  Repetition { start: marks[index].start, end, handover: max(anticipation - pause, 0s) }
}

pub fn repetitions_of(marks: [Mark]) -> List<Repetition> {
  proved require follow_each_other(marks, overlap: 100ms)
  proved require every index in 0..repetition_count(marks) { has_length(marks, index) }
  claim run_between(result, marks)
  claim share_no_stroke(result) and keep_their_strokes(result)

  List.filled_by(repetition_count(marks), index => repetition_at(marks, index))
}
