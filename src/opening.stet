// Moves her marks onto the stroke that opens the phrase.
import ./listing { Stroke }
import ./marks { Mark, Repetition }

// A mark can move this far.
const reach = 100ms

// The repetition whose mark is on this line of her file would be left with no length.
pub data NoLength { line: Int }

pub const no_length_message =
  "once the marks are moved, this repetition's start is no longer before its end"

fn times_of(name: Str, strokes: [Stroke]) -> List<Duration> {
  strokes.filter(stroke => stroke.verdict == :named(name)).map(stroke => stroke.time)
}

// Returns the opening that a mark at this time moves onto.
fn target(time: Duration, openings: [Duration]) -> Duration? {
  nearest = try openings.min_by(opening => ((opening - time).abs(), opening))
  if (nearest - time).abs() <= reach { nearest } else { none }
}

spec fn is_preferred(chosen: Duration, other: Duration, time: Duration) -> Bool {
  if other < chosen {
    (chosen - time).abs() < (other - time).abs()
  } else {
    (chosen - time).abs() <= (other - time).abs()
  }
}

spec fn can_draw(stroke: Stroke, name: Str, time: Duration) -> Bool {
  stroke.verdict is :named(given) and given == name and (stroke.time - time).abs() <= 100ms
}

// `left` has the times of the marks that had no stroke with this name to move onto.
pub data Moved {
  name: Text,
  marks: List<Mark>,
  left: List<Duration>,
  repetitions: List<Repetition>,
}

pub fn move_marks(written: [Mark], strokes: [Stroke], name: Str) -> Moved {
  proved require marks.follow_each_other(written, overlap: 0s)

  // A mark moves only onto a stroke of that type, and never by more than 100 ms. An end stays.
  claim if succeeds {
    result.marks.size == written.size and every i, was in written {
      result.marks[i] == was or any stroke in strokes {
        can_draw(stroke, name, was.start) and result.marks[i] == Mark { ..was, start: stroke.time }
      }
    }
  }

  // If any such stroke is in reach, the mark is on the nearest, or the earlier on a tie.
  claim if succeeds {
    every i, was in written {
      every other in strokes {
        if can_draw(other, name, was.start) {
          any stroke in strokes {
            can_draw(stroke, name, was.start)
              and stroke.time == result.marks[i].start
              and is_preferred(stroke.time, other.time, was.start)
          }
        }
      }
    }
  }

  // Otherwise it's reported as left.
  claim if succeeds {
    every was in written {
      result.left.has(was.start) != any stroke in strokes { can_draw(stroke, name, was.start) }
    }
  }

  // The repetitions follow the moved marks, and no stroke is in two, even where they now overlap.
  claim if succeeds { marks.run_between(result.repetitions, result.marks) }
  claim if succeeds {
    marks.share_no_stroke(result.repetitions) and marks.keep_their_strokes(result.repetitions)
  }

  openings = times_of(name, strokes)
  moved = written.map(mark => Mark { ..mark, start: target(mark.start, openings) else mark.start })
  left = written.map(mark => mark.start).filter(start => target(start, openings) is none)
  for index in 0..marks.repetition_count(moved) {
    if not marks.has_length(moved, index) { fail NoLength { line: moved[index].line } }
  }

  Moved { name, marks: moved, left, repetitions: marks.repetitions_of(moved) }
}
