// Moves her marks onto the stroke that opens the phrase.
import ./labeling { Stroke }
import ./marks { BadMark, Mark, Repetition }

// A mark can move this far.
const reach = 100ms

fn times_of(name: Str, strokes: [Stroke]) -> List<Duration> {
  strokes.filter(stroke => stroke.verdict == :named(name)).map(stroke => stroke.time)
}

// Returns the opening that a mark at this time moves onto.
fn target(time: Duration, openings: [Duration]) -> Duration? {
  nearest = try openings.min_by(opening => ((opening - time).abs(), opening))
  if (nearest - time).abs() <= reach { nearest } else { none }
}

// `left` has the times of the marks that had no stroke with this name to move onto.
pub data Moved {
  name: Text,
  marks: List<Mark>,
  left: List<Duration>,
  repetitions: List<Repetition>,
}

pub fn move_marks(written: [Mark], strokes: [Stroke], name: Str) -> Moved {
  openings = times_of(name, strokes)
  moved = written.map(mark => Mark { ..mark, start: target(mark.start, openings) else mark.start })
  left = written.map(mark => mark.start).filter(start => target(start, openings) is none)
  repetitions = marks.repetitions_of(moved) catch BadMark { line, mistake: :out_of_order } {
    fail BadMark { line, mistake: :moved_to_end }
  }

  Moved { name, marks: moved, left, repetitions }
}
