import ./marks_file
import ./placement
import ./verdict { Verdict }

fn gins(times: [Duration]) -> List<Stroke> {
  times.map(time => Stroke { time, verdict: :named("gin"), strength: 50 })
}

fn onto_gin(text: Str, strokes: [Stroke]) -> Moved {
  move_marks(marks_file.parse(text, 1h).marks, strokes, "gin")
}

fn Moved.spans(self) -> List<(Duration, Duration)> {
  @repetitions.map(repetition => (repetition.start, repetition.end))
}

// Returns whether each repetition has a stroke that's played at this time.
fn Moved.holders(self, time: Duration) -> List<Bool> {
  @repetitions.map(repetition => marks.belongs_to(time, repetition))
}

test "a mark moves by 100 ms in either direction, and not a microsecond more" {
  near = each(0.9s, 1s, 1.000001s, 1.1s)
  moved = onto_gin("1\n2", gins([near, 1.899999s, 2.100001s]))
  expect moved.spans() == [(near, 2s)] and moved.left == [2s]
}

test "the nearest stroke draws a mark, or the earlier on a tie" {
  expect onto_gin("1\n2", gins([0.95s, 1.05s, 1.95s, 2.049999s])).spans() == [(0.95s, 2.049999s)]
}

const other_verdicts: List<Verdict> = [
  :named("pax"),
  :named("Gin"),
  :at_start("gin"),
  :uncertain(["gin", "pax"]),
  :unmatched,
]

test "only a stroke that has the name outright or by hand draws a mark" {
  other = Stroke { time: 1s, verdict: each(other_verdicts), strength: 100 }
  gin = Stroke { ..gins([1.09s])[0], origin: each(listing.Origin.all) }
  expect onto_gin("1\n2", [other]).left == [1s, 2s]
  expect onto_gin("1\n2", [other, gin]).spans() == [(1.09s, 2s)]
}

test "a written end stays, but one that's the next start or a point label moves" {
  strokes = gins([1.02s, 2.02s, 3.02s])
  expect onto_gin("1\n2 3", strokes).spans() == [(1.02s, 2.02s), (2.02s, 3s)]
  expect onto_gin("1 1\n2 2", strokes).spans() == [(1.02s, 2.02s)]
}

test "a start that moves back past a written end takes the strokes that they'd share" {
  moved = onto_gin("1 2\n2 3", gins([1s, 1.9s]))
  expect moved.spans() == [(1s, 2s), (1.9s, 3s)]
  expect moved.holders(1.839999s) == [true, false]
  expect moved.holders(each(1.84s, 1.9s, 1.99s)) == [false, true]
}

test "a start that moves away from a written end leaves that repetition its last strokes" {
  moved = onto_gin("1 2\n2 3", gins([1s, 2.07s]))
  expect moved.holders(1.999999s) == [true, false] and moved.holders(2s) == [false, false]
}

test "two starts can share a stroke if the first has its own end after it" {
  moved = onto_gin("0.95 1.02\n1.05 2", gins([1s]))
  expect moved.spans() == [(1s, 1.02s), (1s, 2s)] and moved.holders(1s) == [false, true]
}

test "a repetition that's left with no length is refused at its start's line" {
  rest = each("1.95\n2.05\n3", "1.95\n2.05", "1.95\n2.05 3", "1.95 2", "1.95 1.96")
  expect onto_gin("# take 2\n1\n\n{rest}", gins([2s])) fails NoLength { line: 4 }
}

// Times come in steps of 20 ms, so that many are tied, or are exactly 60 or 100 ms apart.
const step = 20ms

type Gap = Int where 1 <= it <= 16
type Pause = Int where 0 <= it <= 4

// A slow model of how README.md says that a mark moves. It looks outward from the mark, on the
// early side first.
fn stroke_near(time: Duration, strokes: [Stroke]) -> Duration? {
  for ms in 0..=100 {
    for there in [time - 1ms * ms, time + 1ms * ms] {
      if strokes.any(one => one.time == there and one.verdict == :named("gin")) { return there }
    }
  }

  none
}

// Each pass has a length, and an end of its own if it has a pause, even one of no time.
fn marks_for(passes: [(Gap, Pause?)]) -> List<Mark> {
  var written = List<Mark>(), start = 0s
  for i, (length, pause) in passes {
    written.push(Mark { line: i + 1, start, end: pause.map(_ => start + step * length) })
    start += step * (length + (pause else 0))
  }

  if passes.last() is some((_, none)) {
    written.push(Mark { line: passes.size + 1, start, end: none })
  }

  written
}

fn strokes_for(played: [(Gap, u8?)]) -> List<Stroke> {
  var strokes = List<Stroke>(), time = -step
  for (gap, other) in played {
    time += step * gap
    judged = other.map(pick => other_verdicts[Int(pick) % other_verdicts.size]) else :named("gin")
    strokes.push(Stroke { time, verdict: judged, strength: 50 })
  }

  strokes
}

test "marks are moved or refused as the model says, and no stroke is counted twice" (
  first: (Gap, Pause?),
  later: List<(Gap, Pause?)>,
  played: List<(Gap, u8?)>,
) {
  (written, strokes) = (marks_for([first] + later), strokes_for(played))
  text = written
    .map(mark => "{mark.start.float_seconds()} {(mark.end else mark.start).float_seconds()}")
    .join("\n")
  starts = written.map(mark => stroke_near(mark.start, strokes) else mark.start)
  spans = List.filled_by(later.size + 1, i => (starts[i], written[i].end else starts[i + 1]))
  if spans.find_where(((start, end)) => start >= end) is some(at) {
    expect onto_gin(text, strokes) fails NoLength { line } and line == at + 1
    return
  }

  moved = onto_gin(text, strokes)
  expect moved.spans() == spans and moved.marks.size == written.size
  expect moved.left
    == written.filter(mark => stroke_near(mark.start, strokes) is none).map(mark => mark.start)

  placed = placement.find_places(strokes, moved.repetitions).flat_map(place => place.strokes)
  for stroke in strokes {
    latest = starts.count(start => start - 60ms <= stroke.time) - 1
    is_inside = spans.get(latest) is some((_, end)) and stroke.time < end
    expected: List<Int> = if is_inside { [latest] } else { [] }
    expect placed.filter(one => one.stroke == stroke).map(one => one.index) == expected
  }
}
