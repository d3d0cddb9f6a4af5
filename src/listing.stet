// The list of strokes, which labeling makes and she corrects. It knows nothing of audio.
import ./percent { Percent }
import ./verdict { Verdict }

pub type Origin = labeled | named_by_hand | added_by_hand

// A heard stroke's `strength` is its amplitude, as a percentage of the strongest heard stroke's.
pub data Stroke { time: Duration, verdict: Verdict, strength: Percent, origin: Origin = :labeled }

// A line of the list. A sound that's taken for the room, or that she has dropped, isn't a stroke,
// so it has only a time.
pub type Line = stroke(Stroke) | room(Duration) | dropped(Duration)

pub fn Line.time(self) -> Duration {
  match self {
    :stroke(stroke) => stroke.time
    :room(time) | :dropped(time) => time
  }
}

pub fn Line.has_origin(self, origin: Origin) -> Bool {
  self is :stroke(stroke) and stroke.origin == origin
}

pub spec fn is_in_order(lines: [Line]) -> Bool {
  every later in 0..lines.size {
    every earlier in 0..later { lines[earlier].time() < lines[later].time() }
  }
}

pub fn strokes_in(lines: [Line]) -> List<Stroke> {
  claim result.map(stroke => Line.stroke(stroke))
    == lines.filter(line => line is not :room(_) | :dropped(_))

  lines.filter_map(line => if line is :stroke(stroke) { stroke } else { none })
}

pub spec fn is_same_but_for_strength(line: Line, was: Line) -> Bool {
  match (line, was) {
    (:stroke(now), :stroke(then)) => now == Stroke { ..then, strength: now.strength }
    else => line == was
  }
}

// Returns the lines with each stroke's strength worked out afresh from its amplitude.
pub fn scaled(lines: [Line], amplitudes: [F64]) -> List<Line> {
  require amplitudes.size == lines.size
  claim result.size == lines.size
  claim every i, line in lines { is_same_but_for_strength(result[i], line) }

  var strongest = 0.0
  for i, line in lines {
    if line is :stroke(_) { strongest = max(strongest, amplitudes[i]) }
  }

  List.filled_by(lines.size, i => {
    :stroke(stroke) = lines[i] else return lines[i]
    :stroke(Stroke { ..stroke, strength: percent.of(amplitudes[i], strongest) })
  })
}

// The uncorrected list. Every line has an amplitude, since she may name even the room's.
pub data Labeled { lines: List<Line>, amplitudes: List<F64> } where amplitudes.size == lines.size
