// How a stroke's spectrum unfolds, from just before its attack until well into its ring.
import math
import ./nmf { Column }
import ./sound { Sound }
import ./spectrum { Analyzer, Spectrum }

const window_length = 20ms
const frame_step = 2500us

// A frame hears this much sound on each side of its middle.
pub const frame_reach = window_length / 2

// A shape takes in this much sound after the attack.
pub const length = 250ms

// A frame's age is the time from the attack to its middle.
const first_age = -frame_reach
pub const last_age = length - frame_reach
const frame_count = (last_age - first_age) / frame_step + 1

// Examples are compared by their heads, which are this long.
const head_length = 80ms

// In a copy, at least this share of a head's cells have the same power, to within a tenth.
const min_copied_share = 0.7
const same_power = 0.9

pub type Shape { frames: List<Spectrum> } where frames.size == frame_count

// Returns an analyzer whose spectra can be compared with a shape's.
pub fn analyzer_for(sound: Sound, bands: Int) -> Analyzer { Analyzer(sound, window_length, bands) }

pub fn measure(analyzer: Analyzer, attack: Int) -> Shape {
  ages = List.filled_by(frame_count, frame => first_age + frame_step * frame)
  Shape { frames: ages.map(age => analyzer.spectrum_at(attack + analyzer.sound.samples_in(age))) }
}

pub fn Shape.bands(self) -> Int { @frames[0].size }

fn flattened(frames: [Spectrum], bands: Int) -> Column {
  frames.flat_map(frame => copy frame[..bands])
}

fn Shape.head(self, bands: Int) -> Column {
  flattened(@frames[..(head_length - first_age) / frame_step], bands)
}

pub fn Shape.peak_power(self) -> F64 {
  var peak = 0.0
  for frame in @frames { peak = max(peak, math.sum(frame)) }
  peak
}

// Returns the spectrum at any age up to `last_age`, which needn't fall on a frame.
pub fn Shape.at_age(self, age: Duration) -> Spectrum {
  require age <= last_age

  if age <= first_age { return List.filled(@bands(), 0.0) }
  later = (age - first_age).round_up(frame_step) / frame_step
  weight = (first_age + frame_step * later - age).float_seconds() / frame_step.float_seconds()
  List.filled_by(@bands(), band => {
    weight * @frames[later - 1][band] + (1.0 - weight) * @frames[later][band]
  })
}

// Returns how much two heads overlap once they're equally loud, from 0 to 1.
pub fn Shape.likeness(self, other: Shape) -> F64 {
  bands = min(@bands(), other.bands())
  ours = nmf.normalized(@head(bands).map(power => power.sqrt()))
  theirs = nmf.normalized(other.head(bands).map(power => power.sqrt()))
  math.sum_of_pairs(ours, theirs, (a, b) => min(a, b))
}

// Returns whether two heads are one recording of one stroke, at any volume. No two strokes share
// the fine detail of their cracks, or of the noise behind them.
pub fn Shape.is_copy_of(self, other: Shape) -> Bool {
  claim if self == other { result }

  if self == other { return true }
  bands = min(@bands(), other.bands())
  (ours, theirs) = (nmf.normalized(@head(bands)), nmf.normalized(other.head(bands)))
  agreeing = math.sum_of_pairs(ours, theirs, (a, b) => {
    if min(a, b) > same_power * max(a, b) { 1.0 } else { 0.0 }
  })

  agreeing > min_copied_share * F64(ours.size)
}

// Returns the shape that best explains all of these, in the bands that they have in common.
pub fn learn(shapes: [Shape]) -> Shape {
  bands = shapes.map(one => one.bands()).min() else panic("there's no shape to learn from")
  part = nmf.learn_part(shapes.map(one => flattened(one.frames, bands)))
  Shape { frames: part.chunks(bands).map(frame => copy frame) }
}
