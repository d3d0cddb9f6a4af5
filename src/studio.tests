// Records a synthetic drum for tests. There are two, in drum.tests and demo.tests, and they catch
// different bugs.
import random { Rng }
import ./examples { ExampleSet }
import ./kit { Kit }
import ./sound { SampleRate, Sound }

// A way of striking one of the drums.
pub trait Playable {
  folder_name(self) -> Str

  // Adds one stroke, which starts at the first sample of `out`.
  add_to(self, edit out: [F32], force: F64, rate: SampleRate, edit rng: Rng)

  // Returns the take that `whole_kit` learns it from.
  examples_take(self) -> Sound
}

pub data HitOf<T> { time: Duration, touch: T, force: F64 = 1.0 }

pub data Studio { seed: u64 = 1, rate: SampleRate = 16_000, hiss: F64 = 0.0003, offset: F64 = 0.0 }

pub fn Studio.record<T: Playable>(self, hits: [HitOf<T>]) -> Sound {
  var rng = random.new(@seed), recorded = Sound { rate: @rate, samples: [] }
  length = (hits.map(hit => hit.time).max() else 0s) + 500ms
  for _ in 0..recorded.samples_in(length) {
    recorded.samples.push(F32(@offset + @hiss * rng.normal()))
  }

  for hit in hits {
    start = recorded.samples_in(hit.time)
    hit.touch.add_to(edit recorded.samples[start..], hit.force, @rate, edit rng)
  }

  recorded
}

// Adds a note that dies away. At each sample, it turns by `turn` radians and is scaled by `fade`.
pub fn add_note(edit out: [F32], level: F64, turn: F64, fade: F64) {
  (cosine, sine) = (fade * turn.cos(), fade * turn.sin())
  var real = level, imaginary = 0.0
  for edit sample in out {
    sample += F32(imaginary)
    (real, imaginary) = (real * cosine - imaginary * sine, real * sine + imaginary * cosine)
    if real.abs() + imaginary.abs() < 1e-5 { break }
  }
}

pub fn reviewed(name: Str, recorded: Sound) -> ExampleSet {
  examples.review(name, [examples.Take { file: "take.wav", sound: recorded }])
}

// Returns a kit that has each of a drum's touches, in order, under its own name.
pub fn whole_kit<T: Playable>(touches: [T]) -> Kit {
  kit.learn(touches.map(touch => reviewed(touch.folder_name(), touch.examples_take())))
}
