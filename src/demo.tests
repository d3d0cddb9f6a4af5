// The drum of test/demo.py. Its hand strokes have few notes and a faint crack, and its stick's
// crack is loud in every band, so they mask each other more than drum.tests's strokes do.
import math { tau }
import random { Rng }
import ./examples
import ./kit { Kit }
import ./sound { Sound }

const rate = 22_050

// `decay` is in seconds, and `crack` is the level of the noise.
pub table Voice | hertz: [F64; 4]                | levels: [F64; 4]     | decay: F64 | crack: F64 {
  gin           | [92.0, 225.0, 350.0, 0.0]      | [1.0, 0.5, 0.1, 0.0] | 0.15       | 0.1
  pin           | [225.0, 350.0, 480.0, 0.0]     | [1.0, 0.6, 0.3, 0.0] | 0.12       | 0.2
  pax           | [480.0, 640.0, 870.0, 1200.0]  | [0.5, 0.6, 0.6, 0.4] | 0.025      | 0.8
  tan           | [350.0, 870.0, 1900.0, 3100.0] | [0.3, 0.3, 0.4, 0.4] | 0.05       | 1.2
}

pub data Beat { time: Duration, voice: Voice, force: F64 = 1.0 }

fn add_beat(edit out: [F32], beat: Beat, edit rng: Rng) {
  gain = 0.2 * beat.force
  fade = (-1.0 / (beat.voice.decay * F64(rate))).exp()
  for note, hertz in beat.voice.hertz {
    turn = tau * hertz * (1.0 + 0.01 * rng.normal()) / F64(rate)
    (cosine, sine) = (fade * turn.cos(), fade * turn.sin())
    var real = gain * beat.voice.levels[note] * (1.0 + 0.1 * rng.normal()), imaginary = 0.0
    for edit sample in out {
      if real.abs() + imaginary.abs() < 1e-5 { break }
      sample += F32(imaginary)
      (real, imaginary) = (real * cosine - imaginary * sine, real * sine + imaginary * cosine)
    }
  }

  for i, edit sample in out[..rate / 15] {
    level = gain * beat.voice.crack * (-F64(i) / (0.006 * F64(rate))).exp()
    sample += F32(level * (2.0 * rng.float() - 1.0))
  }
}

pub fn record(seed: u64, beats: [Beat], hiss: F64 = 0.0005) -> Sound {
  var rng = random.new(seed), recorded = Sound { rate, samples: [] }
  length = (beats.map(beat => beat.time).max() else 0s) + 500ms
  for _ in 0..recorded.samples_in(length) { recorded.samples.push(F32(hiss * rng.normal())) }
  for beat in beats {
    start = recorded.samples_in(beat.time)
    add_beat(edit recorded.samples[start..], beat, edit rng)
  }

  recorded
}

// Returns even strokes of one force, which go through the voices in turn.
pub fn run(voices: [Voice], gap: Duration, count: Int) -> List<Beat> {
  List.filled_by(count, i => Beat { time: 100ms + gap * i, voice: voices[i % voices.size] })
}

// Returns a kit that has every voice under its own name.
pub fn whole_kit() -> Kit {
  kit.learn(Voice.all.map(voice => {
    recorded = record(100, run([voice], 700ms, 3))
    examples.review(voice.name, [examples.Take { file: "take.wav", sound: recorded }])
  }))
}
