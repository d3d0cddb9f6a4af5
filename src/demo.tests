// The drum of test/helpers/demo.py. Its hand strokes have few notes and a faint crack, and its
// stick's crack is loud in every band, so they mask each other more than drum.tests's strokes do.
import math { tau }
import random { Rng }
import ./sound { SampleRate, Sound }
import ./studio { HitOf, Playable, Studio, add_note }

pub fn demo_studio(seed: u64, hiss: F64 = 0.0005) -> Studio { Studio { seed, rate: 22_050, hiss } }

// `decay` is in seconds, and `crack` is the level of the noise.
pub table Voice | hertz: [F64; 4]                | levels: [F64; 4]     | decay: F64 | crack: F64 {
  gin           | [92.0, 225.0, 350.0, 0.0]      | [1.0, 0.5, 0.1, 0.0] | 0.15       | 0.1
  pin           | [225.0, 350.0, 480.0, 0.0]     | [1.0, 0.6, 0.3, 0.0] | 0.12       | 0.2
  pax           | [480.0, 640.0, 870.0, 1200.0]  | [0.5, 0.6, 0.6, 0.4] | 0.025      | 0.8
  tan           | [350.0, 870.0, 1900.0, 3100.0] | [0.3, 0.3, 0.4, 0.4] | 0.05       | 1.2
}

pub Voice is Playable {
  fn folder_name(self) -> Str { @name }

  fn add_to(self, edit out: [F32], force: F64, rate: SampleRate, edit rng: Rng) {
    gain = 0.2 * force
    fade = (-1.0 / (@decay * F64(rate))).exp()
    for note, hertz in @hertz {
      turn = tau * hertz * (1.0 + 0.01 * rng.normal()) / F64(rate)
      add_note(edit out, gain * @levels[note] * (1.0 + 0.1 * rng.normal()), turn, fade)
    }

    for i, edit sample in out[..rate / 15] {
      level = gain * @crack * (-F64(i) / (0.006 * F64(rate))).exp()
      sample += F32(level * (2.0 * rng.float() - 1.0))
    }
  }

  fn examples_take(self) -> Sound { demo_studio(100).record(run([self], 700ms, 3)) }
}

// Returns even strokes of one force, which go through the voices in turn.
pub fn run(voices: [Voice], gap: Duration, count: Int) -> List<HitOf<Voice>> {
  List.filled_by(count, i => HitOf { time: 100ms + gap * i, touch: voices[i % voices.size] })
}
