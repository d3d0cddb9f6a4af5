// A synthetic drum for tests. Its strokes share one skin's modes, as a real drum's do, and no two
// come out the same.
import math { tau }
import random { Rng }
import ./examples { ExampleSet }
import ./sound { SampleRate, Sound }
import ./spectrum
import ./studio { HitOf, Playable, Studio, add_note, reviewed }

const mode_hertz = [95.0, 240.0, 385.0, 520.0, 690.0, 910.0, 1270.0]

// `ring` and `crack_time` are decay times in seconds. The crack is noise around `crack_hertz`.
pub table Touch | modes: [F64; 7]                       | ring: F64 | crack: F64 | crack_hertz: F64 | crack_time: F64 {
  bass          | [1.0, 0.5, 0.1, 0.05, 0.02, 0.0, 0.0] | 0.16      | 0.10       | 500.0            | 0.006
  tone          | [0.1, 1.0, 0.6, 0.3, 0.1, 0.03, 0.0]  | 0.16      | 0.15       | 1000.0           | 0.006
  slap          | [0.1, 0.2, 0.4, 0.6, 0.6, 0.5, 0.3]   | 0.04      | 0.60       | 1800.0           | 0.012
  stick         | [0.05, 0.4, 0.4, 0.3, 0.3, 0.3, 0.3]  | 0.12      | 0.80       | 4000.0           | 0.006
}

pub type Hit = HitOf<Touch>

fn varied(edit rng: Rng, value: F64, spread: F64) -> F64 { value * (spread * rng.normal()).exp() }

fn add_modes(edit out: [F32], touch: Touch, force: F64, rate: F64, edit rng: Rng) {
  for mode, hertz in mode_hertz {
    turn = tau * varied(edit rng, hertz, 0.01) / rate
    decay = (-(1.0 + hertz / 700.0) / (varied(edit rng, touch.ring, 0.1) * rate)).exp()
    add_note(edit out, varied(edit rng, 0.15 * force * touch.modes[mode], 0.15), turn, decay)
  }
}

fn add_crack(edit out: [F32], touch: Touch, force: F64, rate: F64, edit rng: Rng) {
  feedback = 1.4 * (tau * touch.crack_hertz / rate).cos()
  decay = (-1.0 / (touch.crack_time * rate)).exp()
  var level = varied(edit rng, 0.1 * force * touch.crack, 0.15), last = 0.0, earlier = 0.0
  for edit sample in out {
    (last, earlier) = (level * rng.normal() + feedback * last - 0.49 * earlier, last)
    sample += F32(last)
    level *= decay
    if level < 1e-6 { break }
  }
}

pub Touch is Playable {
  fn folder_name(self) -> Str { @name }

  fn add_to(self, edit out: [F32], force: F64, rate: SampleRate, edit rng: Rng) {
    add_modes(edit out, self, force, F64(rate), edit rng)
    add_crack(edit out, self, force, F64(rate), edit rng)
  }

  fn examples_take(self) -> Sound { Studio { seed: 100 }.record(isolated(self, 4)) }
}

// An open stroke rings on in many notes, which can be close together. A note's level falls with its
// pitch, to the power of `tilt`. Every pitch starts higher by the fraction `glide`, and settles.
pub data OpenStroke {
  hertz: List<F64>,
  ring: F64 = 0.06,
  crack: F64 = 2.0,
  tilt: F64 = 0.0,
  glide: F64 = 0.0,
}

pub const open_stick = OpenStroke {
  hertz: [210, 334, 449, 483, 557, 613, 664, 735, 756, 853, 966, 1134, 1302, 1533].map(n => F64(n)),
}

pub const open_hand = OpenStroke { ..open_stick, ring: 0.12, crack: 0.3, tilt: 1.0 }

// Returns a third of a second that has one stroke, 20 ms in. Every stroke's first 10 ms are equally
// strong, so that a gain is an exact ratio of strengths.
pub fn OpenStroke.struck_in(self, studio: Studio) -> Sound {
  var rng = random.new(studio.seed)
  ages = List.filled_by(studio.rate * 32 / 100, i => F64(i) / F64(studio.rate))
  crack = varied(edit rng, @crack, 0.1)
  var wave = ages.map(age => crack * rng.normal() * (-age / 0.003).exp())
  fades = ages.map(age => (-age / @ring).exp())
  turns = ages.map(age => tau * (age + @glide * 0.03 * (1.0 - (-age / 0.03).exp())))
  for hertz in @hertz {
    pitch = varied(edit rng, hertz, 0.01)
    level = varied(edit rng, (210.0 / hertz).pow(@tilt), 0.1)
    for i, edit sample in wave { sample += level * fades[i] * (pitch * turns[i]).sin() }
  }

  attack = wave[..studio.rate / 100]
  gain = 0.07 / (math.dot(attack, attack) / F64(attack.size)).sqrt()
  padded = List.filled(studio.rate / 50, 0.0) + wave
  Sound {
    rate: studio.rate,
    samples: padded.map(sample => F32(gain * sample + studio.hiss * rng.normal())),
  }
}

// Returns the first sound with the second added to it, at a delay and a gain.
pub fn mixed(first: Sound, second: Sound, delay: Duration, gain: F64) -> Sound {
  lag = first.samples_in(delay)
  var heard = copy first
  for i, edit sample in heard.samples { sample += F32(gain * second.sample(i - lag)) }
  heard
}

// Adds a short, soft tone that's like no stroke.
pub fn add_beep(edit recorded: Sound, time: Duration, level: F64 = 0.05) {
  start = recorded.samples_in(time)
  rate = F64(recorded.rate)
  for i, edit sample in recorded.samples[start..] {
    age = F64(i) / rate
    sample += F32(level * (-(age / 0.1).powi(4)).exp() * (tau * 3000.0 * age).sin())
  }
}

// Returns the sound as it's heard among four walls. The first echo comes back after 23 ms, at this
// fraction of the amplitude.
pub fn with_echoes(dry: Sound, gain: F64) -> Sound {
  var heard = copy dry
  for (delay, share) in [(23ms, 1.0), (41ms, -0.7), (67ms, 0.5), (131ms, 0.25)] {
    lag = dry.samples_in(delay)
    for i, edit sample in heard.samples { sample += F32(gain * share * dry.sample(i - lag)) }
  }

  heard
}

// Reverberation is noise that starts `late`, dies by 60 dB in 0.6 s, and has `decibels` more energy
// in all than the direct sound.
pub data Hall { late: Duration = 25ms, decibels: F64 = -6.0, seed: u64 = 0 }

pub fn Hall.around(self, dry: Sound) -> Sound {
  size = dry.samples_in(600ms)
  var rng = random.new(@seed), backward = List<F64>()

  // Drawn backward, a Studio's seed would give its crack in reverse, and focus that into a click.
  for age in 0..size {
    backward.push(rng.normal() * F64(0.001).pow(F64(age) / F64(size)))
  }

  backward.reverse()
  gain = (spectrum.power_ratio(@decibels) / math.dot(backward, backward)).sqrt()

  past = dry.excerpt(1 - size - dry.samples_in(@late), dry.samples.size)
  var heard = copy dry
  for at, edit sample in heard.samples {
    sample += F32(gain * math.dot(backward, past[at..][..size]))
  }

  heard
}

// Returns the sound turned up until its highest peak is this many times full scale, and clipped.
pub fn overloaded(clean: Sound, peak: F32) -> Sound {
  highest =
    clean.samples.map(sample => sample.abs()).max_by(level => level) else panic("it's empty")
  var recorded = copy clean
  for at, edit sample in recorded.samples {
    sample = (sample * peak / highest).clamp(-1.0, 1.0)
    if sample.abs() == 1.0 { recorded.clipped.push(at) }
  }

  recorded
}

// Returns a fast phrase that follows no grid, in which every stroke lands on another's ring.
pub fn free_phrase(seed: u64, count: Int) -> List<Hit> {
  var rng = random.new(seed), hits = List<Hit>(), time = 0s
  for _ in 0..count {
    time += 1us * rng.between(70_000, 250_000)
    touch = Touch.all[rng.below(Touch.all.size)]
    hits.push(Hit { time, touch, force: 0.4 + 0.6 * rng.float() })
  }

  hits
}

// Hand strokes ring long enough to swell past full scale again and again.
pub fn loud_hands(seed: u64) -> List<Hit> {
  free_phrase(seed, 12).map(hit => {
    Hit { time: hit.time, touch: if hit.force < 0.7 { :bass } else { :tone } }
  })
}

// Returns strokes of one kind, each softer than the last, with room to ring.
pub fn isolated(touch: Touch, count: Int) -> List<Hit> {
  List.filled_by(count, i => Hit { time: 100ms + 600ms * i, touch, force: F64(0.85).powi(i) })
}

pub fn example_set(name: Str, touch: Touch, count: Int, seed: u64 = 1) -> ExampleSet {
  reviewed(name, Studio { seed }.record(isolated(touch, count)))
}
