// Measures a room's distinct echoes, and cancels them. An echo repeats a stroke's own waveform, at
// the same delay after every stroke. A soft stroke doesn't, however faint it is.
import math
import parallel
import ./change_point
import ./sound { Sound }
import ./spectrum { power_ratio }

// An earlier echo merges with its stroke's attack.
const shortest_delay = 12ms
const longest_delay = 200ms

// A wall dulls an echo, which smears it this far to each side.
const smear = 500us

// Gains are fractions of a stroke's amplitude.
const faintest_gain = 0.005

// Sound fades with the distance that it travels, so a later echo has to be fainter.
fn loudest_gain(delay: Duration) -> F64 { min(0.35, 0.015 / delay.float_seconds()) }

// Canceling feeds back on itself, and could grow without end if the gains added up to 1.
const max_total_gain = 0.9

// A stroke is recognized by this much of its start. The cap keeps high sample rates quick.
const crack_length = 8ms
const max_crack_samples = 512

// A ring resembles its stroke at every delay. It takes a long filter to keep most of it out, and an
// echo has to be this many times the gain of all but an eighth of the delays around it.
const filter_order = 64
const prominence = 4.0

// Echoes are measured after the sharpest few of the attacks that are tried.
const tried_attacks = 48
const max_probes = 16
const faintest_probe = power_ratio(-12.0)

// An echo has to follow most of the probes, and at least this many, by this many standard
// deviations more than chance.
const min_witnesses = 3
const min_significance = 2.5

// `delay` is in samples.
pub data Echo { delay: Int, gain: F64 } where delay > 0

// A stroke and what follows it, filtered so that its crack resembles only copies of itself.
type Probe { signal: List<F64>, crack_size: Int }

fn Probe.new(sound: Sound, attack: Int) -> Probe {
  crack_size = min(sound.samples_in(crack_length), max_crack_samples)
  end = attack + sound.samples_in(longest_delay) + crack_size
  filter = change_point.canceling_filter(sound.excerpt(attack, end), filter_order)
  Probe { signal: change_point.surprises(sound, filter, attack, end), crack_size }
}

fn Probe.window(self, delay: Int) -> [F64] { @signal[delay..][..@crack_size] }

fn Probe.overlap(self, delay: Int) -> F64 { math.dot(@window(0), @window(delay)) }

fn Probe.energy(self) -> F64 { @overlap(0) }

// Returns whether the crack comes back at this delay, in the same polarity as `gain`.
fn Probe.hears(self, delay: Int, gain: F64) -> Bool {
  variance = math.sum_of_pairs(@window(0), @window(delay), (a, b) => (a * b).powi(2))
  gain * @overlap(delay) > min_significance * gain.abs() * variance.sqrt()
}

fn choose_probes(sound: Sound, attacks: [Int]) -> List<Probe> {
  if attacks.size < min_witnesses { return [] }
  count = min(attacks.size, tried_attacks)
  var probes = parallel.filled_by(count, i => Probe(sound, attacks[i * attacks.size / count]))
  probes.sort_by(probe => -probe.energy())
  faintest = faintest_probe * probes[min_witnesses - 1].energy()
  probes.first_items(max_probes).filter(probe => probe.energy() > faintest)
}

// Returns, for each delay, the gain that more than half of the probes reach in one polarity.
fn agreed_gains(sound: Sound, probes: [Probe]) -> List<F64> {
  energies = probes.map(probe => probe.energy())
  parallel.filled_by(sound.samples_in(longest_delay), delay => {
    var gains = List.filled_by(probes.size, i => probes[i].overlap(delay) / energies[i])
    gains.sort_by(gain => gain)
    max(gains[(gains.size - 1) / 2], 0.0) + min(gains[gains.size / 2], 0.0)
  })
}

// Returns the delays at which there's an echo, or the smear of one.
fn echo_delays(sound: Sound, probes: [Probe], gains: [F64]) -> List<Int> {
  (width, reach) = (sound.samples_in(smear), sound.samples_in(crack_length))
  var delays = Set<Int>()
  for delay in sound.samples_in(shortest_delay)..gains.size - reach {
    if gains[delay].abs() < faintest_gain { continue }
    witnesses = probes.count(probe => probe.hears(delay, gains[delay]))
    if witnesses < min_witnesses or 2 * witnesses <= probes.size { continue }

    // A copy that's this loud is the next stroke, as in a loop that's made from one sample.
    around = gains[delay - reach..delay + reach]
    loudest = loudest_gain(sound.time_of(delay))
    if around.any(gain => gain.abs() > loudest) { continue }
    if around.count(gain => prominence * gain.abs() > gains[delay].abs()) > reach / 4 { continue }
    for near in delay - width..delay + width { delays.add(near) }
  }

  delays.keys()
}

// Returns the echoes that follow most of the sharp attacks.
pub fn measure(sound: Sound, attacks: [Int]) -> List<Echo> {
  probes = choose_probes(sound, attacks)
  if probes.is_empty() { return [] }
  gains = agreed_gains(sound, probes)
  delays = echo_delays(sound, probes, gains)

  // A crack still resembles itself a little when it's slightly out of line, so each echo that's
  // taken also accounts for some of the gain beside it.
  width = sound.samples_in(smear)
  var found = List<Echo>(), total = 0.0, left = copy gains
  while delays.max_by(at => left[at].abs()) is some(delay) {
    gain = left[delay]
    total += gain.abs()
    if gain.abs() < faintest_gain or total > max_total_gain { break }
    found.push(Echo { delay, gain })
    for shift in -width..=width { left[delay + shift] -= gain * gains[shift.abs()] }
  }

  found
}

// Returns the sound without these echoes. It's turned down, so that no sample can overflow.
pub fn cancel(sound: Sound, echoes: [Echo]) -> Sound {
  claim result.samples.size == sound.samples.size

  var dry = copy sound
  for at in 0..dry.samples.size {
    var sample = (1.0 - max_total_gain) * F64(dry.samples[at])
    for echo in echoes { sample -= echo.gain * dry.sample(at - echo.delay) }
    dry.samples[at] = F32(sample)
  }

  dry
}
