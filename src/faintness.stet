// Leaves out the ticks, creaks and clicks that are far fainter than a sound's firm attacks.
import math
import parallel
import ./frames { Frames }
import ./ring { Ring }
import ./rises { Rise, are_separate, nearest_lookback, power_gained }
import ./sound { Sound }
import ./spectrum { power_ratio }

// A rise this far below the sound's firm attacks is a creak or a click.
const faintest = power_ratio(-35.0)

// Subtracting a ring is rough, so an attack that shows only then has to be well above the faintest.
const faintest_in_ring = power_ratio(-25.0)

// This is more than a few knocks, and fewer than the strokes of a short phrase.
const max_firm_attacks = 6

// A ring that's this far below a rise can't have canceled much of it.
const slight_ring = power_ratio(-15.0)

// A ring is learned from a stretch that fits between two fast strokes. It's tried on the next
// window, and then subtracted from one that starts just before the attack.
const ring_stretch = 35ms
const ring_window = 7ms
const ring_lead = 2ms

// A ring may leave this many times as much of itself over in the attack as it did when it was
// tried.
const ring_allowance = 2.0

fn amplitude(sound: Sound, start: Int, length: Duration) -> F64 {
  samples = sound.excerpt(start, start + sound.samples_in(length))
  (math.dot(samples, samples) / F64(samples.size)).sqrt()
}

// Returns the power that an attack would gain if nothing rang beneath it. A stroke can cancel as
// much of a ring as it adds, and then only its crack seems to rise.
fn power_without_ring(sound: Sound, attack: Int) -> F64 {
  from = attack - sound.samples_in(ring_lead)
  trial = from - sound.samples_in(ring_window)
  ringing = Ring(sound, trial - sound.samples_in(ring_stretch), from, ring_stretch)
  error = ringing.leftover(trial, ring_window)
  leftover = ringing.leftover(from, ring_window) - ring_allowance * error

  // The prediction of a very pure ring can run away, but no attack exceeds its sound and its ring.
  most = amplitude(sound, trial, ring_window) + amplitude(sound, from, ring_window)
  strength = min(max(leftover, 0.0), most)

  // A rise is gained again in each frame that still looks back to before it.
  F64(nearest_lookback) * strength.powi(2)
}

// An attack's frame, the power that it gains, and what it would gain without any ring beneath it.
// That's 0 where there's no ring to speak of.
type Peak { at: Int, power: F64, without_ring: F64 }

fn Peak.new(frames: Frames, rises: [Rise], at: Int) -> Peak {
  power = power_gained(rises, at)
  is_in_ring = frames.power(at - nearest_lookback) is some(ring) and ring > slight_ring * power
  without_ring = if is_in_ring and frames.attack_sample(at) is some(attack) {
    power_without_ring(frames.sound, attack)
  } else {
    0.0
  }

  Peak { at, power, without_ring }
}

// Returns the power of the softest firm attack. The firm ones are the loudest third, but only a few
// at most, so that no number of ticks can make a tick one of them.
fn firm_power(peaks: [Peak]) -> F64 {
  count = ((peaks.size + 1) / 3).clamp(1, max_firm_attacks)
  peaks.map(peak => max(peak.power, peak.without_ring)).sorted_by(power => -power)[count - 1]
}

fn Peak.is_faint(self, firm: F64) -> Bool {
  @power < faintest * firm and @without_ring < faintest_in_ring * firm
}

// Returns the peaks that aren't faint. Each is given by its frame.
pub fn loud_enough(peaks: [Int], frames: Frames, rises: [Rise]) -> List<Int> {
  claim if are_separate(peaks) { are_separate(result) }

  if peaks.is_empty() { return [] }
  measured = parallel.filled_by(peaks.size, i => Peak(frames, rises, peaks[i]))
  firm = firm_power(measured)
  measured.filter(peak => not peak.is_faint(firm)).map(peak => peak.at)
}
