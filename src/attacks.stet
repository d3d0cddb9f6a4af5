// Finds the samples at which something is struck. It knows nothing of tempo, marks or stroke types.
import math
import parallel
import ./echoes
import ./frames { Frames, frames_of, search_after, search_width, window_reach }
import ./ring { Ring }
import ./sound { Sound }
import ./spectrum { Spectrum, power_ratio }

// A frame is compared with the loudest of those from 7.5 to 15 ms before it, so that the beating of
// a ring doesn't look like a rise.
const nearest_lookback = 3
const farthest_lookback = 6

// Rises within this many frames (15 ms) of a sharper one belong to the same attack. So two attacks
// are always far enough apart for their samples to be searched for separately.
const merged_frames = search_width - 1

// The windows of this many frames spill over each end of the sound.
const edge_frames = window_reach

// A click is heard in at most this many frames.
const click_frames = 2 * window_reach + 1

// A stroke that opens the sound is at its sharpest within this many whole frames.
const opening_frames = 4

// An attack raises the bands by this many decibels in all. Noise flickers mostly in the narrow low
// bands, so an average would take it for attacks at low sample rates.
const min_sharpness = 60.0

// A band is treated as silent this far below its frame's total.
const band_floor = power_ratio(-55.0)

// A rise this far below the sound's firm attacks is a creak or a click.
const faintest = power_ratio(-35.0)

// Subtracting a ring is rough, so an attack that shows only then has to be well above the faintest.
const faintest_in_ring = power_ratio(-25.0)

// This is more than a few knocks, and fewer than the strokes of a short phrase.
const max_firm_attacks = 6

// A ring's beating can raise a loud band this many times, which would dwarf a click that's in it.
const max_swell = 3.0

// A ring that's this far below a rise can't have canceled much of it.
const slight_ring = power_ratio(-15.0)

// A ring is learned from a stretch that fits between two fast strokes. It's tried on the next
// window, and then subtracted from one that starts just before the attack.
const ring_stretch = 35ms
const ring_window = 7ms
const ring_lead = 2ms

// A ring may leave this many times as much of itself over in the attack as it did when it was
// tried.
const ring_allowance = 2.0

// `sharpness` adds up the bands' rises in decibels, and `power` adds up what they gain.
type Rise { sharpness: F64, power: F64 }

fn rise_at(spectra: [Spectrum], at: Int, noise: [F64]) -> Rise {
  before = spectra[max(at - farthest_lookback, 0)..max(at - nearest_lookback + 1, 0)]
  floor = band_floor * math.sum(spectra[at])
  var rise = Rise { sharpness: 0.0, power: 0.0 }
  for band, power in spectra[at] {
    var was = max(floor, noise[band])
    for frame in before { was = max(was, frame[band]) }
    if power > was {
      rise.sharpness += 10.0 * (power / was).log10()
      if power > max_swell * was { rise.power += power - was }
    }
  }

  rise
}

fn is_peak(rises: [Rise], at: Int) -> Bool {
  sharpness = rises[at].sharpness
  sharpness >= min_sharpness
    and rises[..at].last_items(merged_frames).all(other => other.sharpness < sharpness)
    and rises[at + 1..].first_items(merged_frames).all(other => other.sharpness <= sharpness)
}

// An attack's frame, the power that it gains, and what it would gain without any ring beneath it.
type Peak { at: Int, power: F64, without_ring: F64 }

// Returns the power of the softest firm attack. The firm ones are the loudest third, but only a few
// at most, so that no number of ticks can make a tick one of them.
fn firm_power(peaks: [Peak]) -> F64 {
  count = ((peaks.size + 1) / 3).clamp(1, max_firm_attacks)
  peaks.map(peak => max(peak.power, peak.without_ring)).sorted_by(power => -power)[count - 1]
}

fn Peak.is_faint(self, firm: F64) -> Bool {
  @power < faintest * firm and @without_ring < faintest_in_ring * firm
}

fn amplitude(sound: Sound, start: Int, length: Duration) -> F64 {
  samples = sound.excerpt(start, start + sound.samples_in(length))
  (math.dot(samples, samples) / F64(samples.size)).sqrt()
}

// Returns the power that an attack would gain if nothing rang beneath it. A stroke can cancel as
// much of a ring as it adds, and then only its crack seems to rise.
fn power_without_ring(sound: Sound, attack: Int) -> F64 {
  from = attack - sound.samples_in(ring_lead)
  trial = from - sound.samples_in(ring_window)
  ringing = Ring(sound, trial - sound.samples_in(ring_stretch), from, ring_stretch)
  error = ringing.leftover(trial, ring_window)
  leftover = ringing.leftover(from, ring_window) - ring_allowance * error

  // The prediction of a very pure ring can run away, but no attack exceeds its sound and its ring.
  most = amplitude(sound, trial, ring_window) + amplitude(sound, from, ring_window)
  strength = min(max(leftover, 0.0), most)

  // A rise is gained again in each frame that still looks back to before it.
  F64(nearest_lookback) * strength.powi(2)
}

// Returns the frames in which an attack first shows.
fn attack_frames(frames: Frames) -> List<Int> {
  claim every i in 0..result.size {
    result[i] >= 0 and every earlier in 0..i { result[earlier] + merged_frames < result[i] }
  }

  rises =
    parallel.filled_by(frames.count(), at => rise_at(frames.spectra, at, frames.noise.under(at)))
  var peaks = List<(Int, F64)>()
  for at in 0..rises.size {
    invariant every i in 0..peaks.size {
      0 <= peaks[i].0 < at
        and is_peak(rises, peaks[i].0)
        and every earlier in 0..i { peaks[earlier].0 + merged_frames < peaks[i].0 }
    }

    if not is_peak(rises, at) { continue }
    peaks.push((at, math.sum_of(rises[at..].first_items(merged_frames), rise => rise.power)))
  }

  if peaks.is_empty() { return [] }
  without_ring = parallel.filled_by(peaks.size, i => {
    (at, power) = peaks[i]
    before = frames.power(at - nearest_lookback) else return 0.0
    if before <= slight_ring * power { return 0.0 }
    frames.attack_sample(at).map(attack => power_without_ring(frames.sound, attack)) else 0.0
  })

  measured = List.filled_by(peaks.size, i => {
    Peak { at: peaks[i].0, power: peaks[i].1, without_ring: without_ring[i] }
  })

  firm = firm_power(measured)
  measured.filter(peak => not peak.is_faint(firm)).map(peak => peak.at)
}

// A stroke's crack dies away within milliseconds, so it's a sharp rise when it's played backward.
fn opens_with_a_crack(frames: Frames) -> Bool {
  if frames.count() < edge_frames + opening_frames + farthest_lookback { return false }
  backward = frames.spectra[edge_frames..][..opening_frames + farthest_lookback].reversed()
  for at in farthest_lookback..backward.size {
    if rise_at(backward, at, frames.noise.under(0)).sharpness >= min_sharpness { return true }
  }

  false
}

// A stroke that's too dull to have a crack still starts from rest, as a ring that's cut into
// doesn't. Unlike room noise, it's far above the quiet stretches, or about as loud as the later
// strokes if they never let the sound get quiet.
fn opens_with_a_thud(frames: Frames, peaks: [Int]) -> Bool {
  totals = frames.spectra.map(frame => math.sum(frame))
  strokes = peaks.filter(at => not stops_at(frames, at))
  levels = strokes.filter_map(at => totals[at..].first_items(merged_frames).max_by(total => total))
  [opening, ..] = levels else return false
  if frames.sound.sample(0).powi(2) >= power_ratio(-20.0) * opening { return false }

  later = levels[1..].sorted_by(level => level)
  opening >= power_ratio(12.0) * totals.sorted_by(total => total)[totals.size / 10]
    or (later.get(later.size / 2) is some(usual) and opening >= power_ratio(-9.0) * usual)
}

// A sound ends in a click if it's cut off, by an editor or the end of its file. Unlike a stroke,
// that leaves next to nothing.
fn stops_at(frames: Frames, at: Int) -> Bool {
  if at >= frames.count() - edge_frames { return true }
  before = frames.power(at - nearest_lookback) else return false
  after = frames.power(at + click_frames) else return false
  after < power_ratio(-20.0) * before
}

// Each attack is a sample of the sound, and comes after the one before.
pub spec fn are_in_order(attacks: [Int], sound: Sound) -> Bool {
  every i in 0..attacks.size {
    0 <= attacks[i] < sound.samples.size and (i == 0 or attacks[i - 1] < attacks[i])
  }
}

fn scan(sound: Sound) -> List<Int> {
  claim are_in_order(result, sound)

  frames = frames_of(sound) else return []
  peaks = attack_frames(frames)
  var found = List<Int>()
  for i, at in peaks {
    invariant every sample in found {
      i > 0 and sample < frames.middle(peaks[i - 1] + search_after)
    }

    // Whatever a sound opens with rises out of nothing, even if it's only noise or a ring.
    if at < nearest_lookback
        and not (opens_with_a_crack(frames) or opens_with_a_thud(frames, peaks)) {
      continue
    }

    if stops_at(frames, at) { continue }
    if frames.attack_sample(at) is some(sample) {
      found.push(max(sample, 0))  // The search reaches back into the silence before the sound.
    }
  }

  found
}

// `attacks` has the first sample of each, in order. If the room has echoes, `dry` is the sound
// without them.
pub data Found { attacks: List<Int>, dry: Sound? = none }

pub fn find(sound: Sound) -> Found {
  claim are_in_order(result.attacks, sound)

  heard = scan(sound)
  room = echoes.measure(sound, heard)
  if room.is_empty() { return Found { attacks: heard } }

  // Canceling an echo that isn't there would add one.
  dry = echoes.cancel(sound, room)
  attacks = scan(dry)
  if attacks.size <= heard.size { Found { attacks, dry } } else { Found { attacks: heard } }
}
