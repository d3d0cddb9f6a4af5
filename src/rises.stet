// Measures how sharply a sound rises in each frame, and finds the peaks, where attacks first show.
import math
import parallel
import ./frames { Frames }
import ./spectrum { Spectrum, power_ratio }

// A frame is compared with the loudest of those from 7.5 to 15 ms before it, so that the beating of
// a ring doesn't look like a rise.
pub const nearest_lookback = 3
pub const farthest_lookback = 6

// Rises within this many frames (15 ms) of a sharper one belong to the same attack.
pub const merged_frames = 6

// An attack raises the bands by this many decibels in all. Noise flickers mostly in the narrow low
// bands, so an average would take it for attacks at low sample rates.
const min_sharpness = 60.0

// A band is treated as silent this far below its frame's total.
const band_floor = power_ratio(-55.0)

// A ring's beating can raise a loud band this many times, which would dwarf a click that's in it.
const max_swell = 3.0

// `sharpness` adds up the bands' rises in decibels, and `power` adds up what they gain.
pub type Rise { sharpness: F64, power: F64 }

pub fn Rise.is_sharp(self) -> Bool { @sharpness >= min_sharpness }

pub fn rise_at(spectra: [Spectrum], at: Int, noise: [F64]) -> Rise {
  before = spectra[max(at - farthest_lookback, 0)..max(at - nearest_lookback + 1, 0)]
  floor = band_floor * math.sum(spectra[at])
  var rise = Rise { sharpness: 0.0, power: 0.0 }
  for band, power in spectra[at] {
    var was = max(floor, noise[band])
    for frame in before { was = max(was, frame[band]) }
    if power > was {
      rise.sharpness += 10.0 * (power / was).log10()
      if power > max_swell * was { rise.power += power - was }
    }
  }

  rise
}

pub fn rises_in(frames: Frames) -> List<Rise> {
  parallel.filled_by(frames.count(), at => rise_at(frames.spectra, at, frames.noise.under(at)))
}

fn is_peak(rises: [Rise], at: Int) -> Bool {
  sharpness = rises[at].sharpness
  rises[at].is_sharp()
    and rises[..at].last_items(merged_frames).all(other => other.sharpness < sharpness)
    and rises[at + 1..].first_items(merged_frames).all(other => other.sharpness <= sharpness)
}

// The frames are in order, and no two are close enough to be one attack.
pub spec fn are_separate(peaks: [Int]) -> Bool {
  every i in 0..peaks.size {
    peaks[i] >= 0 and every earlier in 0..i { peaks[earlier] + merged_frames < peaks[i] }
  }
}

// Returns the frames at which the rises peak.
pub fn peaks_of(rises: [Rise]) -> List<Int> {
  claim are_separate(result)

  var peaks = List<Int>()
  for at in 0..rises.size {
    invariant are_separate(peaks) and every peak in peaks { peak < at and is_peak(rises, peak) }

    if is_peak(rises, at) { peaks.push(at) }
  }

  peaks
}

// Returns the power that's gained in all of the attack that peaks at this frame.
pub fn power_gained(rises: [Rise], peak: Int) -> F64 {
  math.sum_of(rises[peak..].first_items(merged_frames), rise => rise.power)
}
