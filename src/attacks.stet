// Finds the samples at which something is struck. It knows nothing of tempo, marks or stroke types.
import math
import parallel
import ./change_point
import ./sound { Sound }
import ./spectrum { Analyzer, Spectrum, power_ratio }

const window_length = 10ms
const frame_step = 2500us

// A frame is compared with the loudest of those from 7.5 to 20 ms before it, so that the beating of
// a ring doesn't look like a rise.
const nearest_lookback = 3
const farthest_lookback = 8

// Rises within this many frames (15 ms) of a sharper one belong to the same attack.
const merged_frames = 6

// An attack raises the bands by this many decibels on average.
const min_sharpness = 2.5

// A band is treated as silent this far below its frame's total.
const band_floor = power_ratio(-55.0)

// A rise this far below the sound's firm attacks is a creak or a click.
const faintest = power_ratio(-35.0)

// `sharpness` is the mean rise of the bands in decibels, and `power` is what they gain in all.
type Rise { sharpness: F64, power: F64 }

fn rise_at(frames: [Spectrum], at: Int) -> Rise {
  before = frames[max(at - farthest_lookback, 0)..max(at - nearest_lookback + 1, 0)]
  floor = band_floor * math.sum(frames[at])
  var rise = Rise { sharpness: 0.0, power: 0.0 }
  for band, power in frames[at] {
    var was = floor
    for frame in before { was = max(was, frame[band]) }
    if power > was {
      rise.sharpness += 10.0 * (power / was).log10() / F64(frames[at].size)
      rise.power += power - was
    }
  }

  rise
}

fn is_peak(rises: [Rise], at: Int) -> Bool {
  sharpness = rises[at].sharpness
  sharpness >= min_sharpness
    and rises[..at].last_items(merged_frames).all(other => other.sharpness < sharpness)
    and rises[at + 1..].first_items(merged_frames).all(other => other.sharpness <= sharpness)
}

// Returns the frames in which an attack first shows.
fn attack_frames(frames: [Spectrum]) -> List<Int> {
  rises = parallel.filled_by(frames.size, at => rise_at(frames, at))
  var peaks = List<(Int, F64)>()
  for at in 0..rises.size {
    if not is_peak(rises, at) { continue }
    peaks.push((at, math.sum_of(rises[at..].first_items(merged_frames), rise => rise.power)))
  }

  if peaks.is_empty() { return [] }
  firm = peaks.sorted_by(peak => peak.1)[peaks.size * 3 / 4].1
  peaks.filter(((_, power)) => power >= faintest * firm).map(((at, _)) => at)
}

// A sound that opens with room noise rises out of nothing too. One that opens on a stroke goes on
// to be much quieter.
fn opens_with_noise(frames: [Spectrum]) -> Bool {
  totals = frames.map(frame => math.sum(frame))
  opening = totals.first_items(merged_frames).max_by(total => total) else return false
  opening < power_ratio(12.0) * totals.sorted_by(total => total)[totals.size / 10]
}

// Returns the first sample of each attack, in order.
pub fn find(sound: Sound) -> List<Int> {
  analyzer = Analyzer(sound, window_length, spectrum.band_count(sound.rate))
  step = sound.samples_in(frame_step)
  frames = parallel.filled_by(sound.samples.size / step, at => analyzer.spectrum_at(at * step))
  var found = List<Int>()
  for at in attack_frames(frames) {
    if at < nearest_lookback and opens_with_noise(frames) { continue }

    // The window spills over the end here, where a ring that's cut off sounds like a click.
    if at >= frames.size - 2 { continue }
    if change_point.find(sound, (at - 4) * step, (at + 3) * step) is some(sample) {
      found.push(sample)
    }
  }

  found
}
