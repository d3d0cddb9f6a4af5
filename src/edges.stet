// Tells a stroke from the edge of a sound. Whatever a sound opens with rises out of nothing, even
// if it's only noise or a ring, and a sound that's cut off ends in a click.
import math
import ./frames { Frames, window_reach }
import ./rises { farthest_lookback, merged_frames, nearest_lookback, rise_at }
import ./spectrum { power_ratio }

// The windows of this many frames spill over each end of the sound.
const edge_frames = window_reach

// A click is heard in at most this many frames.
const click_frames = 2 * window_reach + 1

// A stroke that opens the sound is at its sharpest within this many whole frames.
const opening_frames = 4

// A stroke's crack dies away within milliseconds, so it's a sharp rise when it's played backward.
fn opens_with_a_crack(frames: Frames) -> Bool {
  if frames.count() < edge_frames + opening_frames + farthest_lookback { return false }
  backward = frames.spectra[edge_frames..][..opening_frames + farthest_lookback].reversed()
  for at in farthest_lookback..backward.size {
    if rise_at(backward, at, frames.noise.under(0)).is_sharp() { return true }
  }

  false
}

// A stroke that's too dull to have a crack still starts from rest, as a ring that's cut into
// doesn't. Unlike room noise, it's far above the quiet stretches, or about as loud as the later
// strokes if they never let the sound get quiet.
fn opens_with_a_thud(frames: Frames, peaks: [Int]) -> Bool {
  totals = frames.spectra.map(frame => math.sum(frame))
  strokes = peaks.filter(at => not stops_at(frames, at))
  levels = strokes.filter_map(at => totals[at..].first_items(merged_frames).max_by(total => total))
  [opening, ..] = levels else return false
  if frames.sound.sample(0).powi(2) >= power_ratio(-20.0) * opening { return false }

  later = levels[1..].sorted_by(level => level)
  opening >= power_ratio(12.0) * totals.sorted_by(total => total)[totals.size / 10]
    or (later.get(later.size / 2) is some(usual) and opening >= power_ratio(-9.0) * usual)
}

// Returns whether the sound is cut off at this frame, by an editor or the end of its file. Unlike a
// stroke, that leaves next to nothing.
pub fn stops_at(frames: Frames, at: Int) -> Bool {
  if at >= frames.count() - edge_frames { return true }
  before = frames.power(at - nearest_lookback) else return false
  after = frames.power(at + click_frames) else return false
  after < power_ratio(-20.0) * before
}

// Returns whether the peak at the frame `at` is only the sound's opening, with no stroke there.
pub fn is_false_start(frames: Frames, peaks: [Int], at: Int) -> Bool {
  at < nearest_lookback and not (opens_with_a_crack(frames) or opens_with_a_thud(frames, peaks))
}
