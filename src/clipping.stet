// Puts back the peaks that a recorder has clipped. Their corners spray energy into every band, so a
// ring that swells past full scale would otherwise sound like a new stroke.
import ./sound { Sound }

// This is half a cycle of the lowest note that a drum has.
const longest_peak = 10ms

// A curve that goes this many times past full scale is following noise.
const highest_peak = F32(8)

// A slope is measured over this long, unless the peak is too short for that.
const slope_length = 100us

// Returns the samples that hit a limit, in order. If the sound was turned down afterward, the limit
// is its own highest or lowest level.
fn clipped_samples(sound: Sound) -> List<Int> {
  if not sound.at_full_scale.is_empty() { return sound.at_full_scale }

  var lowest = F32(0), highest = F32(0), clipped = List<Int>()
  for sample in sound.samples {
    (lowest, highest) = (min(lowest, sample), max(highest, sample))
  }

  for at, sample in sound.samples {
    if sample != 0.0 and (sample == lowest or sample == highest) { clipped.push(at) }
  }

  clipped
}

// Joins the samples at `left` and `right` with a cubic that keeps their slopes.
fn round_off(edit sound: Sound, left: Int, right: Int) {
  span = right - left
  step = min(sound.samples_in(slope_length), span / 4 + 1)
  (from, to) = (sound.sample(left), sound.sample(right))
  chord = (to - from) / F64(span)
  slope_in = (from - sound.sample(left - step)) / F64(step)
  slope_out = (sound.sample(right + step) - to) / F64(step)
  for at in left + 1..right {
    t = F64(at - left) / F64(span)
    bulge = (1.0 - t) * (slope_in - chord) + t * (chord - slope_out)
    level = F32(from + F64(at - left) * (chord + (1.0 - t) * bulge))
    if level / sound.samples[at] > 1.0 and level.abs() <= highest_peak { sound.samples[at] = level }
  }
}

pub fn repair(edit sound: Sound) {
  clipped = clipped_samples(sound)
  var first = 0
  for i, at in clipped {
    if clipped.get(i + 1) == at + 1 { continue }
    if 0 < at - clipped[first] < sound.samples_in(longest_peak) {
      round_off(edit sound, clipped[first] - 1, at + 1)
    }

    first = i + 1
  }
}
