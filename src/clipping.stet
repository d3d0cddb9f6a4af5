// Finds and puts back the peaks that a recorder has clipped. Their corners spray energy into every
// band, so a ring that swells past full scale would otherwise sound like a new stroke.
import ./sound { Sound }

// This is half a cycle of the lowest note that a drum has.
const longest_peak = 10ms

// A curve that goes this many times past full scale is following noise.
const highest_peak = F32(8)

// A slope is measured over this long, unless the peak is too short for that.
const slope_length = 100us

// A clipped peak is flat to within this fraction of its level, or else to within its dither.
const flatness = 0.001
const dither_steps = 2.0

// Within the width of its flat top, a smooth peak falls by about nine times what the top is allowed
// to vary. A clipped one has a corner, and falls by more than this many times.
const corner_drop = 32.0

// Noise on a peak can hold fewer samples than this at one level by chance.
const min_cornered = 8

// Returns the samples at `limit`, if the channel was clipped there.
fn held_at(limit: F64, step: F64, size: Int, level: fn(Int) -> F64) -> List<Int> {
  tolerance = max(flatness * limit.abs(), dither_steps * step)
  if limit.abs() <= tolerance { return [] }

  var held = List<Int>(), cornered = 0
  for at in 0..size {
    if (level(at) - limit).abs() <= tolerance { held.push(at) }
  }

  for (start, end) in runs(held) {
    width = end - start
    for at in max(start - width, 0)..min(end + width, size) {
      if (level(at) - limit).abs() > corner_drop * tolerance {
        cornered += width
        break
      }
    }
  }

  if cornered >= min_cornered { held } else { [] }
}

// Returns the samples at which one channel was clipped, in no order. An editor may have changed its
// volume since, so its limits are its own lowest and highest levels.
pub fn find(size: Int, level: fn(Int) -> F64) -> List<Int> {
  var lowest = 0.0, highest = 0.0, finest_step = F64.infinity(), last = 0.0
  for at in 0..size {
    sample = level(at)
    (lowest, highest) = (min(lowest, sample), max(highest, sample))
    if sample != last { finest_step = min(finest_step, (sample - last).abs()) }
    last = sample
  }

  held_at(lowest, finest_step, size, level) + held_at(highest, finest_step, size, level)
}

// Returns the start and end of each run of consecutive samples.
fn runs(samples: [Int]) -> List<(Int, Int)> {
  var found = List<(Int, Int)>(), first = 0
  for i, at in samples {
    if samples.get(i + 1) == at + 1 { continue }
    found.push((samples[first], at + 1))
    first = i + 1
  }

  found
}

// Joins the samples at `left` and `right` with a cubic that keeps their slopes.
fn round_off(edit sound: Sound, left: Int, right: Int) {
  span = right - left
  step = min(sound.samples_in(slope_length), span / 4 + 1)
  (from, to) = (sound.sample(left), sound.sample(right))
  chord = (to - from) / F64(span)
  slope_in = (from - sound.sample(left - step)) / F64(step)
  slope_out = (sound.sample(right + step) - to) / F64(step)
  for at in left + 1..right {
    t = F64(at - left) / F64(span)
    bulge = (1.0 - t) * (slope_in - chord) + t * (chord - slope_out)
    level = F32(from + F64(at - left) * (chord + (1.0 - t) * bulge))
    if level / sound.samples[at] > 1.0 and level.abs() <= highest_peak { sound.samples[at] = level }
  }
}

pub fn repair(edit sound: Sound) {
  for (start, end) in runs(sound.clipped) {
    if 1 < end - start <= sound.samples_in(longest_peak) { round_off(edit sound, start - 1, end) }
  }
}
