// Explains the sound around an attack as a nonnegative mixture of the learned shapes: a new stroke,
// the strokes beside it, what's still ringing, and the steady noise.
import math
import ./kit { Kit }
import ./nmf { Column }
import ./ring { Ring }
import ./shape { Shape }
import ./spectrum { Analyzer, Spectrum }

// A patch starts before the attack, since that's what shows how much was already ringing.
const patch_start = -40ms
const patch_end = 60ms
const patch_step = 5ms

// The time of each of a patch's frames, from its attack.
const offsets: List<Duration> =
  List.filled_by((patch_end - patch_start) / patch_step + 1, i => patch_start + patch_step * i)

// A stroke that's older than this is fitted as one of this age, since its shape goes no further.
const oldest_ring = shape.last_age - patch_end

// Returns how a stroke sounds in a patch, if it began `age` before the patch's attack.
fn placed(stroke: Shape, age: Duration, bands: Int) -> Column {
  offsets.flat_map(offset => copy stroke.at_age(age + offset)[..bands])
}

// Returns how a ring sounds if the new stroke stops it, as a hand that stays on the skin does.
fn damped(ring: [F64], bands: Int) -> Column {
  List.filled_by(ring.size, cell => {
    offset = offsets[cell / bands]
    if offset < 0s { ring[cell] } else if offset == 0s { ring[cell] / 2.0 } else { 0.0 }
  })
}

// Returns the steady noise under the patch, such as hum or hiss.
fn steady_noise(frames: [Spectrum], bands: Int) -> Column {
  steady = List.filled_by(bands, band => {
    frames.map(frame => frame[band]).sorted_by(power => power)[frames.size / 10]
  })

  frames.flat_map(_ => steady)
}

// Returns the parts that stand for every stroke but the one that's being identified.
fn other_strokes(learned: Kit, ages: [Duration], bands: Int) -> List<Column> {
  var parts = List<Column>()
  for stroke_type in learned.types {
    for age in ages {
      part = placed(stroke_type.shape, age, bands)
      if age > 0s { parts.push(damped(part, bands)) }
      parts.push(part)
    }
  }

  parts
}

// Returns the ages of the other strokes that sound in a patch. A later one's is negative.
fn ages_around(times: [Duration], index: Int) -> List<Duration> {
  now = times[index]
  first = times.partition_point(time => time <= now - oldest_ring)
  end = times.partition_point(time => time < now + patch_end + shape.frame_reach)
  (times[first..index] + times[index + 1..end]).map(time => now - time) + [oldest_ring]
}

// Returns how much each band should count. A drum's weak bands are lifted halfway, so that they
// have a say. Bands that were already ringing count less, since a new stroke can cancel a ring as
// easily as add to it.
fn band_weights(frames: [Spectrum], candidates: [Column], bands: Int) -> List<F64> {
  attack_frame = -patch_start / patch_step
  List.filled_by(bands, band => {
    var usual = 0.0
    for candidate in candidates {
      for frame in candidate.chunks(bands) { usual += frame[band] }
    }

    before = math.sum_of(frames[..attack_frame - 1].last_items(5), frame => frame[band])
    after = math.sum_of(frames[attack_frame..].first_items(5), frame => frame[band])
    newness = if after > 0.0 { after / (before + after) } else { 0.0 }
    (newness.powi(4) + 0.001) / usual.sqrt()
  })
}

fn weighted(column: [F64], weights: [F64]) -> Column {
  List.filled_by(column.size, cell => column[cell] * weights[cell % weights.size])
}

// Two strokes of one type differ by about this fraction of a patch. It's added to each misfit, so
// that a difference that's smaller than her own variation doesn't decide between two types.
//
// Every threshold in the program was set on synthetic drums. Once there's a real recording, try
// this one first: raising it trades wrong names for uncertain ones.
const misfit_allowance = 0.2

// A stroke that comes this soon after another is also weighed without the rings beneath it, at this
// age. A ring can't be carried on for much longer.
const fast_gap = 120ms
const bare_age = 5ms

// Returns the type that's largest when all of them are mixed to explain an attack's waveform, less
// its rings. A new note can leave a ringing one's power just as it was, and then no patch shows it.
fn largest_without_rings(learned: Kit, analyzer: Analyzer, times: [Duration], index: Int) -> Int? {
  previous = try times.get(index - 1)
  if times[index] - previous >= fast_gap { return none }

  recording = analyzer.sound
  start = recording.samples_in(times[index] + bare_age - shape.frame_reach)
  ringing = Ring(recording, recording.samples_in(previous), start)
  left = ringing.subtracted(start, analyzer.window_size())
  frame = analyzer.spectrum_of(i => left[i])
  if math.sum(frame) == 0.0 { return none }

  candidates = learned.types.map(one => copy one.shape.at_age(bare_age)[..frame.size])
  weights =
    List.filled_by(frame.size, band => 1.0 / math.sum_of(candidates, one => one[band]).sqrt())
  parts = candidates.map(part => weighted(part, weights))
  gains = nmf.mix(parts, weighted(frame, weights)).gains
  List.filled_by(parts.size, k => gains[k] * math.sum(parts[k])).find_max_by(power => power)
}

// What the mixtures say about one type at one attack.
pub data TypeEvidence {
  misfit: F64,     // What's left unexplained if this type alone was struck.
  amplitude: F64,  // How hard it was struck in that case, leaving out what was already ringing.
  share: F64,      // Its amplitude when all the types are mixed at once.
}

pub data Evidence {
  by_type: List<TypeEvidence>,
  misfit_of_no_stroke: F64,
  largest_without_rings: Int?,
}

pub fn Evidence.closest(self) -> TypeEvidence {
  @by_type.min_by(one => one.misfit) else panic("a kit has at least one type")
}

// Weighs each type as the cause of the attack at `times[index]`.
pub fn weigh(learned: Kit, analyzer: Analyzer, times: [Duration], index: Int) -> Evidence {
  middles = offsets.map(offset => analyzer.sound.samples_in(times[index] + offset))
  frames = middles.map(middle => analyzer.spectrum_at(middle))
  bands = frames[0].size
  candidates = learned.types.map(stroke_type => placed(stroke_type.shape, 0s, bands))
  others = other_strokes(learned, ages_around(times, index), bands) + [steady_noise(frames, bands)]

  weights = band_weights(frames, candidates, bands)
  patch = weighted(frames.flat_map(frame => frame), weights)
  foreground = candidates.map(part => weighted(part, weights))
  background = others.map(part => weighted(part, weights))
  allowance = misfit_allowance * math.sum_of(patch, power => power.sqrt())

  together = nmf.mix(foreground + background, patch)
  var trial = [foreground[0]] + background
  by_type = List.filled_by(candidates.size, k => {
    trial[0] = foreground[k]
    alone = nmf.mix(trial, patch)
    TypeEvidence {
      misfit: alone.misfit + allowance,
      amplitude: (alone.gains[0] * math.sum(candidates[k])).sqrt(),
      share: (together.gains[k] * math.sum(foreground[k])).sqrt(),
    }
  })

  Evidence {
    by_type,
    misfit_of_no_stroke: nmf.mix(background, patch).misfit + allowance,
    largest_without_rings: largest_without_rings(learned, analyzer, times, index),
  }
}
