// Pins an attack down to one sample: where the sound stops following from what came before.
import math
import ./sound { Sound }

const predictor_order = 16
const history_length = 15ms

// Returns a filter that cancels whatever is ringing in `history`, by Burg's method.
pub fn canceling_filter(history: [F64], max_order: Int = predictor_order) -> List<F64> {
  require history.size > max_order

  var filter: List<F64> = [1.0], forward = copy history, backward = copy history
  for order in 1..=max_order {
    (ahead, behind) = (forward[1..], backward[..backward.size - 1])
    energy = math.dot(ahead, ahead) + math.dot(behind, behind)
    if energy == 0.0 { break }
    reflection = -2.0 * math.dot(ahead, behind) / energy
    longer = filter + [0.0]
    filter = List.filled_by(order + 1, i => longer[i] + reflection * longer[order - i])
    (forward, backward) = (
      List.filled_by(ahead.size, i => ahead[i] + reflection * behind[i]),
      List.filled_by(ahead.size, i => behind[i] + reflection * ahead[i]),
    )
  }

  filter
}

// Returns the part of each sample in start..end that gets through a canceling filter.
pub fn surprises(sound: Sound, filter: [F64], start: Int, end: Int) -> List<F64> {
  List.filled_by(end - start, i => {
    var surprise = 0.0
    for lag, weight in filter { surprise += weight * sound.sample(start + i - lag) }
    surprise
  })
}

// Returns the likeliest place for a quiet stretch of `signal` to give way to a louder one, or none
// if it never gets louder.
fn likeliest_split(signal: [F64]) -> Int? {
  total = math.dot(signal, signal)
  floor = 1e-4 * total / F64(signal.size)  // This keeps digital silence from deciding alone.
  var best: Int? = none, least_cost = F64.infinity(), energy_before = 0.0
  for split in 1..signal.size {
    energy_before += signal[split - 1].powi(2)
    quiet = energy_before / F64(split) + floor
    loud = (total - energy_before) / F64(signal.size - split) + floor
    cost = F64(split) * quiet.ln() + F64(signal.size - split) * loud.ln()
    if quiet < loud and cost < least_cost {
      best = split
      least_cost = cost
    }
  }

  best
}

// Returns the sample in start..end at which something new begins, if anything does.
pub fn find(sound: Sound, start: Int, end: Int) -> Int? {
  require start < end
  claim if result is some(sample) { start < sample < end }

  filter = canceling_filter(sound.excerpt(start - sound.samples_in(history_length), start))
  likeliest_split(surprises(sound, filter, start, end)).map(split => start + split)
}

test "a faint new tone is placed exactly, under a loud one" {
  var samples = List.filled_by(2000, i => F32((0.1 * F64(i)).sin()))
  for i in 1234..2000 { samples[i] += F32(0.01 * (0.3 * F64(i - 1234)).cos()) }
  expect find(Sound { rate: 16_000, samples }, 1100, 1400) == 1234
}
