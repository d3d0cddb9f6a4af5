// Carries a stroke's ring on past a later attack, so that it can be subtracted from the waveform.
import math
import ./change_point
import ./sound { Sound }

// A ring is usually learned from this much of its stroke. The little that comes before the later
// sound can't tell close notes apart, but the same notes ring on after it.
pub const ring_length = 250ms

// A ring is carried on from up to `ring_memory` of its past, but not from its stroke's crack.
const ring_memory = 17ms
const crack_length = 6ms

// Samples are skipped down to about this rate, to keep the ring's filter short. The aliasing is
// harmless, since a tone stays a tone, and keeps its power.
const ring_rate = 8000

// Predicts a sample from the earlier ones that are whole strides before it, oldest first.
pub type Ring { pub readonly sound: read Sound, stride: Int, weights: List<F64> }

// Learns the ring that sounds for `length` from the sample `stroke`, to carry it on at about
// `attack`.
pub fn Ring.new(sound: Sound, stroke: Int, attack: Int, length: Duration = ring_length) -> Ring {
  stride = sound.rate / ring_rate
  memory = min(max(sound.time_of(attack - stroke) - crack_length, 0s), ring_memory)
  heard = List.filled_by(sound.samples_in(length) / stride, i => sound.sample(stroke + stride * i))
  filter = change_point.canceling_filter(heard, sound.samples_in(memory) / stride)
  Ring { sound, stride, weights: filter[1..].reversed() }
}

// Returns the amplitude that's left when the ring is carried on from `start` and subtracted. Its
// power wouldn't do, since a new stroke can cancel a ring as easily as add to it.
pub fn Ring.leftover(self, start: Int, length: Duration) -> F64 {
  count = @sound.samples_in(length) / @stride
  var energy = 0.0
  for first in start..start + @stride {
    var ring =
      List.filled_by(@weights.size, i => @sound.sample(first + @stride * (i - @weights.size)))
    for i in 0..count {
      ringing = -math.dot(@weights, ring[i..])
      energy += (@sound.sample(first + @stride * i) - ringing).powi(2)
      ring.push(ringing)
    }
  }

  (energy / F64(count * @stride)).sqrt()
}
