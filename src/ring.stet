// Carries a stroke's ring on past a later attack, so that it can be subtracted from the waveform.
import math
import ./change_point
import ./sound { Sound }

// A ring is usually learned from this much of its stroke. The little that comes before the later
// sound can't tell close notes apart, but the same notes ring on after it.
pub const ring_length = 250ms

// A ring is carried on from up to `ring_memory` of its past, but not from the very start of
// what's learned, where its stroke's crack may be.
const ring_memory = 17ms
const crack_length = 6ms

// Samples are skipped down to about this rate, to keep the ring's filter short. The aliasing is
// harmless, since a tone stays a tone, and keeps its power.
const ring_rate = 8000

// Predicts a sample from the earlier ones that are whole strides before it, oldest first.
pub type Ring { pub readonly sound: read Sound, stride: Int, weights: List<F64> }

// Learns the ring that sounds for `length` from the sample `learned_from`, to carry it on from
// about the sample `carried_from`. The first is its stroke, or anywhere after that.
pub fn Ring.new(
  sound: Sound,
  learned_from: Int,
  carried_from: Int,
  length: Duration = ring_length,
) -> Ring {
  stride = sound.rate / ring_rate
  memory = min(max(sound.time_of(carried_from - learned_from) - crack_length, 0s), ring_memory)
  heard =
    List.filled_by(sound.samples_in(length) / stride, i => sound.sample(learned_from + stride * i))
  filter = change_point.canceling_filter(heard, sound.samples_in(memory) / stride)
  Ring { sound, stride, weights: filter[1..].reversed() }
}

// Returns `size` samples from `start`, with the ring carried on from there and subtracted. Its
// power wouldn't do, since a new stroke can cancel a ring as easily as add to it.
pub fn Ring.subtracted(self, start: Int, size: Int) -> List<F64> {
  var left = @sound.excerpt(start, start + size)
  for first in 0..@stride {
    var ring = List.filled_by(@weights.size, i => {
      @sound.sample(start + first + @stride * (i - @weights.size))
    })

    for at in first..size by @stride {
      ringing = -math.dot(@weights, ring.last_items(@weights.size))
      left[at] -= ringing
      ring.push(ringing)
    }
  }

  left
}

// Returns the amplitude that's left when the ring is subtracted from `start` on.
pub fn Ring.leftover(self, start: Int, length: Duration) -> F64 {
  left = @subtracted(start, @sound.samples_in(length) / @stride * @stride)
  (math.dot(left, left) / F64(left.size)).sqrt()
}
