// A recording in memory, mixed down to one channel.
import math

// Samples a second, from a telephone's to the fastest studio converter's.
pub type SampleRate = Int where 8000 <= it <= 768_000

pub data Sound {
  rate: SampleRate,
  samples: List<F32>,       // Full scale is 1.
  clipped: List<Int> = [],  // The samples at which any channel hit its limit, in order.
}

// Returns the number of samples in `span`, to the nearest one.
pub fn Sound.samples_in(self, span: Duration) -> Int {
  (span.micros() * @rate + 500_000).floor_div(1_000_000)
}

// A sample is heard at sample / rate seconds, and `time` is that to the nearest microsecond.
pub spec fn is_time_of(time: Duration, sample: Int, rate: Int) -> Bool {
  -rate <= 2 * (time.micros() * rate - sample * 1_000_000) <= rate
}

pub fn Sound.time_of(self, sample: Int) -> Duration {
  claim if 0 <= sample <= @samples.size { is_time_of(result, sample, @rate) }

  1us * ((sample * 1_000_000 + @rate / 2) / @rate)
}

pub fn Sound.length(self) -> Duration { @time_of(@samples.size) }

// A sound is silent before its start and after its end.
pub fn Sound.sample(self, at: Int) -> F64 {
  if 0 <= at < @samples.size { F64(@samples[at]) } else { 0.0 }
}

pub fn Sound.excerpt(self, start: Int, end: Int) -> List<F64> {
  List.filled_by(end - start, i => @sample(start + i))
}

// Some recorders add a constant to every sample, which would be measured as a low hum.
pub fn Sound.remove_offset(edit self) {
  offset = F32(math.sum_of(@samples, sample => F64(sample)) / F64(@samples.size))
  for edit sample in @samples { sample -= offset }
}

test "a sample's time leads back to that sample" (rate: SampleRate, sample: u32) {
  sound = Sound { rate, samples: [] }
  expect sound.samples_in(sound.time_of(sample)) == sample
}
