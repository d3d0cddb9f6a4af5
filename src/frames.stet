// Cuts a sound into the short, overlapping frames in which its attacks are looked for.
import math
import parallel
import ./change_point
import ./noise { Noise }
import ./sound { Sound }
import ./spectrum { Analyzer, Spectrum }

const window_length = 10ms
const frame_step = 2500us

// A frame hears this many steps on each side of its middle.
pub const window_reach = window_length / 2 / frame_step

// An attack that first shows in a frame is somewhere in its window. Its sample is where a quiet
// stretch gives way to a louder one, so the search takes in some of each beyond the window. It can
// be no wider, or it could overlap the search for the next attack (`merged_frames` in rises.stet).
const search_before = window_reach + 2
const search_after = window_reach + 1

// The first frame's middle is at the sample `start`, and each next one is `step` samples later.
pub type Frames {
  pub readonly sound: read Sound,
  start: Int,
  step: Int,
  pub readonly spectra: List<Spectrum>,
  pub readonly noise: Noise,
}

// Returns none if the sound is all digital silence.
pub fn frames_of(sound: Sound) -> Frames? {
  // The frames start after any digital silence, which would make the noise seem to rise.
  first_change = try sound.samples.find_where(sample => sample != sound.samples[0])
  start = first_change - 1

  analyzer = Analyzer(sound, window_length, spectrum.band_count(sound.rate))
  step = sound.samples_in(frame_step)
  spectra = parallel.filled_by((sound.samples.size - start) / step, at => {
    analyzer.spectrum_at(start + at * step)
  })

  noise = Noise(spectra)
  Frames { sound, start, step, spectra, noise }
}

pub fn Frames.count(self) -> Int { @spectra.size }

// Returns the sample at a frame's middle.
fn Frames.middle(self, at: Int) -> Int { @start + at * @step }

// Returns a frame's total power, if there is such a frame.
pub fn Frames.power(self, at: Int) -> F64? { math.sum(try @spectra.get(at)) }

// A frame's attack is between these two samples.
spec fn Frames.search_start(self, at: Int) -> Int { @start + (at - search_before) * @step }
pub spec fn Frames.search_end(self, at: Int) -> Int { @start + (at + search_after) * @step }

// Returns the sample of the attack that first shows in this frame. It's negative if the search
// settles on the silence before the sound.
pub fn Frames.attack_sample(self, at: Int) -> Int? {
  claim if result is some(sample) { @search_start(at) < sample < @search_end(at) }

  change_point.find(@sound, @middle(at - search_before), @middle(at + search_after))
}
