// Measures the steady noise, such as hiss or hum, under a sound's frames. Without it, noise that
// happens to dip would seem to rise afterward.
import math
import parallel
import ./spectrum { Spectrum }

// Noise is measured in blocks of 100 ms, over a second on each side.
const block_frames = 40
const nearby_blocks = 10

// Even in the narrowest band, the mean power of noise is only about this many times its median.
const max_mean_to_median = 1.4

// Returns a band's mean power in a block, without any cracks. In a fast run every block has one,
// and the strokes would otherwise be taken for noise, and hide each other.
fn steady_power(powers: [F64]) -> F64 {
  median = powers.sorted_by(power => power)[powers.size / 2]
  min(math.sum(powers) / F64(powers.size), max_mean_to_median * median)
}

// A block's level is twice each band's steady power in the quietest block nearby.
pub type Noise { levels: List<Spectrum> }

pub fn Noise.new(spectra: [Spectrum]) -> Noise {
  steady = parallel.filled_by(spectra.size.ceil_div(block_frames), number => {
    block = spectra[number * block_frames..].first_items(block_frames)
    List.filled_by(block[0].size, band => steady_power(block.map(frame => frame[band])))
  })

  levels = List.filled_by(steady.size, block => {
    var quietest = copy steady[block]
    for nearby in steady[max(block - nearby_blocks, 0)..min(block + nearby_blocks, steady.size)] {
      for band, power in nearby { quietest[band] = min(quietest[band], power) }
    }

    quietest.map(power => 2.0 * power)
  })

  Noise { levels }
}

pub fn Noise.under(self, frame: Int) -> [F64] { @levels[frame / block_frames] }
