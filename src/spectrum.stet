// Measures a moment of sound as the power in each of a few bands. Bands are fixed in hertz and
// windows in seconds, so spectra can be compared across sample rates.
import math { pi }
import ./fourier { Transform }
import ./sound { SampleRate, Sound }

// The mean power in each band, from the lowest.
pub type Spectrum = List<F64>

const max_bands = 30

// Bands overlap by half, and are evenly spaced in mels, from 20 Hz to about 11 kHz.
fn band_edge(number: Int) -> F64 { 720.0 * (0.09 * F64(number)).exp() - 700.0 }

// Returns how many bands a sound holds, leaving out the top, which its recorder has filtered.
pub fn band_count(rate: SampleRate) -> Int {
  var count = 0
  while count < max_bands and band_edge(count + 2) <= 0.48 * F64(rate) { count += 1 }
  count
}

type Band { first_bin: Int, weights: List<F64> }

fn Band.new(number: Int, bin_hertz: F64, scale: F64) -> Band {
  (low, peak, high) = (band_edge(number), band_edge(number + 1), band_edge(number + 2))
  first_bin = (low / bin_hertz).ceil().to_int() else panic("a band's edges are finite")
  var weights = List<F64>(), hertz = F64(first_bin) * bin_hertz
  while hertz < high {
    weights.push(scale * min((hertz - low) / (peak - low), (high - hertz) / (high - peak)))
    hertz += bin_hertz
  }

  Band { first_bin, weights }
}

pub type Analyzer {
  pub readonly sound: read Sound,
  window: List<F64>,
  transform: Transform,
  bands: List<Band>,
}

pub fn Analyzer.new(sound: Sound, window_length: Duration, bands: Int) -> Analyzer {
  require 0 <= bands <= band_count(sound.rate)

  length = sound.samples_in(window_length)
  window = List.filled_by(length, i => (pi * (F64(i) + 0.5) / F64(length)).sin().powi(2))
  transform = Transform.holding(length)
  bin_hertz = F64(sound.rate) / F64(transform.size)
  scale = 2.0 / (F64(transform.size) * math.dot(window, window))
  Analyzer {
    sound,
    window,
    transform,
    bands: List.filled_by(bands, n => Band(n, bin_hertz, scale)),
  }
}

pub fn Analyzer.window_size(self) -> Int { @window.size }

// Returns the spectrum of a window's worth of samples, which are given by their position in it.
pub fn Analyzer.spectrum_of(self, sample: fn(Int) -> F64) -> Spectrum {
  power = @transform.power(List.filled_by(@window.size, i => @window[i] * sample(i)))
  @bands.map(band => math.dot(band.weights, power[band.first_bin..][..band.weights.size]))
}

// Returns the spectrum of the window whose middle is at this sample.
pub fn Analyzer.spectrum_at(self, middle: Int) -> Spectrum {
  start = middle - @window.size / 2
  @spectrum_of(i => @sound.sample(start + i))
}

// Returns the ratio of powers that a number of decibels stands for.
pub fn power_ratio(decibels: F64) -> F64 { F64(10).pow(decibels / 10.0) }

test "a tone has the same band and power at any sample rate" {
  rate = each(8000, 22_050, 44_100, 48_000, 192_000)
  samples = List.filled_by(rate / 10, i => F32((math.tau * 1000.0 * F64(i) / F64(rate)).sin()))
  tone = Sound { rate, samples }
  spectrum = Analyzer(tone, 20ms, band_count(rate)).spectrum_at(rate / 20)
  expect spectrum.find_max_by(power => power) == 9
  expect math.sum(spectrum).is_near(0.5, 0.001)
}
