// The fast Fourier transform, for sizes that are powers of two.
import math { tau }

pub type Transform {
  pub readonly size: Int,
  bit_reversed: List<Int>,
  cosines: List<F64>,
  sines: List<F64>,
}

// Returns the smallest transform that holds `length` samples.
pub fn Transform.holding(length: Int) -> Transform {
  var bit_reversed: List<Int> = [0]
  while bit_reversed.size < length {
    bit_reversed = bit_reversed.map(i => 2 * i) + bit_reversed.map(i => 2 * i + 1)
  }

  size = bit_reversed.size
  angles = List.filled_by(size / 2, i => -tau * F64(i) / F64(size))
  Transform {
    size,
    bit_reversed,
    cosines: angles.map(a => a.cos()),
    sines: angles.map(a => a.sin()),
  }
}

// Returns the squared magnitude of each bin up to half the sample rate. The signal is padded with
// silence.
pub fn Transform.power(self, signal: [F64]) -> List<F64> {
  require signal.size <= @size

  var real = List.filled(@size, 0.0), imaginary = List.filled(@size, 0.0)
  for i, sample in signal { real[@bit_reversed[i]] = sample }

  var half = 1
  while half < @size {
    stride = @size / (2 * half)
    for group in 0..stride {
      for k in 0..half {
        low = 2 * half * group + k
        high = low + half
        (cosine, sine) = (@cosines[k * stride], @sines[k * stride])
        turned_real = real[high] * cosine - imaginary[high] * sine
        turned_imaginary = real[high] * sine + imaginary[high] * cosine
        real[high] = real[low] - turned_real
        imaginary[high] = imaginary[low] - turned_imaginary
        real[low] += turned_real
        imaginary[low] += turned_imaginary
      }
    }

    half *= 2
  }

  List.filled_by(@size / 2 + 1, bin => real[bin] * real[bin] + imaginary[bin] * imaginary[bin])
}

test "matches the transform's definition" (levels: List<i8>) {
  signal = levels.first_items(100).map(level => F64(level) / 128.0)
  transform = Transform.holding(signal.size)
  for bin, power in transform.power(signal) {
    var real = 0.0, imaginary = 0.0
    for i, sample in signal {
      angle = tau * F64(bin * i) / F64(transform.size)
      real += sample * angle.cos()
      imaginary += sample * angle.sin()
    }

    expect power.is_near(real * real + imaginary * imaginary, 1e-8)
  }
}
