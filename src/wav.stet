// Reads WAV files that hold plain integer or floating-point samples.
import cursor
import math
import ./clipping
import ./sound { SampleRate, Sound }

pub table Problem | message: Str {
  not_wav         | "it isn't a WAV file"
  cut_short       | "the file is cut short"
  damaged         | "the file is damaged"
  compressed      | "its samples aren't plain PCM or floating point"
  odd_rate        | "its sample rate isn't between 8 and 768 kHz"
}

// `limit` is the highest level that a recorder writes. A 32-bit file often holds 24-bit samples.
table Encoding | width: Int | limit: F64 {
  unsigned8    | 1          | 127.0 / 128.0
  signed16     | 2          | 32_767.0 / 32_768.0
  signed24     | 3          | 0.999_999
  signed32     | 4          | 0.999_999
  float32      | 4          | 0.999_999
  float64      | 8          | 0.999_999
}

table encoding_of(tag: u16, bits: u16) -> Encoding? {
  1 | 8  => :unsigned8
  1 | 16 => :signed16
  1 | 24 => :signed24
  1 | 32 => :signed32
  3 | 32 => :float32
  3 | 64 => :float64
  _ | _  => none
}

const extensible_tag = 0xfffe

// A program that writes to a pipe can't go back to fill in the size, and leaves this.
const unknown_size = 0xffff_ffff

type Format { encoding: Encoding, channels: Int, rate: SampleRate } where channels > 0

fn read_format(chunk: [u8]) -> Format {
  var fields = cursor.new(chunk)
  var tag = fields.le16()
  channels = Int(fields.le16())
  rate = SampleRate.of(fields.le32()) else fail Problem.odd_rate
  _bytes_per_second = fields.le32()
  frame_width = fields.le16()
  bits = fields.le16()
  if tag == extensible_tag {
    _speaker_layout = fields.bytes(8)
    tag = fields.le16()
  }

  encoding = encoding_of(tag, bits) else fail Problem.compressed
  if channels == 0 or frame_width != channels * encoding.width { fail Problem.damaged }
  Format { encoding, channels, rate }
}

// Reads a little-endian two's complement number of up to 32 bits as a fraction of full scale.
inline fn signed_level(bytes: [u8]) -> F64 {
  var bits: u32 = 0
  for byte in bytes { bits = (bits >> 8) | (u32(byte) << 24) }
  F64(i32.wrap(bits)) / F64(1 << 31)
}

// Each sample is read several times, and the constant widths keep that quick.
inline fn Encoding.level(self, bytes: [u8]) -> F64 {
  match self {
    :unsigned8 => F64(bytes[0]) / 128.0 - 1.0
    :signed16 => signed_level(bytes[..2])
    :signed24 => signed_level(bytes[..3])
    :signed32 => signed_level(bytes[..4])
    :float32 => F64(F32.from_bits(bytes.load_le32(0)))
    :float64 => F64.from_bits(bytes.load_le64(0))
  }
}

fn Format.frame_width(self) -> Int { @channels * @encoding.width }

// Adds up a signal's power. Levels are taken from the first, so that a large offset can't swamp it.
type Meter { first: F64, sum: F64 = 0.0, squares: F64 = 0.0 }

inline fn Meter.add(edit self, level: F64) {
  @sum += level - @first
  @squares += (level - @first).powi(2)
}

// Returns the power of `count` levels without their steady offset, times the square of `count`.
fn Meter.power(self, count: Int) -> F64 { F64(count) * @squares - @sum * @sum }

// Powers that differ by less than this fraction are a tie, which only rounding has broken.
const rounding_error = 1e-9

// Returns the loudest channel, if the average would have less than a tenth of its power, as it does
// when two microphones are of opposite polarity.
fn lone_channel(format: Format, chunk: [u8]) -> Int? {
  if format.channels == 1 or chunk.is_empty() { return none }

  encoding = format.encoding
  opening = chunk[..format.frame_width()].chunks(encoding.width).map(bytes => encoding.level(bytes))
  var meters = opening.map(first => Meter { first }), together = Meter { first: math.sum(opening) }
  for frame in chunk.chunks(format.frame_width()) {
    var total = 0.0
    for channel, edit meter in meters {
      level = encoding.level(frame[channel * encoding.width..])
      meter.add(level)
      total += level
    }

    together.add(total)
  }

  count = chunk.size / format.frame_width()
  var loudest = 0
  for channel, meter in meters {
    if not meter.power(count).is_finite() { fail Problem.damaged }
    if (1.0 - rounding_error) * meter.power(count) > meters[loudest].power(count) {
      loudest = channel
    }
  }

  averaged = together.power(count) / F64(format.channels).powi(2)
  if 10.0 * averaged < meters[loudest].power(count) { loudest } else { none }
}

fn read_samples(format: Format, chunk: [u8]) -> Sound {
  encoding = format.encoding
  frame_width = format.frame_width()
  if chunk.size % frame_width != 0 { fail Problem.cut_short }

  (first, end) = lone_channel(format, chunk).map(lone => (lone, lone + 1)) else (0, format.channels)
  var mixed = Sound { rate: format.rate, samples: [] }
  mixed.samples.reserve(chunk.size / frame_width)
  for frame in chunk.chunks(frame_width) {
    var total = 0.0, is_at_limit = false
    for bytes in frame[first * encoding.width..end * encoding.width].chunks(encoding.width) {
      level = encoding.level(bytes)
      total += level

      // Floating-point samples can go beyond 1 unharmed.
      if encoding.limit <= level.abs() <= 1.0 { is_at_limit = true }
    }

    // This refuses NaN too, and leaves room to subtract one sample from another.
    sample = F32(total / F64(end - first))
    if not (sample.abs() <= F32.max_value() / 2.0) { fail Problem.damaged }
    if is_at_limit { mixed.clipped.push(mixed.samples.size) }
    mixed.samples.push(sample)
  }

  for channel in first..end {
    mixed.clipped.append(clipping.find(mixed.samples.size, at => {
      encoding.level(chunk[at * frame_width + channel * encoding.width..][..encoding.width])
    }))
  }

  mixed.clipped.sort()
  mixed.clipped.dedup()
  mixed
}

const chunk_header_size = 8

// Returns whether these bytes are only chunks, padding, or an ID3 tag that a player has added.
fn is_metadata(bytes: [u8]) -> Bool {
  var rest = bytes
  loop {
    rest = rest[(rest.find_where(byte => byte != 0) else rest.size)..]
    size = rest.le32(4) else return true
    if rest.starts_with("ID3") or rest.starts_with("TAG") { return true }
    is_named = rest[..4].all(byte => byte is ' '..='~')
    if not is_named or size > rest.size - chunk_header_size { return false }
    rest = rest[chunk_header_size + Int(size)..]
  }
}

fn read_chunks(bytes: [u8]) -> Sound {
  var chunks = cursor.new(bytes)
  var format: Format? = none
  loop {
    name = chunks.bytes(4)
    size = Int(chunks.le32())
    if name == "data".bytes {
      samples = if size == unknown_size { chunks.rest } else { chunks.bytes(size) }

      // A recorder that loses power leaves more samples than its header counts.
      if not is_metadata(chunks.rest) { fail Problem.damaged }
      return read_samples(format else fail Problem.damaged, samples)
    }

    chunk = chunks.bytes(size.round_up(2))
    if name == "fmt ".bytes { format = read_format(chunk) }
  }
}

pub fn decode(file: [u8]) -> Sound {
  if file.size < 12 or not file.starts_with("RIFF") or not file[8..].starts_with("WAVE") {
    fail Problem.not_wav
  }

  read_chunks(file[12..]) catch cursor.Error(_) { fail Problem.cut_short }
}
